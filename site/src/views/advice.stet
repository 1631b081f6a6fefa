// What the notebook can say about the risk: a forecast before a draw, and a peek after it.
import icons { Icon }
import ../game
import ../odds { odds_for_next_card }
import ../player
import ../words { coins }

pub view Advice() {
  <div class="advice">
    if game.round.has_peeked {
      <p>"You peeked, so this card pays {coins(game.round.pay())}."</p>
    } else if game.round.allows(:peek) {
      <button class="peek" on.click={player.ask(:move(:peek))}>
        <Icon name={icons.eye}/>"Peek at odds"
      </button>
      <p>"Peeking halves this card’s pay of {coins(game.round.pay())}."</p>
    } else if odds_for_next_card(game.round) is some(forecast) {
      <Dial percent={forecast.percent()}/>
      <p>"chance that {game.donkey.title} stays, if the next card goes on its safer side"</p>
    }
  </div>
}

view Dial(percent: Int) {
  <svg class="dial" viewBox="-50 -50 100 58" role="img" aria-label="{percent}%">
    <path stroke="#0004" d="M-42 0a42 42 0 0 1 84 0"/>
    <path
      d="M-42 0a42 42 0 0 1 84 0"
      pathLength="100"
      stroke-dasharray="{percent} 200"
      stroke="hsl({percent * percent / 85} 55% 62%)"
    />
    <text y="1">"{percent}%"</text>
  </svg>
}
