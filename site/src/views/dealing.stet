// The deck, and a button for each stack. They never move or change their jobs, so that a second
// click can't land on something else.
import icons { Icon }
import ../cards { card_sizes }
import ../game
import ../odds { odds_for }
import ../stacks { Side }
import ./card { Card }

pub view Dealing() {
  <div class="dealing">
    <SideButton side={:left}/>
    <div class="hand">
      <Deck/>
      if game.round.card_in_hand() is some(card) {
        <div class="held"><Card card={card}/></div>
      }
    </div>
    <SideButton side={:right}/>
  </div>
}

view Deck() {
  <button
    id="deck"
    class="plain deck"
    aria-label="Draw a card"
    aria-disabled={not game.round.allows(:draw)}
    on.click={game.play(:move(:draw))}
  >
    if card_sizes.get(game.round.turns.size) is some(size) {
      <span><strong>"Draw"</strong><small>{Int(size).with_noun("piece", "pieces")}</small></span>
    } else {
      <span><small>"No cards left"</small></span>
    }
  </button>
}

view SideButton(side: Side) {
  <button
    class="plain side-button to-{side.name}"
    aria-disabled={not game.round.allows(:place(side))}
    on.click={game.play(:move(:place(side)))}
  >
    <Icon name={if side == :left { icons.arrow_big_left } else { icons.arrow_big_right }}/>
    <strong>"Add {side.name}"</strong>
    if game.round.has_peeked and game.round.card_in_hand() is some(card) {
      percent = odds_for(game.round, card, side).percent()
      <span class="chance">"{percent}% safe"<i><i style.width="{percent}%"></i></i></span>
    }
  </button>
}
