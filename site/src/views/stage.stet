// The round that's being played: who the donkey is, the scene, and the card table below it.
import ../game
import ../player
import ../words
import ./advice { Advice }
import ./crib { Crib }
import ./dealing { Dealing }
import ./hunch_slip { HunchSlip }
import ./ladder { Ladder }
import ./pot { CallButton, Pot }
import ./scene { Scene }
import ./verdict { Verdict }

pub view Stage() {
  <section class="stage">
    <header>
      <h2>"{game.donkey.title} " <small>{game.donkey.motto}</small></h2>
      <p class="patience">
        <strong>"Patience {game.round.patience}"</strong>
        " Walks if the stacks’ worth differs by more."
      </p>
    </header>
    <Scene donkey={game.donkey} round={game.round} on.choose={player.ask(:move(:place(value)))}/>
    <Crib round={game.round}/>
    <div class="felt" tabindex="-1">
      // This comes first, so that the card is read out before the question about it.
      <p class="sr-only" role="status">{words.announcement(game.round)}</p>
      <StatusLine/>
      if game.round.revealed_tastes() is some(tastes) {
        <Verdict tastes={tastes}/>
      } else {
        <div class="controls"><Pot/><Dealing/><Advice/><CallButton/><HunchSlip/></div>
      }
      <Ladder round={game.round}/>
    </div>
  </section>
}

// The round's other sentences lie unseen under this one, so that it's as tall as the tallest of
// them in any font and at any width, and the controls below it hold still.
view StatusLine() {
  <div class="status-line">
    <p class="commentary" role="status">{words.status(game.donkey, game.round)}</p>
    for sentence in words.statuses_in_play(game.donkey) {
      <p class="spacer" data-sentence={sentence}></p>
    }
  </div>
}
