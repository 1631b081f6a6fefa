// The deck, and a button for each stack. They never move or change their jobs, so that a second
// click can't land on something else.
import browser
import icons { Icon }
import ../cards { card_sizes }
import ../food { Mix }
import ../game
import ../odds { odds_for }
import ../player
import ../stacks { Side }
import ./card { Card }

// How many pixels sideways a card has to be dragged before letting go places it.
const swipe_distance = 70.0

pub view Dealing() {
  <div class="dealing">
    <SideButton side={:left}/>
    <div class="hand">
      <Deck/>
      if game.round.card_in_hand() is some(card) {
        <HeldCard card={card}/>
      }
    </div>
    <SideButton side={:right}/>
  </div>
}

view HeldCard(card: Mix) {
  var pointer: Int? = none
  var offset = 0.0
  live aim: Side? = if @offset.abs() < swipe_distance {
    none
  } else if @offset < 0.0 {
    :left
  } else {
    :right
  }

  fn put_back() {
    @pointer = none
    @offset = 0.0
  }

  fn let_go() {
    if @aim is some(side) { player.ask(:move(:place(side))) }
    put_back()
  }

  // A second finger ends the swipe, wherever it lands. The window hears of it after the card does,
  // so this also ends one that it has just begun.
  task give_way_to_second_finger {
    window.on_pointerdown(press => if not press.is_primary { put_back() })
  }

  <div
    class="held aim-{@aim?.name else "none"}"
    class.dragged={@pointer is not none}
    style.translate="{@offset}px"
    style.rotate="{@offset / 14.0}deg"
    on.pointerdown={if event.button == 0 and @pointer is none { @pointer = event.id }}
    on.pointermove={if @pointer == event.id { @offset += event.dx }}
    on.pointerup={if @pointer == event.id { let_go() }}
    on.pointercancel={put_back()}
  >
    <Card card={card}/>
  </div>
}

view Deck() {
  <button
    class="plain deck"
    aria-label="Draw a card"
    aria-describedby="next-card"
    aria-disabled={not game.round.allows(:draw)}
    on.click={player.ask(:move(:draw))}
  >
    if card_sizes.get(game.round.turns.size) is some(size) {
      <span>
        <strong>"Draw"</strong>
        <small id="next-card">{Int(size).with_noun("piece", "pieces")}</small>
      </span>
    } else {
      <span><small id="next-card">"No cards left"</small></span>
    }
  </button>
}

view SideButton(side: Side) {
  <button
    class="plain side-button to-{side.name}"
    aria-disabled={not game.round.allows(:place(side))}
    on.click={player.ask(:move(:place(side)))}
  >
    <Icon name={if side == :left { icons.arrow_big_left } else { icons.arrow_big_right }}/>
    <strong>"Add {side.name}"</strong>
    if game.round.has_peeked and game.round.card_in_hand() is some(card) {
      percent = odds_for(game.round, card, side).percent()
      <span class="chance">"{percent}% safe"<i><i style.width="{percent}%"></i></i></span>
    }
  </button>
}
