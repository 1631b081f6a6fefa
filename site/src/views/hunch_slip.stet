// The player's hunch, and the sums by it. They share a slip of their own color, apart from the
// carts and the card, so that nobody takes them for the truth.
import ../food { Food, Tastes }
import ../game
import ../hunch { outlook }
import ../player
import ../stacks { Side }
import ../words { number, signed }
import ./food_art { FoodIcon }

pub view HunchSlip() {
  <div class="hunch-slip">
    <div class="figures" aria-live="polite">
      if game.round.hunch is some(hunch) {
        <Figures hunch={hunch}/>
      } else if game.round.has_just_lost_hunch {
        <p class="ruled-out">"Your hunch is ruled out."</p>
      } else {
        <p class="invitation">"Pick a solid dot in the notebook to try its tastes as a hunch."</p>
      }
    </div>
    <button
      class="plain next-hunch"
      aria-disabled={not game.round.allows(game.next_hunch_move)}
      on.click={player.ask(:move(game.next_hunch_move))}
    >
      "Next hunch"
    </button>
  </div>
}

view Figures(hunch: Tastes) {
  <p class="hunch-tastes">
    <strong>"By your hunch"</strong>
    for food in Food.all {
      <span>
        <FoodIcon food={food}/>
        <span class="sr-only">"{food.title} "</span>
        {signed(hunch.for_food(food))}
      </span>
    }
  </p>
  <CartFigures hunch={hunch} side={:left}/>
  if game.round.card_in_hand() is some(card) {
    <p class="by-card">"Card " <b>{number(hunch.worth(card))}</b></p>
  }
  <CartFigures hunch={hunch} side={:right}/>
}

view CartFigures(hunch: Tastes, side: Side) {
  <div class="by-{side.name}">
    <p>
      if side == :left { "Left cart " } else { "Right cart " }
      <b>{number(hunch.worth(game.round.stacks.on(side)))}</b>
    </p>
    if game.round.card_in_hand() is some(card) {
      ahead = outlook(game.round, hunch, card, side)
      <p class="outlook" class.walks={ahead.walks}>
        <span class="lead">"Add: "</span>
        "{ahead.apart} apart"
        if ahead.walks { ", walks" }
      </p>
    }
  </div>
}
