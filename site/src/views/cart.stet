// A stack, heaped on a cart whose side has the totals. Its origin is on the ground.
import ../food { Food }
import ../round { Round }
import ../stacks { Side }
import ./food_art { FoodArt }

// Where each piece lands. There's room for a whole deck on one cart.
const spots = heap_spots()

// The pieces lie like bricks, in an order that gives each one something to rest on.
fn heap_spots() -> List<(Int, Int)> {
  var cells = List<(Int, Int)>()
  for row in 0..8 {
    for column in (row % 2 - 5)..6 by 2 { cells.push((column, row)) }
  }

  cells.sort_by(((column, row)) => 3 * row + 2 * column.abs())
  cells.map(((column, row)) => (18 * column, -100 - 28 * row))
}

pub view Cart(round: Round, side: Side, on.choose) {
  live pieces = round.turns.filter(turn => turn.side == side).flat_map(turn => turn.card.pieces())

  // The click is just a shortcut for the buttons beside the card, which a keyboard can reach.
  <g
    role="presentation"
    class="cart cart-{side.name}"
    class.clickable={round.allows(:place(side))}
    on.click={on.choose()}
  >
    <ellipse class="shadow" rx="120" ry="9"/>
    for index, food in @pieces key index {
      (x, y) = spots[index]
      <g transform="translate({x} {y})">
        <g class="piece" style.rotate="{index * 7 % 19 - 9}deg"><FoodArt food={food}/></g>
      </g>
    }
    for x in [-72, 72] {
      <circle class="wheel" cx={x} cy="-25" r="24"/>
      <path class="spokes" d="M{x}-49v48m-24-24h48m-41-17l34 34m0-34l-34 34"/>
      <circle class="wood" cx={x} cy="-25" r="6"/>
    }
    <path class="wood" d="M-120-88h240l-7 56h-226z"/>
    <rect class="sign" x="-106" y="-80" width="212" height="40" rx="7"/>
    for index, food in Food.all key index {
      x = 69 * index - 85
      <g transform="translate({x} -60) scale(0.66)"><FoodArt food={food}/></g>
      <text x={x + 33} y="-52">"{round.stacks.on(side).count(food)}"</text>
    }
  </g>
}
