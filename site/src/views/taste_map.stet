// The notebook's dots. There's a grid for each value of thistles, in which hay goes across and
// carrots go up.
import ../food { Taste, Tastes, highest_taste, lowest_taste, taste_scale }
import ../hunch { move_for_dot }
import ../round { Move, Round }
import ../stacks { Side }
import ../words { number, signed }

const spacing = 14

fn across(hay: Taste) -> Int { 23 + spacing * (hay - lowest_taste) }

fn down(carrots: Taste) -> Int { 22 + spacing * (highest_taste - carrots) }

fn describe(tastes: Tastes) -> Text {
  "Hay {signed(tastes.hay)}, carrots {signed(tastes.carrots)}, thistles {signed(tastes.thistles)}"
}

pub view TasteMap(round: Round, on.move: Move) {
  live solid_dots = round.solid_dots()

  <div class="grids">
    for thistles in taste_scale {
      dots = round.notebook.dots.filter(tastes => tastes.thistles == thistles)
      <svg
        viewBox="0 0 102 112"
        role="img"
        aria-label="{dots.size} left with thistles at {signed(thistles)}"
      >
        <Grid thistles={thistles}/>
        for tastes in dots key (tastes.hay, tastes.carrots) {
          // A keyboard reaches the dots by Next hunch.
          <g
            role="presentation"
            class="dot"
            class.clickable={round.allows(move_for_dot(round, tastes))}
            data-tip={describe(tastes)}
            transform="translate({across(tastes.hay)} {down(tastes.carrots)})"
            on.click={on.move(move_for_dot(round, tastes))}
          >
            // The whole square takes a click, since a dot is small for a finger.
            <rect class.hunch={round.hunch == tastes} x="-7" y="-7" width="14" height="14" rx="2"/>
            <circle class={if @solid_dots.has(tastes) { "solid" } else { "hollow" }} r="4.5"/>
            if round.has_peeked and @solid_dots.has(tastes) {
              <Warnings round={round} tastes={tastes}/>
            }
            if round.revealed_tastes() == tastes { <circle class="truth" r="8"/> }
          </g>
        }
      </svg>
    }
  </div>
  <p class="legend">
    <span>"Hay goes across, and carrots go up."</span>
    <span><i class="solid"></i>"{@solid_dots.size} could be true."</span>
    if round.hunch is some(hunch) and round.notebook.dots.has(hunch) {
      <span><i class="hunch"></i>"Your hunch."</span>
    }
    if round.notebook.dots.size > @solid_dots.size {
      <span>
        <i class="hollow"></i>
        "{round.notebook.dots.size - @solid_dots.size} would have walked "
        if round.phase == :walked { "at another time." } else { "by now." }
      </span>
    }
    if round.has_peeked {
      <span><i class="half-red"></i>"Walks if the card goes on a red side."</span>
    }
    if round.is_over() { <span><i class="truth"></i>"The true one."</span> }
  </p>
}

// Half of a dot is red if a donkey with these tastes would walk when the card went on that side.
view Warnings(round: Round, tastes: Tastes) {
  card = round.card_in_hand() else return

  for side in Side.all {
    if not round.stacks.adding(card, side).are_balanced(tastes, round.patience) {
      <path class="walks if-{side.name}" d="M0-6a6 6 0 0 {Int(side)} 0 12z"/>
    }
  }
}

view Grid(thistles: Taste) {
  <text class="thistles" x="58" y="10">"thistles {signed(thistles)}"</text>
  for taste in taste_scale {
    <path class="ruling" d="M{across(taste)} 15v84M16 {down(taste)}h84"/>
    <text class="hay" x={across(taste)} y="109">{number(taste)}</text>
    <text class="carrots" x="13" y={down(taste) + 3}>{number(taste)}</text>
  }
}
