// The notebook: what each food may be worth, every set of tastes that's left, and the clues.
import ../food { Food, Mix, Tastes, all_tastes, taste_scale }
import ../notebook { Clue }
import ../round { Move, Round }
import ../stacks { Ears }
import ../words { signed }
import ./food_art { FoodIcon }
import ./taste_map { TasteMap }

const taste_count = all_tastes().size

pub view NotebookPage(round: Round, on.move: Move) {
  live solid_dots = round.solid_dots()

  <aside aria-label="Notebook">
    <header>
      <h2>"Notebook"</h2>
      <p class="tally">
        <strong>"{round.notebook.dots.size}"</strong>" of {taste_count} tastes fit the ears"
      </p>
    </header>
    <section>
      <h3>"What one piece may be worth"</h3>
      for food in Food.all { <Likelihoods food={food} solid_dots={@solid_dots}/> }
    </section>
    <section>
      <h3>"Every set of tastes that’s left"</h3>
      <TasteMap round={round} on.move={on.move(value)}/>
    </section>
    <section>
      <h3>"What the ears have said"</h3>
      if round.notebook.clues.is_empty() {
        <p>
          "Nothing yet. Each card that you place adds a clue here, with the food that both stacks share left out."
        </p>
      }
      <ol class="clues">
        for index, clue in round.notebook.clues key index { <ClueLine clue={clue}/> }
      </ol>
    </section>
  </aside>
}

// A cell for each value that the food could have, filled by the share of solid dots that have it.
view Likelihoods(food: Food, solid_dots: [Tastes]) {
  <div class="likelihoods food-{food.name}">
    <FoodIcon food={food}/>
    <b>{food.title}</b>
    for taste in taste_scale {
      count = solid_dots.count(tastes => tastes.for_food(food) == taste)
      if count == 0 {
        <s aria-hidden="true">{signed(taste)}</s>
      } else {
        <span class="possible">
          <i style.height="{100 * count / solid_dots.size}%"></i>{signed(taste)}
        </span>
      }
    }
  </div>
}

table comparison(ears: Ears) -> Str {
  :left  => ">"
  :level => "="
  :right => "<"
}

view ClueLine(clue: Clue) {
  live stacks = clue.stacks.simplified()
  live sign = comparison(clue.ears)

  <li>
    <span class="sr-only">"{@stacks.left.describe()} {@sign} {@stacks.right.describe()}"</span>
    <span class="clue" aria-hidden="true">
      <Terms mix={@stacks.left}/><b>{@sign}</b><Terms mix={@stacks.right}/>
    </span>
  </li>
}

view Terms(mix: Mix) {
  if mix == Mix {} { "0" }
  for index, food in Food.all.filter(food => mix.count(food) > 0) key food {
    if index > 0 { "+ " }
    "{mix.count(food)}"
    <FoodIcon food={food}/>
  }
}
