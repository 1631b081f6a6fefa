// The end of a round, when the donkey's secret comes out.
import ../food { Food, Tastes }
import ../game
import ../player
import ../words { effect, hindsight, number, outcome, signed }
import ./food_art { FoodIcon }
import ./trail { Trail }

pub view Verdict(tastes: Tastes) {
  live stacks = game.round.stacks

  <section class="verdict">
    <div class="secret">
      <h3>"{game.donkey.title}’s secret tastes"</h3>
      <TasteList tastes={tastes}/>
      if game.round.call is some(call) and game.round.hunch is some(hunch) {
        <div class="your-call">
          <h3>"Your call " <small>{effect(call, game.round.pot)}</small></h3>
          <TasteList tastes={hunch}/>
        </div>
      }
      <p class="sums">
        "Left was worth {number(tastes.worth(@stacks.left))} and right {number(tastes.worth(@stacks.right))}. "
        "That’s {@stacks.apart(tastes)} apart, against a patience of {game.round.patience}."
      </p>
      if game.round.forgone_card() is some(card) {
        <p class="hindsight">{hindsight(game.round, tastes, card)}</p>
      }
    </div>
    <Trail round={game.round} tastes={tastes}/>
    <Onward/>
  </section>
}

view TasteList(tastes: Tastes) {
  <ul>
    for food in Food.all {
      <li>
        <FoodIcon food={food}/>
        <span class="sr-only">"{food.title} "</span>
        {signed(tastes.for_food(food))}
      </li>
    }
  </ul>
}

view Onward() {
  var takes_clicks = false
  live index = Int(game.donkey)
  live his_round = game.rival_rounds[@index]
  live his_total = game.rival_rounds[..@index + 1].sum(round => round.winnings())

  // The button can appear under the pointer, and a double click or tap mustn't skip the verdict.
  task wait_out_double_click {
    await sleep(400ms)
    @takes_clicks = true
  }

  <div class="onward">
    <p class="rival">"Your rival, Buridan, {outcome(@his_round)} with the same cards."</p>
    if @his_round.call is some(call) and @his_round.hunch is some(hunch) {
      values = Food.all.map(food => signed(hunch.for_food(food))).join(", ")
      <p class="his-call">
        "His call " <span>"({values})"</span> " {effect(call, @his_round.pot)}."
      </p>
    }
    <strong class="standing">"You {game.current.purse()} · Buridan {@his_total}"</strong>
    <button class="gold" on.click={if @takes_clicks { player.ask(:go_on) }}>
      if game.donkey.next() is some(next) { "Meet {next.title}" } else { "See the results" }
    </button>
  </div>
}
