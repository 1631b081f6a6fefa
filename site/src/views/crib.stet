// On a narrow screen the notebook is out of sight, so this keeps its gist beside the cards.
import ../food { Food }
import ../round { Round }
import ../words { taste_range }
import ./food_art { FoodIcon }

pub view Crib(round: Round) {
  <p class="crib" aria-hidden="true">
    for food in Food.all {
      <span><FoodIcon food={food}/>{taste_range(round.solid_dots(), food)}</span>
    }
  </p>
}
