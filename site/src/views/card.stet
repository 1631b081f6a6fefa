// The face of a card: a pip for each piece, and then the same in words.
import ../food { Food, Mix }
import ./food_art { FoodIcon }

pub view Card(card: Mix) {
  live pieces = card.pieces()

  <div class="face" role="img" aria-label="Your card: {card.describe()}">
    <div class="pips" class.few={@pieces.size <= 4}>
      for index, food in @pieces key index { <FoodIcon food={food}/> }
    </div>
    <p>{card.describe()}</p>
  </div>
}
