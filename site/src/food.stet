// The three foods, mixtures of them, and what a donkey thinks they're worth.
import json { Json }

pub table Food | title: Str | singular: Str | plural: Str {
  hay          | "Hay"      | "hay"         | "hay"
  carrots      | "Carrots"  | "carrot"      | "carrots"
  thistles     | "Thistles" | "thistle"     | "thistles"
}

// What's on a card, or in a stack.
pub data Mix { hay: u8 = 0, carrots: u8 = 0, thistles: u8 = 0 }

pub fn Mix.count(self, food: Food) -> Int {
  match food {
    :hay => @hay
    :carrots => @carrots
    :thistles => @thistles
  }
}

pub spec fn is_sum(total: Mix, first: Mix, second: Mix) -> Bool {
  every food: Food { total.count(food) == first.count(food) + second.count(food) }
}

pub fn Mix.plus(self, other: Mix) -> Mix {
  claim is_sum(result, self, other)

  Mix {
    hay: @hay + other.hay,
    carrots: @carrots + other.carrots,
    thistles: @thistles + other.thistles,
  }
}

// What's left once each piece that the other mixture also has is taken away.
pub fn Mix.beyond(self, other: Mix) -> Mix {
  Mix {
    hay: @hay - min(@hay, other.hay),
    carrots: @carrots - min(@carrots, other.carrots),
    thistles: @thistles - min(@thistles, other.thistles),
  }
}

pub fn Mix.pieces(self) -> List<Food> { Food.all.flat_map(food => List.filled(@count(food), food)) }

pub fn Mix.describe(self) -> Text {
  foods = Food.all.filter(food => @count(food) > 0)
  if foods.is_empty() { return "nothing" }
  foods.map(food => @count(food).with_noun(food.singular, food.plural)).join(", ")
}

pub const lowest_taste = -2
pub const highest_taste = 3

// What one piece of a food is worth to a donkey. Below zero, it makes a stack worse.
pub type Taste = Int where lowest_taste <= it <= highest_taste

pub data Tastes { hay: Taste, carrots: Taste, thistles: Taste }
pub Tastes is Json

pub fn Tastes.for_food(self, food: Food) -> Taste {
  match food {
    :hay => @hay
    :carrots => @carrots
    :thistles => @thistles
  }
}

pub fn Tastes.worth(self, mix: Mix) -> Int {
  // Each piece counts once, at the donkey's taste for that food.
  claim result == Food.all.sum(food => @for_food(food) * mix.count(food))

  @hay * Int(mix.hay) + @carrots * Int(mix.carrots) + @thistles * Int(mix.thistles)
}

pub const taste_scale: List<Taste> = [-2, -1, 0, 1, 2, 3]

pub fn all_tastes() -> List<Tastes> {
  claim every tastes: Tastes { result.has(tastes) }
  claim result.all_distinct(tastes => tastes)

  taste_scale.flat_map(hay => taste_scale.flat_map(carrots => taste_scale.map(thistles => Tastes {
    hay,
    carrots,
    thistles,
  })))
}
