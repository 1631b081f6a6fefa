// The phrases and sentences in which the page describes a round.
import ./donkeys { Donkey }
import ./food { Food, Mix, Tastes }
import ./odds { odds_for }
import ./round { Call, Round }
import ./stacks { Ears, Side }

pub table posture(ears: Ears) -> Str {
  :left  => "leaning left"
  :level => "straight up"
  :right => "leaning right"
}

// What has just happened, and what the player can do about it.
pub fn status(donkey: Donkey, round: Round) -> Text {
  claim round.is_over() or statuses_in_play(donkey).has(result)

  match round.phase {
    :between_cards if round.turns.is_empty() => opening(donkey)
    :between_cards if round.allows(:draw) => bank_or_draw(round.ears())
    :between_cards => whole_deck(donkey)
    :holding => which_side(round.ears())
    :banked if round.call is some(call) => "You called {call.name}, banked {coins(round.winnings())}, and left {donkey.title} thinking it over."
    :banked => "You banked {coins(round.pot)}, and {donkey.title} is still thinking it over."
    :walked => "Hee-haw! {donkey.title} chose the {round.ears().name} stack, and you lost a pot of {coins(round.turns.sum(turn => turn.coins))}."
  }
}

// What a screen reader is told of the card in hand: its food, or after a peek its odds.
pub fn announcement(round: Round) -> Text {
  card = round.card_in_hand() else return ""
  if not round.has_peeked { return "You drew {card.describe()}." }
  (left, right) = (odds_for(round, card, :left), odds_for(round, card, :right))
  "Left is {left.percent()}% safe, and right is {right.percent()}% safe."
}

// Every status that can show before the round is over.
pub fn statuses_in_play(donkey: Donkey) -> List<Text> {
  Ears.all.map(bank_or_draw) + Ears.all.map(which_side) + [opening(donkey), whole_deck(donkey)]
}

fn opening(donkey: Donkey) -> Text {
  "Draw a card, and keep the two stacks so even that {donkey.title} can’t choose."
}

fn bank_or_draw(ears: Ears) -> Text { "{leaning(ears)} Bank, or draw again?" }

fn which_side(ears: Ears) -> Text { "{leaning(ears)} Which side gets this card?" }

fn whole_deck(donkey: Donkey) -> Text {
  "The whole deck, and {donkey.title} is still undecided! Bank your coins."
}

table leaning(ears: Ears) -> Str {
  :left  => "The ears lean left, so that stack seems better."
  :level => "The ears are straight up, so the stacks are even."
  :right => "The ears lean right, so that stack seems better."
}

pub fn lean(difference: Int) -> Text {
  if difference == 0 { return "even" }
  if difference < 0 { "left by {-difference}" } else { "right by {difference}" }
}

// What would have happened if the player had drawn this card instead of banking.
pub fn hindsight(round: Round, tastes: Tastes, card: Mix) -> Text {
  safe_sides =
    Side.all.filter(side => round.stacks.adding(card, side).are_balanced(tastes, round.patience))
  ending = match safe_sides {
    [] => "would have lost it all. Well judged!"
    [side] => "was safe only on the {side.name}."
    else => "was safe on either side."
  }

  "The next card ({card.describe()}) {ending}"
}

pub fn outcome(round: Round) -> Text {
  if round.phase == :walked { return "lost on card {round.turns.size}" }
  banked = "banked {round.winnings()}"
  if round.call is some(call) { "called {call.name}, {banked}" } else { banked }
}

// The number of solid dots, and then what a call would bank if it were right and if it were wrong.
pub fn offer(round: Round) -> Text {
  "1 in {round.solid_dots().size}: {Call.right.pays(round.pot)} or {Call.wrong.pays(round.pot)}"
}

pub fn effect(call: Call, pot: Int) -> Text {
  "{if call == :right { "doubled" } else { "halved" }} a pot of {pot}"
}

pub fn taste_range(solid_dots: [Tastes], food: Food) -> Text {
  values = solid_dots.map(tastes => tastes.for_food(food)).sorted()
  (lowest, highest) = (values[0], values[values.size - 1])
  if lowest == highest { signed(lowest) } else { "{signed(lowest)} to {signed(highest)}" }
}

pub fn coins(count: Int) -> Text { count.with_noun("coin", "coins") }

// A number with a proper minus sign, which is easier to see than a hyphen.
pub fn number(value: Int) -> Text {
  if value < 0 { "−{value.abs()}" } else { "{value}" }
}

pub fn signed(value: Int) -> Text {
  if value > 0 { "+{value}" } else { number(value) }
}
