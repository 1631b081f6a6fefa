// The page keeps the secret. proofs/secret.stet proves as much of the rules.
import json { Json }
import test_tabs { BrowserTab, css }
import ./donkeys { Donkey }
import ./fair { FairNumber, deal_round }
import ./food { Food }
import ./playing { open_fair, sides_of }
import ./round { true_tastes, whole_deck }

// Two fairs in which this donkey shows the same cards and ears, if the cards go on these sides.
// test/twins.py plays them too, and compares all of the markup.
data Twins { donkey: Text, fairs: List<FairNumber>, sides: Text }
Twins is Json

const twins_json: Str = embed "twins.json"

fn all_twins() -> List<Twins> { json.decode<List<Twins>>(twins_json) }

fn donkey_of(twins: Twins) -> Donkey { Donkey.from_name(twins.donkey) else panic("no such donkey") }

// All the page's text and labels apart from the fair's number, and how many elements it has.
fn appearance(tab: BrowserTab) -> (List<Text>, Int) {
  screen = tab.screen()
  lines = screen.lines()[1..].filter(line => not line.starts_with("Fair no."))
  (lines.map(line => "{line}"), tab.count(css("body *")))
}

test "twins differ in all three tastes, and in their next card" {
  twins = each(all_twins())
  [first, second] = twins.fairs.map(number => deal_round(number, donkey_of(twins)))
    else panic("twins come in pairs")
  expect Food.all.all(
    food => true_tastes(first).for_food(food) != true_tastes(second).for_food(food)
  )
  expect whole_deck(first)[twins.sides.size] != whole_deck(second)[twins.sides.size]
}

test "the page reads the same for twins after every move, until the round is over" with test_tabs {
  set_time_limit(120s)
  twins = each(all_twins())
  first = open_fair(twins.fairs[0], browser: "first")
  second = open_fair(twins.fairs[1], browser: "second")
  for _ in 0..Int(donkey_of(twins)) {
    for key in ["d", "left", "b", "n"] {
      first.press(key)
      second.press(key)
    }
  }

  expect appearance(first) == appearance(second)
  for side in sides_of(twins.sides) {
    for key in ["d", "p", side.name] {
      first.press(key)
      second.press(key)
      expect appearance(first) == appearance(second)
    }
  }

  first.press("b")
  second.press("b")
  expect appearance(first) != appearance(second)
}
