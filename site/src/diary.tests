import random { Rng }
import ./fair { steps_to_the_end }

test "a fair resumes just as it was left" (number: FairNumber, steps: List<Step>) {
  var played = Fair(number), diary = Diary()
  for step in steps {
    played.play(step)
    diary.record(played)
  }

  expect json.decode<Diary>(json.encode(diary)).resume(number) == played
}

test "a whole fair resumes from each step, and sets the best score only at its end" (
  number: FairNumber,
  seed: Int,
) {
  var played = Fair(number), diary = Diary()
  for step in steps_to_the_end(number, seed) {
    expect diary.best == 0
    played.play(step)
    diary.record(played)
    expect json.decode<Diary>(json.encode(diary)).resume(number) == played
  }

  expect json.decode<Diary>(json.encode(diary)).best == played.purse()
}

test "the latest twenty fairs with moves are kept, and an untouched one only if it's the latest" {
  var diary = Diary()
  for number in 1..=21 {
    var played = Fair(number)
    played.play(:move(:draw))
    diary.record(played)
  }

  expect diary.fairs.size == 20 and diary.fairs[0].number == 2 and diary.latest_number() == 21
  for number in 22..=50 { diary.record(Fair(number)) }
  expect diary.fairs.size == 21 and diary.fairs[0].number == 2 and diary.latest_number() == 50
}

// The text of a diary that has just these steps in one fair.
pub fn diary_after(number: FairNumber, steps: [Step]) -> Text {
  var played = Fair(number), diary = Diary()
  for step in steps { played.play(step) }
  diary.record(played)
  json.encode(diary)
}

// A diary's text, and the diary that its undamaged parts make up.
pub data DrawnDiary { text: Text, readable: Diary, is_damaged: Bool }

// Any JSON that's wrong for a best score, a fair's number, a fair or a step.
fn draw_junk(edit rng: Rng) -> Text {
  junk: List<Text> = [
    "null", "true", "0.5", "1e999", "99999999999999999999", `"lots"`, `"\ud800"`, "[7]", `{}`,
    `{"move":"dance"}`, `{"number":7,"number":8,"steps":[]}`, "[".repeat(300) + "]".repeat(300),
  ]
  junk[rng.below(junk.size)]
}

fn draw_damaged_entry(edit rng: Rng, saved: SavedFair) -> Text {
  junk = draw_junk(edit rng)
  var number = "{saved.number}", steps = saved.steps.map(step => json.encode(step))
  match rng.below(5) {
    0 => return junk
    1 => return "\{\"number\":{number},\"steps\":{junk}}"
    2 => number = junk
    3 => number = if rng.below(2) == 0 { "0" } else { "1000000" }
    else => steps.insert(rng.below(steps.size + 1), junk)
  }

  "\{\"number\":{number},\"steps\":[{steps.join(",")}]}"
}

// It has up to six fairs, and never fair 1. Any part may be damaged, or none.
pub fn draw_diary(seed: Int) -> DrawnDiary {
  var rng = random.new(seed), readable = Diary(), entries = List<Text>(), is_damaged = false
  for index in 0..rng.below(7) {
    number = 10 * rng.between(1, 9999) + index
    saved = SavedFair { number, steps: steps_to_the_end(number, seed)[..rng.between(1, 14)] }
    if rng.below(3) == 0 {
      entries.push(draw_damaged_entry(edit rng, saved))
      is_damaged = true
    } else {
      entries.push(json.encode(saved))
      readable.fairs.push(saved)
    }
  }

  var fairs = "[{entries.join(",")}]"
  if rng.below(6) == 0 {
    // A null has always been read as an empty list.
    fairs = draw_junk(edit rng).replace("null", "false")
    (readable.fairs, is_damaged) = ([], true)
  }

  readable.best = rng.between(1, 2000)
  var best = "{readable.best}"
  if rng.below(4) == 0 {
    (best, readable.best, is_damaged) = (draw_junk(edit rng), 0, true)
  }

  DrawnDiary { text: "\{\"fairs\":{fairs},\"best\":{best}}", readable, is_damaged }
}

test "just the undamaged parts of a diary are read" (seed: Int) {
  drawn = draw_diary(seed)
  expect Diary.salvage(drawn.text) == drawn.readable
  expect is_intact(drawn.text) == not drawn.is_damaged
}

expect Diary.salvage(each("", "hee-haw", "null", "70", "[]", `{"best":70,"fairs":[`)) is none
