import ./fair { steps_to_the_end }

test "a fair resumes just as it was left" (number: FairNumber, steps: List<Step>) {
  var played = Fair(number), diary = Diary()
  for step in steps {
    played.play(step)
    diary.record(played)
  }

  expect json.decode<Diary>(json.encode(diary)).resume(number) == played
}

test "a whole fair resumes from each step, and sets the best score only at its end" (
  number: FairNumber,
  seed: Int,
) {
  var played = Fair(number), diary = Diary()
  for step in steps_to_the_end(number, seed) {
    expect diary.best == 0
    played.play(step)
    diary.record(played)
    expect json.decode<Diary>(json.encode(diary)).resume(number) == played
  }

  expect json.decode<Diary>(json.encode(diary)).best == played.purse()
}

test "the latest twenty fairs with moves are kept, and an untouched one only if it's the latest" {
  var diary = Diary()
  for number in 1..=21 {
    var played = Fair(number)
    played.play(:move(:draw))
    diary.record(played)
  }

  expect diary.fairs.size == 20 and diary.fairs[0].number == 2 and diary.latest_number() == 21
  for number in 22..=50 { diary.record(Fair(number)) }
  expect diary.fairs.size == 21 and diary.fairs[0].number == 2 and diary.latest_number() == 50
}
