test "a fair resumes just as it was left" (number: FairNumber, steps: List<Step>) {
  var played = Fair(number), diary = Diary()
  for step in steps {
    played.play(step)
    diary.record(played)
  }

  expect json.decode<Diary>(json.encode(diary)).resume(number) == played
}

test "only the latest twenty fairs are kept" {
  var diary = Diary()
  for number in 1..=21 { diary.record(Fair(number)) }
  expect diary.fairs.size == 20 and diary.fairs[0].number == 2 and diary.latest_number() == 21
}
