import ./samples { blank_attempt, inked_attempt, kolam_at, pongal, two_garlands }

test "on the largest board, any trial reads back as it was saved, ages included" (
  ink: List<(u8, Mark)>,
  pencil: List<(u8, Mark)>,
) {
  var attempt = blank_attempt(pongal)
  places = attempt.kolam.answer.shape.gaps
  for (place, mark) in ink { attempt.set(places[place % places.size], mark) }

  attempt.start_trial()
  for (place, mark) in pencil { attempt.set(places[place % places.size], mark) }

  expect Work.of(attempt).resume(attempt.kolam) == attempt
}

test "a trial opens from the text that players' browsers already have" {
  work = Work { ink: "x...........", trial: "o3 x1 #2654651632" }
  attempt = work.resume(Frozen.of(kolam_at(two_garlands)))
  gaps = attempt.figure.shape.gaps
  expect attempt.pencil() == [gaps[3], gaps[1]] and attempt.figure.at(gaps[3]) == :turns
}

test "a saved trial doesn't come back on other ink" {
  var begun = inked_attempt(two_garlands, "x...........")
  begun.start_trial()
  ink = each("o...........", "............", "x", "xxoxoxxoxoxx")
  expect Work { ..Work.of(begun), ink }.resume(begun.kolam).trial is none
}

test "work is stored under the names that players' browsers already have, with the trial last" {
  expect json.encode(Work { ink: "x...", is_finished: true, trial: "o1 #1" })
    == `{"letters":"x...","is_finished":true,"trial":"o1 #1"}`
}
