import ./samples { ink_of, inked_attempt, kolam_at, two_garlands }

// Two Garlands, with a crossing in ink in its first gap, and a trial just begun.
fn begun() -> Attempt {
  var attempt = inked_attempt(two_garlands, "x...........")
  attempt.start_trial()
  attempt
}

const gaps = kolam_at(two_garlands).answer.shape.gaps

test "during a trial, ink can't be changed, and pencil isn't saved as ink" {
  var attempt = begun()
  attempt.set(gaps[0], each(Mark.all))
  expect attempt == begun()
  attempt.set(gaps[1], :turns)
  expect attempt.figure.at(gaps[1]) == :turns and ink_of(attempt) == "x..........."
}

test "a pencil mark keeps its age when it's changed, and loses it when it's opened" {
  var attempt = begun()
  expect attempt.guess() is none
  for i in [5, 2, 7] { attempt.set(gaps[i], :crossing) }

  attempt.set(gaps[5], :turns)
  expect attempt.pencil() == [gaps[5], gaps[2], gaps[7]] and attempt.guess() == gaps[5]
  attempt.set(gaps[5], :open)
  attempt.set(gaps[5], :turns)
  expect attempt.pencil() == [gaps[2], gaps[7], gaps[5]] and attempt.guess() == gaps[2]
}

test "each ending leaves its own marks in ink" {
  (ending, guessed, ink) = each(
    (Ending.keep, Mark.turns, "xx.o........"),
    (:rub_out, :turns, "x..........."),
    (:rule_out, :turns, "x..x........"),
    (:rule_out, :crossing, "x..o........"),
  )
  var attempt = begun()
  attempt.set(gaps[3], guessed)
  attempt.set(gaps[1], :crossing)
  attempt.end_trial(ending)
  expect attempt.trial is none and ink_of(attempt) == ink
}

test "with no guess, there's nothing to rule out" {
  var attempt = begun()
  attempt.end_trial(:rule_out)
  expect attempt == begun()
}

test "a pencil mark that completes the answer inks them all, and no trial starts after that" {
  var attempt = begun()
  for gap in gaps {
    attempt.set(gap, attempt.kolam.answer.at(gap) else panic("not a gap"))
  }

  attempt.start_trial()
  expect attempt.is_solved() and attempt.trial is none and ink_of(attempt) == "xxoxoxxoxoxx"
}

test "a full board that isn't the answer stays in pencil" {
  var attempt = begun()
  for gap in gaps { attempt.set(gap, :crossing) }

  expect attempt.pencil() == gaps[1..] and not attempt.is_solved()
}
