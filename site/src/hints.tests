import ./book
import ./kolam { Kolam }
import ./maker
import ./samples { blank_attempt, lotus_bud }

// Fails unless there's always a hint, until the kolam is solved.
fn finish_by_hints(take attempt: Attempt) {
  var playing = attempt
  while not playing.is_solved() {
    match find_hint(playing) else panic("there's no hint") {
      :mistake(gap) => playing.set(gap, :open)
      :deduction(found) => playing.set(found.tried.gap, found.conclusion().choice)
    }
  }

  expect find_hint(playing) is none
}

fn start(kolam: Kolam) -> Attempt { Attempt(Frozen.of(kolam)) }

test "hints alone solve every kolam in the book" {
  for pattern in book.patterns { finish_by_hints(start(pattern.kolam)) }
}

test "hints alone solve fresh kolam" {
  finish_by_hints(start(maker.make(maker.Level.all[each(0..4)], each(20..24))))
}

test "hints lead to the answer from any marks at all" (choice: u8, moves: List<(u8, figure.Mark)>) {
  var attempt = start(book.patterns[choice % 16].kolam)
  gaps = attempt.figure.shape.gaps
  for (gap, mark) in moves { attempt.set(gaps[gap % gaps.size], mark) }

  finish_by_hints(attempt)
}

test "there's a hint for a fresh kolam, whichever of its gaps have been filled in rightly" (
  level: maker.Level,
  seed: u32,
  is_filled: [Bool; 84],
) {
  var attempt = start(maker.make(level, seed))
  answer = copy attempt.kolam.answer
  for i, gap in answer.shape.gaps {
    if is_filled[i] { attempt.set(gap, answer.at(gap) else panic("not a gap")) }
  }

  finish_by_hints(attempt)
}

test "a choice that would close a loop comes before a dot's clue" {
  // Lotus Bud has a 4, whose gaps are all forced, and four tips.
  expect find_hint(blank_attempt(lotus_bud)) is some(:deduction(found))
    and found.fault is :separate_loop(_)
}
