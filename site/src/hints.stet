// Choosing the hint that's easiest to follow.
import ./attempt { Attempt }
import ./figure { Mark }
import ./grid { Point }
import ./logic { Deduction, Depth }
import ./puzzle { Fault }

pub type Hint = mistake(Point) | deduction(Deduction)

pub fn Hint.gap(self) -> Point {
  match self {
    :mistake(gap) => gap
    :deduction(found) => found.tried.gap
  }
}

// What following the hint puts in its gap.
pub fn Hint.mark(self) -> Mark {
  match self {
    :mistake(_) => :open
    :deduction(found) => found.conclusion().choice
  }
}

// From what can be seen at a glance to what takes most thought.
const depths = [
  Depth {},
  Depth { guesses: 1 },
  Depth { guesses: 2 },
  Depth { rounds: 1 },
  Depth { guesses: 4, rounds: 1 },
  logic.deepest,
]

// A hint never calls a right mark wrong, never suggests a wrong one, and gives a true reason.
pub spec fn Hint.is_true_of(self, attempt: Attempt) -> Bool {
  (figure, answer) = (attempt.figure, attempt.kolam.answer)
  match self {
    :mistake(gap) => figure.at(gap) != :open and figure.at(gap) != answer.at(gap)
    :deduction(found) => answer.extends(figure)
      and figure.at(found.tried.gap) == :open
      and answer.at(found.tried.gap) == found.conclusion().choice
      and found.has_true_reason(attempt.kolam.puzzle, figure)
  }
}

// Nothing follows from a wrong mark, so one of those comes before any deduction.
pub fn find_hint(attempt: Attempt) -> Hint? {
  claim if result is some(hint) { hint.is_true_of(attempt) }
  claim (result is some(:mistake(_))) == not attempt.kolam.answer.extends(attempt.figure)

  if wrong_gap(attempt) is some(gap) { return :mistake(gap) }
  for depth in depths {
    if easiest_deduction(attempt, depth) is some(found) { return :deduction(found) }
  }

  none
}

fn wrong_gap(attempt: Attempt) -> Point? {
  claim (result is none) == attempt.kolam.answer.extends(attempt.figure)

  attempt.figure.shape.gaps.first_where(gap => {
    attempt.figure.at(gap) != :open and attempt.figure.at(gap) != attempt.kolam.answer.at(gap)
  })
}

fn easiest_deduction(attempt: Attempt, depth: Depth) -> Deduction? {
  proved require attempt.kolam.answer.extends(attempt.figure)
  claim if result is some(easiest) { Hint.deduction(easiest).is_true_of(attempt) }

  (puzzle, figure) = (attempt.kolam.puzzle, attempt.figure)
  found = figure.open_gaps().filter_map(gap => logic.deduce(puzzle, figure, gap, depth))
  found.min_by(deduction => (deduction.forced.size, rank(deduction.fault)))
}

// Loops come first, since they're the hardest thing to notice for oneself.
fn rank(fault: Fault) -> Int {
  match fault {
    :separate_loop(_) => 0
    :too_many_crossings(_) | :too_few_crossings(_) => 1
    :wrong_return(clue) => 2 + clue.count
  }
}
