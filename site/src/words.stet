// What the page says about a board.
import ./attempt { Attempt }
import ./figure { Choice, Figure, Mark }
import ./grid { Dot, Heading, Point }
import ./hints { Hint }
import ./labels { End }
import ./logic { Deduction, Move }
import ./puzzle { Fault, Puzzle }
import ./returns { ReturnClue }
import ./rotation { Rotation }

table mark_words(mark: Mark) -> Str {
  :open     => "open"
  :crossing => "crossing"
  :turns    => "turns"
}

table corner_words(heading: Heading) -> Str {
  :up_left    => "upper left"
  :up_right   => "upper right"
  :down_left  => "lower left"
  :down_right => "lower right"
}

// A screen reader knows a dot by its column's letter and its row's number, and hears its clue too.
fn dot_name(puzzle: Puzzle, dot: Dot, rotation: Rotation) -> Text {
  (column, row) = rotation.column_and_row(puzzle.start.shape.dots, dot)
  name = "{Char(u8('A' + column))}{row + 1}"
  clue = puzzle.clue_on(dot) else return name
  "{name} (clue {clue.crossings})"
}

pub fn gap_name(puzzle: Puzzle, gap: Point, rotation: Rotation) -> Text {
  beside = rotation.in_order(puzzle.start.shape.dots.filter(dot => dot.distance(gap) == 1))
  "Between {beside.map(dot => dot_name(puzzle, dot, rotation)).join(" and ")}"
}

pub fn full_gap_name(
  attempt: Attempt,
  gap: Point,
  mark: Mark,
  flagged: [Move],
  ends: [End],
  rotation: Rotation,
) -> Text {
  puzzle = attempt.kolam.puzzle
  name = gap_name(puzzle, gap, rotation)
  if puzzle.clue_in(gap) is some(clue) {
    heading = rotation.heading(clue.leaving.heading())
    return "{name}: marked crossing, {clue.count} going {heading.words}"
  }

  pencil = if attempt.pencil().has(gap) { ", in pencil" } else { "" }
  guess = if attempt.guess() == gap { ", the guess" } else { "" }
  warnings = flagged
    .filter(move => move.gap == gap)
    .map(move => ", {choice_words(move.choice)} would close a loop")
  strands = ends
    .filter(end => end.leaving.from == gap)
    .sorted_by(end => rotation.index(end.leaving.to))
    .map(end => ", strand {end.label} at {corner_words(rotation.heading(end.leaving.heading()))}")
  "{name}: {mark_words(mark)}{pencil}{guess}{warnings.join("")}{strands.join("")}"
}

// What to do next, when there's nothing else to say.
pub fn advice(attempt: Attempt) -> Str {
  if attempt.trial is none {
    return "Settle every gap, so that the strands join into one closed line."
  }

  if attempt.guess() is none { return "You’re in pencil. Your next mark will be the guess." }
  "You’re in pencil. Follow the guess, and see where it leads."
}

pub fn fault(found: Fault, figure: Figure) -> Text {
  match found {
    :separate_loop(_) => "A loop has closed too soon, and left the rest of the line out."
    :too_many_crossings(clue) => "A red {clue.crossings} has too many crossings beside it."
    :too_few_crossings(clue) =>
      "A red {clue.crossings} has too many turns beside it to get its crossings."
    :wrong_return(clue) => {
      followed = returns.route(figure, clue.leaving)
      is_early = followed.has_returned and followed.passed.size < clue.count
      "The line comes back to a marked {clue.count} too {if is_early { "soon" } else { "late" }}."
    }
  }
}

pub fn route(clue: ReturnClue, figure: Figure) -> Text {
  followed = returns.route(figure, clue.leaving)
  ending = if followed.has_returned { "and comes back" } else { "and reaches an open one" }
  "From this {clue.count}, the line passes {followed.passed.size.with_noun("gap", "gaps")} {ending}."
}

fn choice_words(choice: Choice) -> Str {
  if choice == :crossing { "a crossing" } else { "turns" }
}

pub fn hint(shown: Hint) -> Text {
  match shown {
    :mistake(_) => "The ringed gap doesn’t hold what the answer has there. Open it again, and go on from the rest."
    :deduction(found) => "With {choice_words(found.tried.choice)} in the ringed gap, {consequence(found)}. So it holds {choice_words(found.conclusion().choice)}."
  }
}

fn consequence(deduction: Deduction) -> Text {
  outcome = match deduction.fault {
    :separate_loop(_) => "the red loop would close too soon"
    :too_many_crossings(clue) => "the glowing {clue.crossings} would have too many crossings"
    :too_few_crossings(clue) => "the glowing {clue.crossings} would have too few crossings"
    :wrong_return(clue) => "no route would come back to the glowing mark after exactly {clue.count.with_noun("gap", "gaps")}"
  }

  if deduction.forced.is_empty() { return outcome }
  "the numbers on the dots would force {deduction.forced.size.with_noun("more gap", "more gaps")}, dotted in white, and then {outcome}"
}

pub fn praise(answer: Figure) -> Text {
  crossings = answer.shape.gaps.count(gap => answer.at(gap) == :crossing)
  "It circles all {answer.shape.dots.size} dots, crosses itself {crossings.with_noun("time", "times")}, and ends where it began."
}
