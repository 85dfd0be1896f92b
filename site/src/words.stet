// What the page says about a board.
import ./figure { Figure, Mark }
import ./grid { Dot, Point }
import ./puzzle { Puzzle }

table mark_words(mark: Mark) -> Str {
  :open     => "open"
  :crossing => "crossing"
  :turns    => "turns"
}

// A screen reader knows a dot by its column's letter and its row's number, and hears its clue too.
fn dot_name(puzzle: Puzzle, dot: Dot) -> Text {
  name = "{Char(u8('A' + dot.x / 2))}{dot.y / 2 + 1}"
  clue = puzzle.dot_clues.first_where(clue => clue.dot == dot) else return name
  "{name} (clue {clue.crossings})"
}

fn gap_name(puzzle: Puzzle, gap: Point) -> Text {
  beside = puzzle.start.shape.dots.filter(dot => dot.distance(gap) == 1)
  "Between {beside.map(dot => dot_name(puzzle, dot)).join(" and ")}"
}

pub fn gap_label(puzzle: Puzzle, gap: Point, mark: Mark) -> Text {
  name = gap_name(puzzle, gap)
  if puzzle.return_clues.first_where(clue => clue.gap() == gap) is some(clue) {
    return "{name}: marked crossing, {clue.count} going {clue.leaving.heading().words}"
  }

  "{name}: {mark_words(mark)}"
}

pub fn praise(answer: Figure) -> Text {
  crossings = answer.shape.gaps.count(gap => answer.at(gap) == :crossing)
  "It circles all {answer.shape.dots.size} dots, crosses itself {crossings.with_noun("time", "times")}, and ends where it began."
}
