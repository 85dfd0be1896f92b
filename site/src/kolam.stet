// A puzzle that's fit to play.
import ./figure { Figure }
import ./grid { Point }
import ./logic { Depth }
import ./puzzle { Puzzle }

pub type Kolam { pub readonly puzzle: Puzzle, pub readonly answer: Figure }
  claim @puzzle.start.shape.dots.size > 0
  claim @puzzle.has_clues_in_place()
  // It has an answer, and no other.
  claim @puzzle.is_answered_by(@answer)
  claim every other: Figure {
    if @puzzle.is_answered_by(other) {
      every point: Point { other.at(point) == @answer.at(point) }
    }
  }

// It's none unless the clues are in place, and the puzzle can be solved by deductions that look no
// further ahead than `depth`.
pub fn Kolam.of(puzzle: Puzzle, depth: Depth) -> Kolam? {
  claim if result is some(kolam) { kolam.puzzle == puzzle }

  if not puzzle.has_clues_in_place() { return none }
  var answer = copy puzzle.start
  logic.settle(puzzle, edit answer, depth)
  if puzzle.is_solved(answer) { Kolam { puzzle, answer } } else { none }
}
