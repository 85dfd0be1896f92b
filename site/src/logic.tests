import ./book
import ./figure { Mark }
import ./kolam { Kolam }
import ./picture { read_figure, read_puzzle }

fn deduction_at(picture: Str, x: Int, y: Int, depth: Depth = Depth {}) -> Deduction? {
  puzzle = read_puzzle(picture)
  deduce(puzzle, puzzle.start, Point { x, y }, depth)
}

test "a dot with one gap has to cross there, or it would be ringed alone" {
  found = deduction_at("o . o . o", 2, 1) else panic("nothing was deduced")
  expect found.conclusion().choice == :crossing
  expect found.fault is :separate_loop(steps) and steps.size == 4
}

test "the last gap of a square of crossings has to turn" {
  expect deduction_at("o x o\nx . x\no . o", 2, 3)?.conclusion().choice == :turns
  expect deduction_at("o x o\nx . .\no . o", 2, 3) is none
}

test "looking ahead finds what one gap alone doesn't show" {
  // If the top gap crossed, both 1s would turn away from the bottom row.
  picture = "1 . 1\n. . .\no x o"
  expect deduction_at(picture, 2, 1) is none
  found = deduction_at(picture, 2, 1, depth: Depth { rounds: 1 }) else panic("nothing was deduced")
  expect found.conclusion().choice == :turns
  expect found.forced.map(move => (move.gap.x, move.gap.y)) == [(1, 2), (3, 2)]
  expect found.fault is :separate_loop(_)
}

// Whether the number on one of the gap's two dots leaves no choice but this move.
fn is_forced_by_a_dot(puzzle: Puzzle, board: Figure, move: Move) -> Bool {
  puzzle.dot_clues.filter(clue => clue.dot.distance(move.gap) == 1).any(clue => {
    beside = board.shape.gaps.filter(gap => gap.distance(clue.dot) == 1)
    opposite: Mark = if move.choice == :crossing { :turns } else { :crossing }
    wanted = if move.choice == :crossing { clue.crossings } else { beside.size - clue.crossings }
    beside.count(gap => board.at(gap) != opposite) == wanted
  })
}

// The claim accepts any moves at all once the dots' numbers can't be met, so this checks each one.
test "each move that a deduction lists is forced by one dot, given the moves before it" {
  var ending_at_a_dot = 0
  for puzzle in book.patterns.map(pattern => pattern.kolam.puzzle) {
    for gap in puzzle.start.open_gaps() {
      found = deduce(puzzle, puzzle.start, gap, deepest) else continue
      var boards: List<Figure> = [puzzle.start.having(gap, found.tried.choice)]
      for i, move in found.forced {
        expect boards.any(board => is_forced_by_a_dot(puzzle, board, move))
        boards.push(boards[i].having(move.gap, move.choice))
      }

      is_at_a_dot = found.fault is :too_many_crossings(_) | :too_few_crossings(_)
      if is_at_a_dot and not found.forced.is_empty() { ending_at_a_dot += 1 }
    }
  }

  expect ending_at_a_dot > 0
}

test "only a puzzle with exactly one answer is a kolam" {
  depth = Depth { guesses: 4, rounds: 2 }
  expect Kolam.of(read_puzzle("1 . 1\n. . .\no . o"), depth)?.answer
    == read_figure("o | o\nx . x\no x o")
  expect Kolam.of(read_puzzle("1 . o\n. . .\no . o"), depth) is none
  expect Kolam.of(read_puzzle("1 . o\n. . .\no . 1"), depth) is none
}

test "a puzzle isn't a kolam if a gap that has no mark couldn't be changed" {
  expect Kolam.of(read_puzzle("1 . 1\n. . .\no . o"), deepest) is not none
  expect Kolam.of(read_puzzle(each("1 | 1\n. . .\no . o", "1 . 1\n. . .\no x o")), deepest) is none
}

test "a puzzle isn't a kolam if a marked crossing could be changed, or a clue would be hidden" {
  var puzzle = read_puzzle("1 ↗2 o . o")
  expect Kolam.of(puzzle, deepest) is not none
  (gap, off_board) = (Point { x: 2, y: 1 }, Point { x: 1, y: 3 })
  match each(0..3) {
    0 => puzzle.start.set(gap, :open)
    1 => puzzle.dot_clues.push(DotClue { dot: off_board, crossings: 0 })
    else => puzzle.return_clues.extend(read_puzzle("o ↖0 o . o").return_clues)
  }

  expect Kolam.of(puzzle, deepest) is none
}
