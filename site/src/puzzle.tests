import ./picture { read_puzzle }

// Each picture has both the clues and the marks.
fn fault_in(picture: Str) -> Fault? {
  puzzle = read_puzzle(picture)
  puzzle.find_fault(puzzle.start, puzzle.start.steps(), 0)
}

fn is_right(picture: Str) -> Bool {
  puzzle = read_puzzle(picture)
  puzzle.is_solved(puzzle.start)
}

test "a dot's clue is broken as soon as it's out of reach, and no sooner" {
  expect fault_in("o x 1 . o") is none
  expect fault_in("o x 1 x o") is some(:too_many_crossings(_))
  expect fault_in("o x 2\n. . .\no . o") is none
  expect fault_in("o x 2\n. . -\no . o") is some(:too_few_crossings(_))
}

test "a dot counts the crossings on all four of its sides" {
  expect is_right(". . o\n. . x\no x 4 x o\n. . x\n. . o")
  expect not is_right(". . o\n. . x\no x 3 x o\n. . x\n. . o")
}

test "meeting the clues isn't enough, if the line is in two parts" {
  expect fault_in("2 x 2\nx . x\n2 x 2") is some(:separate_loop(_))
  expect not is_right("2 x 2\nx . x\n2 x 2")
  expect is_right("2 x 1\nx . -\n2 x 1")
}

test "a return count holds only in the direction of its arrow" {
  expect is_right("o ↗2 o x o") and is_right("o ↖0 o x o")
  expect fault_in("o ↖2 o x o") is some(:wrong_return(_))
  expect not is_right("o ↖2 o x o") and not is_right("o ↗0 o x o")
}

test "a figure with an open gap isn't an answer" {
  expect fault_in("o x o . o") is none and not is_right("o x o . o")
}
