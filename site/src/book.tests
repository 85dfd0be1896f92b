import ./model

test "every answer in the book keeps the rules" {
  expect patterns.size == chapters.size * chapter_size
  for pattern in patterns {
    expect model.is_answer(pattern.kolam.puzzle, pattern.kolam.answer)
  }
}

test "trying every figure finds just one answer to each lesson" {
  kolam = patterns[each(0..chapter_size)].kolam
  figures = model.completions(kolam.puzzle.start)
  expect figures.filter(figure => model.is_answer(kolam.puzzle, figure)) == [kolam.answer]
}

test "the lessons need no looking ahead, except to the next gap of a return count" {
  puzzle = patterns[each(0..chapter_size)].kolam.puzzle
  expect Kolam.of(puzzle, logic.Depth { guesses: 1 }) is not none
}
