import ./model

test "a new puzzle's answer keeps the rules, at every level" {
  (level, seed) = (Level.all[each(0..4)], each(0..12))
  kolam = make(level, seed)
  expect model.is_answer(kolam.puzzle, kolam.answer)
  expect kolam.puzzle.return_clues.size == level.marked_crossings
  expect kolam.puzzle.dot_clues.size < kolam.answer.shape.dots.size
}

test "any seed gives a puzzle" (seed: u32) {
  kolam = make(:small, seed)
  expect model.is_answer(kolam.puzzle, kolam.answer)
}

test "of all the ways to finish a small puzzle, the rules and the model accept the same one" {
  // These seeds have at most 14 open gaps.
  kolam = make(:small, each(1..=8))
  figures = model.completions(kolam.puzzle.start)
  expect figures.filter(figure => model.is_answer(kolam.puzzle, figure)) == [kolam.answer]
  expect figures.filter(figure => kolam.puzzle.is_solved(figure)) == [kolam.answer]
}

test "a seed always gives the same puzzle, and the next seed gives another" {
  expect make(:medium, 7).puzzle == make(:medium, 7).puzzle
  expect make(:medium, 7).puzzle != make(:medium, 8).puzzle
}

test "a figure looks the same in a mirror or upside down" {
  answer = make(:medium, each(0..10)).answer
  width = answer.shape.dots.map(dot => dot.x + 1).max() else 0
  height = answer.shape.dots.map(dot => dot.y + 1).max() else 0
  gaps = answer.shape.gaps
  expect gaps.all(gap => answer.at(gap) == answer.at(Point { x: width - gap.x, y: gap.y }))
    or gaps.all(gap => answer.at(gap) == answer.at(Point { x: width - gap.x, y: height - gap.y }))
}
