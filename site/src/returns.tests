import ./grid
import ./model
import ./picture { read_figure }

fn leaving(x: Int, y: Int, heading: grid.Heading) -> Step {
  grid.step_from(Point { x, y }, heading)
}

fn counts_that_fit(picture: Str, step: Step, guesses: Size = 0) -> List<Int> {
  figure = read_figure(picture)
  List.filled_by(12, count => count).filter(count => {
    ReturnClue { leaving: step, count }.is_possible(figure, guesses)
  })
}

test "the count depends on the direction, and leaves out bends on the rim" {
  picture = "o x o x o x o"
  expect counts_that_fit(picture, leaving(2, 1, :up_left)) == [0]
  expect counts_that_fit(picture, leaving(2, 1, :up_right)) == [4]
  expect counts_that_fit(picture, leaving(4, 1, :down_right)) == [2]
}

test "turns count as crossings do, and a gap that's passed twice counts twice" {
  figure = read_figure("o x o x o\nx . - . .\no x o . .")
  step = leaving(4, 1, :down_left)
  expect route(figure, step).passed.map(passed => (passed.to.x, passed.to.y))
    == [(3, 2), (2, 1), (1, 2), (2, 3), (3, 2), (2, 3), (1, 2), (2, 1)]
  expect counts_that_fit("o x o x o\nx . - . .\no x o . .", step) == [8]
}

test "an unfinished line is ruled out once it has too many gaps ahead of it" {
  picture = "o x o x o . o"
  expect counts_that_fit(picture, leaving(2, 1, :up_right)) == [2, 3, 4, 5, 6, 7, 8, 9, 10, 11]
  expect not route(read_figure(picture), leaving(2, 1, :up_right)).has_returned
}

test "a guess looks past an open gap, and is remembered when the line passes it again" {
  expect counts_that_fit("o x o x o . o", leaving(2, 1, :up_right), guesses: 1) == [3, 4]
}

test "the route that's shown has the count that's judged" (
  crosses: [Bool; 12],
  heading: grid.Heading,
) {
  var figure = read_figure("o . o . o\n\no . o . o\n\no . o . o")
  for i, gap in figure.open_gaps() {
    figure.set(gap, if crosses[i] { :crossing } else { :turns })
  }

  figure.set(Point { x: 2, y: 3 }, :crossing)
  step = leaving(2, 3, heading)
  shown = route(figure, step)
  expect shown.has_returned
  for count in 0..24 {
    expect ReturnClue { leaving: step, count }.is_possible(figure, 0)
      == (count == shown.passed.size)
  }
}

test "on the largest board, a route has the model's count" (crosses: [Bool; 84]) {
  figure = model.largest_board(model.settled(crosses))
  for gap in figure.shape.gaps.filter(gap => figure.at(gap) == :crossing) {
    for step in grid.steps_from(gap) {
      expect route(figure, step).passed.size == model.gaps_before_return(figure, gap, step.to)
    }
  }
}
