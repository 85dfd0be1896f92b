import ./picture { read_figure }

fn visited(from: Point, arrows: [Arrow]) -> List<(Int, Int)> {
  gaps = read_figure("o . o . o\n\no . o . o\n\no . o . o").shape.gaps
  var at = from, points = List<(Int, Int)>()
  for arrow in arrows {
    at = moved(gaps, at, arrow)
    points.push((at.x, at.y))
  }

  points
}

test "down and up retrace one column, and stop at its ends" {
  expect visited(Point { x: 2, y: 1 }, [:up, :down, :down, :down, :down, :down, :up, :up])
    == [(2, 1), (3, 2), (2, 3), (3, 4), (2, 5), (2, 5), (3, 4), (2, 3)]
}

test "right and left run on to the next row" {
  expect visited(Point { x: 2, y: 1 }, [:left, :right, :right, :left])
    == [(2, 1), (4, 1), (1, 2), (4, 1)]
}
