fn point(x: grid.Coordinate, y: grid.Coordinate) -> Point { Point { x, y } }

// Three dots in the shape of an L.
fn corner() -> Figure { Figure([point(1, 1), point(1, 3), point(3, 3)]) }

test "there's a gap between each two neighboring dots, and nowhere else" {
  expect corner().shape.gaps == [point(1, 2), point(2, 3)]
  expect corner().steps().size == 12
}

test "the line stops at an open gap, goes straight through a crossing, and bends at turns" {
  var figure = corner()
  step = Step { from: point(2, 1), to: point(1, 2) }
  expect figure.after(step) is none
  figure.set(point(1, 2), :crossing)
  expect figure.after(step)?.to == point(0, 3)
  figure.set(point(1, 2), :turns)
  expect figure.after(step)?.to == point(0, 1)
}

test "the rim can't be crossed" {
  var figure = corner()
  figure.set(point(2, 1), :crossing)
  expect figure.after(Step { from: point(1, 0), to: point(2, 1) })?.to == point(1, 2)
}
