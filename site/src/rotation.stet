// Which way the board lies. Marks, hints and saves always keep the points that they have with the
// board the usual way up, and a rotation only says where the player finds those.
import ./grid { Dot, Heading, Point, Step, span }

// The count goes on past four, so that the drawing never has to swing back to get upright.
pub data Rotation { quarters: Size = 0 }

pub fn Rotation.next(self) -> Rotation { Rotation { quarters: @quarters + 1 } }

// Where a point is seen. The whole grid goes round, so a small board's corner can end up anywhere.
pub fn Rotation.place(self, point: Point) -> Point {
  last = span - 1
  match @quarters % 4 {
    0 => point
    1 => Point { x: last - point.y, y: point.x }
    2 => Point { x: last - point.x, y: last - point.y }
    else => Point { x: point.y, y: last - point.x }
  }
}

// Each press is a quarter of the way round, clockwise: what was above a point is then to its right,
// and what was to its right is below it.
pub proof fn goes_clockwise(before: Rotation, after: Rotation, from: Point, to: Point) {
  require after.quarters == before.quarters + 1
  claim after.place(to).x - after.place(from).x == before.place(from).y - before.place(to).y
  claim after.place(to).y - after.place(from).y == before.place(to).x - before.place(from).x
}

// No gap is ever seen in another's place, and the board starts out as it's saved.
pub proof fn keeps_points_apart(rotation: Rotation, one: Point, other: Point) {
  claim (rotation.place(one) == rotation.place(other)) == (one == other)
  claim Rotation {}.place(one) == one
}

pub proof fn comes_full_circle(before: Rotation, after: Rotation, point: Point) {
  require after.quarters == before.quarters + 4
  claim after.place(point) == before.place(point)
}

// The headings are listed clockwise.
pub fn Rotation.heading(self, heading: Heading) -> Heading {
  claim every step: Step {
    if step.heading() == heading {
      @place(step.to).x - @place(step.from).x == result.across
        and @place(step.to).y - @place(step.from).y == result.down
    }
  }

  Heading.all[(Int(heading) + @quarters) % 4]
}

// A point's place in reading order, as it's seen.
pub fn Rotation.index(self, point: Point) -> Int { @place(point).index() }

pub fn Rotation.in_order(self, points: [Point]) -> List<Point> {
  claim is_permutation(result, points)
  claim every i in 1..result.size { @index(result[i - 1]) <= @index(result[i]) }

  points.sorted_by(point => @index(point))
}

// Where one of these dots is seen, counting from 0 at their left column and their top row.
pub fn Rotation.column_and_row(self, dots: [Dot], dot: Dot) -> (Int, Int) {
  seen = @place(dot)
  var left = seen.x, top = seen.y
  for other in dots {
    (left, top) = (min(left, @place(other).x), min(top, @place(other).y))
  }

  ((seen.x - left) / 2, (seen.y - top) / 2)
}
