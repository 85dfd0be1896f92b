// Which way the board lies. Marks, hints and saves always keep the points that they have with the
// board the usual way up, and a rotation only says where the player finds those.
import ./grid { Dot, Heading, Point, span }

// The count goes on past four, so that the drawing never has to swing back to get upright.
pub data Rotation { quarters: Size = 0 }

pub fn Rotation.next(self) -> Rotation { Rotation { quarters: @quarters + 1 } }

// Where a point is seen. The whole grid goes round, so a small board's corner can end up anywhere.
pub fn Rotation.place(self, point: Point) -> Point {
  last = span - 1
  match @quarters % 4 {
    0 => point
    1 => Point { x: last - point.y, y: point.x }
    2 => Point { x: last - point.x, y: last - point.y }
    else => Point { x: point.y, y: last - point.x }
  }
}

// The headings are listed clockwise.
pub fn Rotation.heading(self, heading: Heading) -> Heading {
  Heading.all[(Int(heading) + @quarters) % 4]
}

// A point's place in reading order, as it's seen.
pub fn Rotation.index(self, point: Point) -> Int { @place(point).index() }

pub fn Rotation.in_order(self, points: [Point]) -> List<Point> {
  points.sorted_by(point => @index(point))
}

// Where one of these dots is seen, counting from 0 at their left column and their top row.
pub fn Rotation.column_and_row(self, dots: [Dot], dot: Dot) -> (Int, Int) {
  seen = @place(dot)
  var left = seen.x, top = seen.y
  for other in dots {
    (left, top) = (min(left, @place(other).x), min(top, @place(other).y))
  }

  ((seen.x - left) / 2, (seen.y - top) / 2)
}
