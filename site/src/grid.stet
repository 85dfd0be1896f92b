// The grid that a kolam is drawn on. It's twice as fine as the dots: a dot has two odd coordinates,
// and the middles of its four sides have one odd and one even. The line runs diagonally from side
// to side, like a ball on a billiard table.

pub const max_dots_across = 7
pub const span = 2 * max_dots_across + 1

pub type Coordinate = Int where 0 <= it < span
pub data Point { x: Coordinate, y: Coordinate }
pub type Dot = Point where it.x % 2 == 1 and it.y % 2 == 1

// A point's place in reading order.
pub fn Point.index(self) -> Int { @y * span + @x }

pub fn Point.distance(self, other: Point) -> Int { (@x - other.x).abs() + (@y - other.y).abs() }

// The middles of a dot's sides, clockwise from the top.
pub fn sides(dot: Dot) -> [Point; 4] {
  claim every point: Point { result.has(point) == (point.distance(dot) == 1) }

  [
    Point { x: dot.x, y: dot.y - 1 },
    Point { x: dot.x + 1, y: dot.y },
    Point { x: dot.x, y: dot.y + 1 },
    Point { x: dot.x - 1, y: dot.y },
  ]
}

// A piece of line that goes a quarter of the way round a dot, from one of its sides to the next.
pub data Step { from: Point, to: Point }
  where (from.x + from.y) % 2 == 1 and (to.x - from.x).abs() == 1 and (to.y - from.y).abs() == 1

pub table Heading | across: Int | down: Int | degrees: Int | arrow: Str | words: Str {
  up_right        | 1           | -1        | -45          | "↗"        | "up and to the right"
  down_right      | 1           | 1         | 45           | "↘"        | "down and to the right"
  down_left       | -1          | 1         | 135          | "↙"        | "down and to the left"
  up_left         | -1          | -1        | -135         | "↖"        | "up and to the left"
}

pub fn step_from(gap: Point, heading: Heading) -> Step {
  Step { from: gap, to: Point { x: gap.x + heading.across, y: gap.y + heading.down } }
}

pub fn steps_from(gap: Point) -> List<Step> {
  claim every step: Step { result.has(step) == (step.from == gap) }

  Heading.all.map(heading => step_from(gap, heading))
}

// The four steps that ring a dot.
pub fn steps_round(dot: Dot) -> [Step; 4] {
  claim every step: Step {
    (step.dot() == dot) == (result.has(step) or result.has(step.reversed()))
  }

  [top, right, bottom, left] = sides(dot)
  [
    Step { from: top, to: right },
    Step { from: right, to: bottom },
    Step { from: bottom, to: left },
    Step { from: left, to: top },
  ]
}

// The dot that this step goes round.
pub fn Step.dot(self) -> Dot {
  if @from.x % 2 == 1 { Point { x: @from.x, y: @to.y } } else { Point { x: @to.x, y: @from.y } }
}

pub fn Step.heading(self) -> Heading {
  claim step_from(@from, result) == self

  if @to.x > @from.x {
    if @to.y > @from.y { :down_right } else { :up_right }
  } else {
    if @to.y > @from.y { :down_left } else { :up_left }
  }
}

pub fn Step.reversed(self) -> Step { Step { from: @to, to: @from } }

// A number that a step shares only with its reverse, and that's less than `span * span`.
pub fn Step.index(self) -> Int { min(@from.y, @to.y) * span + min(@from.x, @to.x) }

// The next step round the same dot.
pub fn Step.turned(self) -> Step {
  claim result.from == @to and result.dot() == @dot() and result != @reversed()

  dot = @dot()
  Step { from: @to, to: Point { x: 2 * dot.x - @from.x, y: 2 * dot.y - @from.y } }
}

// The next step in the same direction, which goes round the neighboring dot. It's none at the edge
// of the grid.
pub fn Step.straight_on(self) -> Step? {
  x = try Coordinate.of(2 * @to.x - @from.x)
  y = try Coordinate.of(2 * @to.y - @from.y)
  Step { from: @to, to: Point { x, y } }
}
