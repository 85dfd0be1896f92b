// The shape of the line on the page. It runs straight through a crossing, and at a turn it follows
// a circle round the dot. That circle just touches the straight lines, so there are no corners.
import ./figure { Figure }
import ./grid { Point, Step }
import ./lines

// The drawing's units from a dot to the middle of a gap.
pub const unit = 50

// The radius of the disc that a clue's number is on, in the drawing's units.
pub const disc_radius = 19

// These are fractions of `unit`. `handle` makes a cubic curve follow an eighth of the circle.
const radius = 0.7071
const handle = 0.1875
const loose_end = 0.11

pub data Vector { x: F64, y: F64 }
pub Vector is vector

fn position(point: Point) -> Vector { Vector { x: F64(point.x), y: F64(point.y) } }

// The half of a step from its middle to its end, as a cubic curve. Every kind of gap gives the same
// number of points, so that the browser can glide from one to another.
fn second_half(figure: Figure, step: Step) -> [Vector; 4] {
  (from, to, dot) = (position(step.from), position(step.to), position(step.dot()))
  middle = (from + to) * 0.5
  match figure.at(step.to) {
    some(:open) => straight(middle, middle + (to - from) * loose_end)
    some(:crossing) => straight(middle, to)
    some(:turns) | none => {
      end = dot + (to - dot) * radius
      [middle, middle + (to - from) * (radius * handle), end + (from - dot) * handle, end]
    }
  }
}

fn straight(from: Vector, to: Vector) -> [Vector; 4] {
  [from, from + (to - from) * (1.0 / 3.0), from + (to - from) * (2.0 / 3.0), to]
}

// An SVG path along steps that lead one to the next.
pub fn path(figure: Figure, steps: [Step]) -> Text {
  var text = ""
  for step in steps {
    [_, near_middle, near_start, start] = second_half(figure, step.reversed())
    [middle, past_middle, near_end, end] = second_half(figure, step)
    if text.is_empty() { text.add("M {pair(start)}") }
    text.add(" C {pair(near_start)} {pair(near_middle)} {pair(middle)}")
    text.add(" C {pair(past_middle)} {pair(near_end)} {pair(end)}")
  }

  text
}

// The path of a finished figure's one line.
pub fn whole_line(figure: Figure) -> Text {
  path(figure, lines.follow(figure, figure.steps()[0]).steps)
}

// An SVG path of just the crossing or the turns in one gap.
pub fn gap_path(figure: Figure, gap: Point) -> Text {
  halves = grid.steps_from(gap).map(step => {
    [middle, past_middle, near_end, end] = second_half(figure, step.reversed())
    "M {pair(end)} C {pair(near_end)} {pair(past_middle)} {pair(middle)}"
  })

  halves.join(" ")
}

// A place on the line just as it reaches a gap. The line passes each gap twice, and the two places
// are far enough apart to have a number each.
pub fn tally_position(figure: Figure, step: Step) -> Vector {
  [_, before_end, _, end] = second_half(figure, step)
  (if figure.at(step.to) == :crossing { before_end } else { end }) * F64(unit)
}

fn pair(point: Vector) -> Text {
  scaled = point * F64(unit)
  "{scaled.x.to_fixed(1)},{scaled.y.to_fixed(1)}"
}

// The width and height of the drawing, out to the middles of the outer dots' sides.
pub fn extent(figure: Figure) -> (Int, Int) {
  dots = figure.shape.dots
  (
    unit * (dots.map(dot => dot.x + 1).max() else panic("there are no dots")),
    unit * (dots.map(dot => dot.y + 1).max() else panic("there are no dots")),
  )
}

// An SVG transform that moves a shape from the origin to a point.
pub fn placed_at(point: Point) -> Text { "translate({point.x * unit} {point.y * unit})" }
