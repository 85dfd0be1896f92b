// Inventing a figure that's one line, and symmetric as most real kolam are.
import random { Rng }
import ./figure { Choice, Figure }
import ./grid { Dot, Point }
import ./lines

const crossing_chance = 0.7
const tries_per_symmetry = 200

pub type Symmetry = quarter_turn | two_mirrors | half_turn | mirror

// Lays out dots in centered rows, such as 1, 3, 5, 3, 1. Each row has an odd number.
fn dots_in_rows(rows: [Int]) -> List<Dot> {
  widest = rows.max() else panic("there are no rows")
  var dots = List<Dot>()
  for row, width in rows {
    for column in 0..width {
      dots.push(Point { x: widest - width + 2 * column + 1, y: 2 * row + 1 })
    }
  }

  dots
}

// The points that have to match this one, in a figure whose middle is at `center`.
fn images(point: Point, center: Point, symmetry: Symmetry) -> List<Point> {
  (x, y) = (point.x - center.x, point.y - center.y)
  offsets: List<(Int, Int)> = match symmetry {
    :quarter_turn => [(x, y), (-y, x), (-x, -y), (y, -x)]
    :two_mirrors => [(x, y), (-x, y), (-x, -y), (x, -y)]
    :half_turn => [(x, y), (-x, -y)]
    :mirror => [(x, y), (-x, y)]
  }

  offsets.map(((across, down)) => Point { x: center.x + across, y: center.y + down })
}

fn scatter(blank: Figure, center: Point, symmetry: Symmetry, edit rng: Rng) -> Figure {
  var figure = copy blank
  for gap in blank.shape.gaps {
    if figure.at(gap) != :open { continue }

    // Old links rely on these numbers, and Stet promises to keep `float`'s but not `chance`'s.
    choice: Choice = if rng.float() < crossing_chance { :crossing } else { :turns }
    for image in images(gap, center, symmetry) { figure.set(image, choice) }
  }

  figure
}

// A figure with hardly any turns is a plain lattice, and one with many is a chain of beads.
fn is_handsome(figure: Figure) -> Bool {
  gaps = figure.shape.gaps
  turns = gaps.count(gap => figure.at(gap) == :turns)
  gaps.size <= 8 * turns <= 3 * gaps.size
}

// There's an odd number of rows, which read the same from the top and from the bottom. It's none
// if no design turns up, since some layouts have no single line with some symmetries.
fn with_symmetry(rows: [Int], symmetry: Symmetry, edit rng: Rng) -> Figure? {
  center = Point { x: rows.max() else panic("there are no rows"), y: rows.size }
  if symmetry == :quarter_turn and center.x != center.y { return none }

  blank = Figure(dots_in_rows(rows))
  first_step = blank.steps()[0]
  for _ in 0..tries_per_symmetry {
    figure = scatter(blank, center, symmetry, edit rng)
    if is_handsome(figure) and lines.separate_loop(figure, first_step) is none { return figure }
  }

  none
}

pub fn invent(rows: [Int], symmetries: [Symmetry], edit rng: Rng) -> Figure {
  loop {
    symmetry = symmetries[rng.below(symmetries.size)]
    if with_symmetry(rows, symmetry, edit rng) is some(figure) { return figure }
  }
}
