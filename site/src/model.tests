// The rules again, written from the brief in another way, to check the real ones against. Here the
// line circles a dot, and at a crossing it hops to the next dot and circles that the other way.
import ./figure { Figure }
import ./grid { Point }
import ./puzzle { Puzzle }

// Clockwise from the top.
const toward = [(0, -1), (1, 0), (0, 1), (-1, 0)]

// The pen is going round the dot at (x, y), toward one of its sides. `spin` is 1 for clockwise.
data Pen { x: Int, y: Int, side: Int, spin: Int }

fn Pen.facing(self) -> Point { Point { x: @x + toward[@side].0, y: @y + toward[@side].1 } }

fn Pen.moved(self, figure: Figure) -> Pen {
  if figure.at(@facing()) != :crossing { return Pen { ..self, side: (@side + @spin + 4) % 4 } }
  (across, down) = toward[@side]
  Pen { x: @x + 2 * across, y: @y + 2 * down, side: (@side + 2 - @spin + 4) % 4, spin: -@spin }
}

fn is_one_stroke(figure: Figure) -> Bool {
  dot = figure.shape.dots[0]
  first = Pen { x: dot.x, y: dot.y, side: 0, spin: 1 }
  var pen = first.moved(figure), length = 1
  while pen != first { (pen, length) = (pen.moved(figure), length + 1) }

  length == 4 * figure.shape.dots.size
}

fn gaps_before_return(figure: Figure, home: Point, next: Point) -> Int {
  (x, y) = if home.x % 2 == 0 { (next.x, home.y) } else { (home.x, next.y) }
  side = toward.find((next.x - x, next.y - y)) else panic("no such side")
  came_from = toward.find((home.x - x, home.y - y)) else panic("no such side")
  var pen = Pen { x, y, side, spin: if (came_from + 1) % 4 == side { 1 } else { -1 } }, count = 0
  while pen.facing() != home {
    if figure.at(pen.facing()) is not none { count += 1 }
    pen = pen.moved(figure)
  }

  count
}

pub fn is_answer(puzzle: Puzzle, figure: Figure) -> Bool {
  for clue in puzzle.dot_clues {
    beside = figure.shape.gaps.filter(gap => gap.distance(clue.dot) == 1)
    if beside.count(gap => figure.at(gap) == :crossing) != clue.crossings { return false }
  }

  for clue in puzzle.return_clues {
    if figure.at(clue.leaving.from) != :crossing { return false }
    if gaps_before_return(figure, clue.leaving.from, clue.leaving.to) != clue.count { return false }
  }

  is_one_stroke(figure)
}

// Every way to settle the open gaps.
pub fn completions(figure: Figure) -> List<Figure> {
  gap = figure.open_gaps().first() else return [figure]
  completions(figure.having(gap, :crossing)) + completions(figure.having(gap, :turns))
}
