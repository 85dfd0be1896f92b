// The rules again, written from the brief in another way, to check the real ones against. Here the
// line circles a dot, and at a crossing it hops to the next dot and circles that the other way.
import ./figure { Figure, Mark }
import ./grid { Dot, Point }
import ./puzzle { Puzzle }

// Clockwise from the top.
const toward = [(0, -1), (1, 0), (0, 1), (-1, 0)]

// The pen is going round the dot at (x, y), toward one of its sides. `spin` is 1 for clockwise.
data Pen { x: Int, y: Int, side: Int, spin: Int }

fn Pen.facing(self) -> Point { Point { x: @x + toward[@side].0, y: @y + toward[@side].1 } }

fn Pen.moved(self, figure: Figure) -> Pen {
  if figure.at(@facing()) != :crossing { return Pen { ..self, side: (@side + @spin + 4) % 4 } }
  (across, down) = toward[@side]
  Pen { x: @x + 2 * across, y: @y + 2 * down, side: (@side + 2 - @spin + 4) % 4, spin: -@spin }
}

fn is_one_stroke(figure: Figure) -> Bool {
  dot = figure.shape.dots[0]
  first = Pen { x: dot.x, y: dot.y, side: 0, spin: 1 }
  var pen = first.moved(figure), length = 1
  while pen != first { (pen, length) = (pen.moved(figure), length + 1) }

  length == 4 * figure.shape.dots.size
}

pub fn gaps_before_return(figure: Figure, home: Point, next: Point) -> Int {
  (x, y) = if home.x % 2 == 0 { (next.x, home.y) } else { (home.x, next.y) }
  side = toward.find((next.x - x, next.y - y)) else panic("no such side")
  came_from = toward.find((home.x - x, home.y - y)) else panic("no such side")
  var pen = Pen { x, y, side, spin: if (came_from + 1) % 4 == side { 1 } else { -1 } }, count = 0
  while pen.facing() != home {
    if figure.at(pen.facing()) is not none { count += 1 }
    pen = pen.moved(figure)
  }

  count
}

pub fn is_answer(puzzle: Puzzle, figure: Figure) -> Bool {
  for clue in puzzle.dot_clues {
    beside = figure.shape.gaps.filter(gap => gap.distance(clue.dot) == 1)
    if beside.count(gap => figure.at(gap) == :crossing) != clue.crossings { return false }
  }

  for clue in puzzle.return_clues {
    if figure.at(clue.leaving.from) != :crossing { return false }
    if gaps_before_return(figure, clue.leaving.from, clue.leaving.to) != clue.count { return false }
  }

  is_one_stroke(figure)
}

// Every way to settle the open gaps.
pub fn completions(figure: Figure) -> List<Figure> {
  gap = figure.open_gaps().first() else return [figure]
  completions(figure.having(gap, :crossing)) + completions(figure.having(gap, :turns))
}

// Each dot has four quarters of line, clockwise from its top right, and a strand is a set of those.
pub data Quarter { strand: Int, is_led_through: Bool, has_open_end: Bool }

// The quarters of each dot in turn. Nothing is followed here: strands merge wherever two ends meet.
pub fn quarters(figure: Figure) -> List<Quarter> {
  dots = figure.shape.dots
  var all = List.filled_by(4 * dots.size, strand => {
    Quarter { strand, is_led_through: false, has_open_end: false }
  })

  for i, dot in dots {
    for side, (across, down) in toward {
      mark = figure.at(Point { x: dot.x + across, y: dot.y + down })
      (before, after) = (4 * i + (side + 3) % 4, 4 * i + side)
      for end in [before, after] {
        if mark == :open { all[end].has_open_end = true }
        if mark is some(:crossing | :turns) { all[end].is_led_through = true }
      }

      if mark is none | some(:turns) { merge(edit all, before, after) }
      if mark != :crossing { continue }
      beyond = Point { x: dot.x + 2 * across, y: dot.y + 2 * down }
      j = dots.find_where(other => other == beyond) else panic("a gap has just one dot")
      merge(edit all, after, 4 * j + (side + 2) % 4)
      merge(edit all, before, 4 * j + (side + 1) % 4)
    }
  }

  all.map(quarter => {
    whole = all.filter(other => other.strand == quarter.strand)
    Quarter {
      strand: quarter.strand,
      is_led_through: whole.any(other => other.is_led_through),
      has_open_end: whole.any(other => other.has_open_end),
    }
  })
}

fn merge(edit all: [Quarter], first: Int, second: Int) {
  (kept, lost) = (all[first].strand, all[second].strand)
  for edit quarter in all {
    if quarter.strand == lost { quarter.strand = kept }
  }
}

// Seven dots by seven, which is the largest board, with a mark for each of its gaps.
pub fn largest_board(marks: [Mark; 84]) -> Figure {
  var figure = Figure(List.filled_by(49, i => Dot(Point { x: i % 7 * 2 + 1, y: i / 7 * 2 + 1 })))
  for i, gap in figure.open_gaps() { figure.set(gap, marks[i]) }

  figure
}

pub fn settled(crosses: [Bool; 84]) -> [Mark; 84] {
  var marks = [Mark.turns; 84]
  for i in 0..84 {
    if crosses[i] { marks[i] = :crossing }
  }

  marks
}
