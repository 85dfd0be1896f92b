// A figure is a set of dots, and what each gap between two of them holds so far.
import ./grid { Dot, Point, Step, span }

// A pair of turns always bends one line round each of the gap's two dots. It never joins their
// spaces, so however the gaps are settled, each dot keeps a space of its own.
pub type Mark = open | crossing | turns
pub type Choice = Mark where it != :open

// The dots, and the gaps between them in reading order. Figures share it, since it never changes.
pub type Shape { pub readonly dots: List<Dot>, pub readonly gaps: List<Point> }

pub type Figure { pub readonly shape: Frozen<Shape>, marks: List<Mark?> }
  where marks.size == span * span
  claim every point: Point {
    (@marks[point.index()] is not none) == @shape.gaps.has(point)
  }
  claim every point: Point { @shape.gaps.has(point) == lies_between(@shape.dots, point) }

fn lies_between(dots: [Dot], point: Point) -> Bool {
  (has_dot(dots, point.x - 1, point.y) and has_dot(dots, point.x + 1, point.y))
    or (has_dot(dots, point.x, point.y - 1) and has_dot(dots, point.x, point.y + 1))
}

fn has_dot(dots: [Dot], x: Int, y: Int) -> Bool { dots.any(dot => dot.x == x and dot.y == y) }

// A figure whose gaps are all open.
pub fn Figure.new(dots: [Dot]) -> Figure {
  claim result.shape.dots == dots
  claim every gap in result.shape.gaps { result.at(gap) == :open }

  points = List.filled_by(span * span, index => Point { x: index % span, y: index / span })
  Figure {
    shape: Frozen.of(Shape { dots, gaps: points.filter(point => lies_between(dots, point)) }),
    marks: points.map(point => if lies_between(dots, point) { some(Mark.open) } else { none }),
  }
}

// It's none for a point that isn't a gap.
pub fn Figure.at(self, point: Point) -> Mark? { @marks[point.index()] }

// Does nothing to a point that isn't a gap.
pub fn Figure.set(edit self, gap: Point, mark: Mark) {
  claim @shape == old @shape
  claim every point: Point {
    @at(point)
      == if point == gap and old @at(gap) is not none { some(mark) } else { old @at(point) }
  }

  if @at(gap) is not none { @marks[gap.index()] = mark }
}

// A copy of the figure, in which one gap is different.
pub fn Figure.having(self, gap: Point, mark: Mark) -> Figure {
  claim result.shape == @shape
  claim every point: Point {
    result.at(point) == if point == gap and @at(gap) is not none { some(mark) } else { @at(point) }
  }

  var changed = copy self
  changed.set(gap, mark)
  changed
}

pub fn Figure.open_gaps(self) -> List<Point> { @shape.gaps.filter(gap => @at(gap) == :open) }

pub fn Figure.is_settled(self) -> Bool {
  claim result == every point: Point { @at(point) != :open }

  @shape.gaps.all(gap => @at(gap) != :open)
}

// Every piece of line in the figure, once each.
pub fn Figure.steps(self) -> List<Step> {
  claim every step: Step {
    @shape.dots.has(step.dot()) == (result.has(step) or result.has(step.reversed()))
  }

  @shape.dots.flat_map(dot => grid.steps_round(dot))
}

// Where the line goes next. It's none at a gap that's still open. On the rim, where a dot has no
// neighbor, the line always turns.
pub fn Figure.after(self, step: Step) -> Step? {
  claim (result is none) == (@at(step.to) == :open)

  // The line never leaves the dots.
  claim if result is some(next) and @shape.dots.has(step.dot()) { @shape.dots.has(next.dot()) }

  match @at(step.to) {
    some(:open) => none
    some(:crossing) => step.straight_on()
    some(:turns) | none => step.turned()
  }
}

// A line is the same line when it's followed backward, so lines never fork or merge.
pub proof fn Figure.runs_both_ways(self, step: Step) {
  claim if @after(step) is some(next) { @after(next.reversed()) == step.reversed() }
}

// Whether this figure can be reached from `earlier` just by settling open gaps.
pub spec fn Figure.extends(self, earlier: Figure) -> Bool {
  @shape == earlier.shape and every point: Point {
    @at(point) == earlier.at(point) or (earlier.at(point) == :open and @at(point) is not none)
  }
}
