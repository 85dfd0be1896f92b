// The separate strands of an unfinished figure, and a color for each.
import ./figure { Figure }
import ./grid { Step, span }
import ./lines { Line }

// Each strand once, from end to end.
pub fn strands_of(figure: Figure) -> List<Line> {
  var strands = List<Line>(), is_taken = List.filled(span * span, false)
  for step in figure.steps() {
    if is_taken[step.index()] { continue }
    strand = strand_through(figure, step)
    for part_of_strand in strand.steps { is_taken[part_of_strand.index()] = true }
    strands.push(strand)
  }

  strands
}

fn strand_through(figure: Figure, step: Step) -> Line {
  backward = lines.follow(figure, step.reversed())
  lines.follow(figure, backward.steps[backward.steps.size - 1].reversed())
}

// The strands that have closed, and left the rest of the figure out.
pub fn separate_loops(figure: Figure) -> List<List<Step>> {
  strands_of(figure).filter_map(strand => lines.separate_loop(figure, strand.steps[0]))
}

// A strand is loose until it has been led through a gap.
fn is_loose(figure: Figure, strand: Line) -> Bool {
  strand.steps.all(step => figure.at(step.to) is none | some(:open))
}

// A number for each strand's color. No two strands have the same one, and a loose strand has none.
pub type Coloring { by_step: List<Int?> = List.filled(span * span, none) }

pub fn Coloring.new() -> Coloring { Coloring {} }

pub fn Coloring.of(self, step: Step) -> Int? { @by_step[step.index()] }

// Colors a figure that has just changed. So that the eye can follow a strand from move to move, it
// keeps the color that most of it had, and when one is cut in two, the longer part does.
pub fn Coloring.carried_to(self, figure: Figure) -> Coloring {
  strands = strands_of(figure).filter(strand => not is_loose(figure, strand))
  var next = Coloring {}, taken = Set<Int>(), newcomers = List<Line>()
  for strand in strands.sorted_by(strand => -strand.steps.size) {
    had = strand.steps.filter_map(step => @of(step)).filter(color => not taken.has(color))
    match had.max_by(color => had.count(other => other == color)) {
      some(color) => next.paint(strand, color, edit taken)
      none => newcomers.push(strand)
    }
  }

  var spare = 0
  for strand in newcomers {
    while taken.has(spare) { spare += 1 }
    next.paint(strand, spare, edit taken)
  }

  next
}

fn Coloring.paint(edit self, strand: Line, color: Int, edit taken: Set<Int>) {
  taken.add(color)
  for step in strand.steps { @by_step[step.index()] = color }
}
