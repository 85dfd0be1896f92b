// Following the line through a figure, and the rule that it has to close as one stroke.
import ./figure { Figure }
import ./grid { Step }

part proofs/lines

// Whether each step leads to the next.
pub spec fn is_line(figure: Figure, steps: [Step]) -> Bool {
  steps.size > 0 and every i in 1..steps.size { figure.after(steps[i - 1]) == steps[i] }
}

// Whether each step leads to the next, and the last leads to the first.
pub spec fn is_loop(figure: Figure, steps: [Step]) -> Bool {
  is_line(figure, steps) and figure.after(steps[steps.size - 1]) == steps[0]
}

// Whether the steps take in this one, in either direction.
pub fn passes(steps: [Step], step: Step) -> Bool { steps.has(step) or steps.has(step.reversed()) }

// Whether the steps go all the way round each of the figure's dots.
pub fn rings_every_dot(figure: Figure, steps: [Step]) -> Bool {
  claim result == every step: Step {
    if figure.shape.dots.has(step.dot()) { passes(steps, step) }
  }

  figure.shape.dots.all(dot => grid.steps_round(dot).all(step => passes(steps, step)))
}

// The first rule of the puzzle: one closed line rings every dot.
pub spec fn is_one_line(figure: Figure) -> Bool {
  any steps: List<Step> { is_loop(figure, steps) and rings_every_dot(figure, steps) }
}

pub data Line { steps: List<Step>, is_closed: Bool }

// Follows the line until it meets an open gap, or comes back to its first step. One of those has
// to happen, since lines never merge.
pub fn follow(figure: Figure, first: Step) -> Line {
  claim is_line(figure, result.steps) and result.steps[0] == first
  claim if figure.shape.dots.has(first.dot()) {
    every step in result.steps { figure.shape.dots.has(step.dot()) }
  }

  claim if result.is_closed { is_loop(figure, result.steps) }
  claim if not result.is_closed { figure.at(result.steps[result.steps.size - 1].to) == :open }

  var steps: List<Step> = [first], last = first
  while figure.after(last) is some(next) {
    invariant is_line(figure, steps) and steps[0] == first and steps[steps.size - 1] == last
    invariant if figure.shape.dots.has(first.dot()) {
      every step in steps { figure.shape.dots.has(step.dot()) }
    }

    if next == first { return Line { steps, is_closed: true } }
    steps.push(next)
    last = next
  }

  Line { steps, is_closed: false }
}

// Whether some line takes in both of these steps.
pub spec fn are_connected(figure: Figure, one: Step, other: Step) -> Bool {
  any steps: List<Step> {
    is_line(figure, steps) and passes(steps, one) and passes(steps, other)
  }
}

// Whether the steps are a line that can't be followed any further, in either direction.
pub spec fn is_strand(figure: Figure, steps: [Step]) -> Bool {
  is_line(figure, steps) and every step: Step {
    if passes(steps, step) and figure.after(step) is some(next) { passes(steps, next) }
  }
}

// The strand that this step is on, from end to end.
pub fn strand_through(figure: Figure, step: Step) -> Line {
  claim is_strand(figure, result.steps) and passes(result.steps, step)
  claim if figure.shape.dots.has(step.dot()) { figure.shape.dots.has(result.steps[0].dot()) }

  backward = follow(figure, step.reversed())
  end = backward.steps[backward.steps.size - 1]
  strand = follow(figure, end.reversed())
  proof if backward.is_closed { is_confined_to_loop(figure, backward.steps, strand.steps) }
  proof ends_make_a_strand(figure, strand.steps)
  proof is_all_on_or_off(figure, strand.steps, backward.steps, backward.steps.size - 1)
  strand
}

// Whether the steps have closed too soon, and left some of the figure out.
pub spec fn is_separate_loop(figure: Figure, steps: [Step]) -> Bool {
  is_loop(figure, steps) and not rings_every_dot(figure, steps)
}

// The separate loop that this step is on, if there is one.
pub fn separate_loop(figure: Figure, step: Step) -> List<Step>? {
  claim if result is some(steps) { is_separate_loop(figure, steps) and steps[0] == step }
  claim every ring: List<Step> {
    if is_separate_loop(figure, ring) and passes(ring, step) { result is not none }
  }

  // No way of settling the other gaps can mend it.
  claim every later: Figure {
    if result is not none and later.extends(figure) { not is_one_line(later) }
  }

  claim if result is none and figure.is_settled() { is_one_line(figure) }

  if not figure.shape.dots.has(step.dot()) { panic("the step isn't in the figure") }
  line = follow(figure, step)
  prove every ring: List<Step> {
    if is_separate_loop(figure, ring) and passes(ring, step) {
      line.is_closed and not rings_every_dot(figure, line.steps)
    }
  } by {
    is_confined_to_loop(figure, ring, line.steps)
  }

  if not line.is_closed or rings_every_dot(figure, line.steps) { return none }

  prove every later: Figure {
    if later.extends(figure) { not is_one_line(later) }
  } by {
    separate_loop_is_fatal(figure, line.steps, later)
  }

  line.steps
}
