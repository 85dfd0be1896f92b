// Return counts: how many gaps the line passes between leaving a marked crossing and coming back.
import ./figure { Figure, Mark }
import ./grid { Point, Step }
import ./lines

part proofs/returns

// `leaving` starts at the marked crossing, and gives the direction.
pub data ReturnClue { leaving: Step, count: Size }

pub fn ReturnClue.gap(self) -> Point { @leaving.from }

// The rule itself. Each gap counts every time that the line passes it, whether it crosses or turns
// there. The marked crossing doesn't count, and nor do bends on the rim.
spec fn returns_after(figure: Figure, home: Point, step: Step, count: Int) -> Bool {
  decreases max(count, 0)

  arriving = up_to_gap(figure, step)
  if arriving.to == home { return count == 0 }
  count > 0
    and figure.after(arriving) is some(next)
    and returns_after(figure, home, next, count - 1)
}

pub spec fn ReturnClue.is_kept_by(self, figure: Figure) -> Bool {
  returns_after(figure, @gap(), @leaving, @count)
}

// The same, except that a line that reaches an open gap is let off, if it has that gap to spare.
spec fn is_within_reach(figure: Figure, home: Point, step: Step, count: Int) -> Bool {
  decreases max(count, 0)

  arriving = up_to_gap(figure, step)
  if arriving.to == home { return count == 0 }
  if count <= 0 { return false }
  next = figure.after(arriving) else return true
  is_within_reach(figure, home, next, count - 1)
}

// A marked crossing is shown in red when this is false.
pub spec fn ReturnClue.is_within_reach_in(self, figure: Figure) -> Bool {
  is_within_reach(figure, @gap(), @leaving, @count)
}

// The step by which the line reaches its next gap. It's come from a gap, so at most three of this
// dot's sides are on the rim.
fn up_to_gap(figure: Figure, step: Step) -> Step {
  past_rim(figure, past_rim(figure, past_rim(figure, step)))
}

fn past_rim(figure: Figure, step: Step) -> Step {
  if figure.at(step.to) is none { step.turned() } else { step }
}

// Whether the count might still come out right. It tries both ways through the first few open gaps
// on the line, as many as `guesses`, and gives the benefit of the doubt after that.
pub fn ReturnClue.is_possible(self, figure: Figure, guesses: Size) -> Bool {
  claim every later: Figure {
    if later.extends(figure) and @is_kept_by(later) { result }
  }

  claim if figure.is_settled() { result == @is_kept_by(figure) }
  claim if guesses == 0 { result == @is_within_reach_in(figure) }

  may_return(figure, @gap(), @leaving, @count, guesses)
}

fn may_return(figure: Figure, home: Point, step: Step, count: Size, guesses: Size) -> Bool {
  claim every later: Figure {
    if later.extends(figure) and returns_after(later, home, step, count) { result }
  }

  claim if figure.is_settled() { result == returns_after(figure, home, step, count) }
  claim if guesses == 0 { result == is_within_reach(figure, home, step, count) }

  arriving = up_to_gap(figure, step)

  // The rim is the same however the gaps are settled.
  prove every later: Figure {
    if later.extends(figure) { up_to_gap(later, step) == arriving }
  }

  if arriving.to == home { return count == 0 }
  if count == 0 { return false }
  if figure.after(arriving) is some(next) {
    return may_return(figure, home, next, count - 1, guesses)
  }

  guesses == 0
    or may_return(figure.having(arriving.to, :crossing), home, step, count, guesses - 1)
    or may_return(figure.having(arriving.to, :turns), home, step, count, guesses - 1)
}

// The line from a marked crossing, as far as it's been settled. `passed` has the steps that end at
// a gap that counts.
pub data Route { steps: List<Step>, passed: List<Step>, has_returned: Bool }

// Whether the steps run along the line until it first comes to `home`, or else to an open gap.
spec fn is_route(figure: Figure, home: Point, steps: [Step]) -> Bool {
  lines.is_line(figure, steps)
    and (steps[steps.size - 1].to == home or figure.at(steps[steps.size - 1].to) == :open)
    and every i in 0..steps.size - 1 { steps[i].to != home }
}

// The steps that end at a gap, apart from the last.
spec fn gaps_passed(figure: Figure, steps: [Step]) -> [Step] {
  require steps.size > 0

  steps[..steps.size - 1].filter(step => figure.at(step.to) is not none)
}

pub fn route(figure: Figure, leaving: Step) -> Route {
  claim is_route(figure, leaving.from, result.steps) and result.steps[0] == leaving
  claim result.passed == gaps_passed(figure, result.steps)
  claim result.has_returned == (result.steps[result.steps.size - 1].to == leaving.from)

  // The numbers that are shown agree with the rule, and with the verdict that turns a mark red.
  claim every count: Size {
    if figure.at(leaving.from) is not none {
      clue = ReturnClue { leaving, count }
      is_exact = result.has_returned and count == result.passed.size
      has_room = not result.has_returned and count > result.passed.size
      clue.is_kept_by(figure) == is_exact
        and clue.is_within_reach_in(figure) == (is_exact or has_room)
    }
  }

  line = lines.follow(figure, leaving).steps
  return_at = line.find_where(step => step.to == leaving.from)
  last = return_at else line.size - 1
  prove every count: Size {
    if figure.at(leaving.from) is not none {
      counts_agree(figure, leaving.from, line[..last + 1], count)
    }
  } by {
    counts_agree_along(figure, leaving.from, line[..last + 1], count)
  }

  Route {
    steps: line[..last + 1],
    passed: line[..last].filter(step => figure.at(step.to) is not none),
    has_returned: return_at is not none,
  }
}
