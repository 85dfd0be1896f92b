// A puzzle's clues, what makes a figure its answer, and the faults that rule a figure out.
import ./figure { Figure, Mark }
import ./grid { Dot, Point, Step }
import ./lines
import ./returns { ReturnClue }

// How many of the gaps beside a dot are crossings.
pub data DotClue { dot: Dot, crossings: Size }

// In `start`, the marked crossings are already in place.
pub data Puzzle { start: Figure, dot_clues: List<DotClue>, return_clues: List<ReturnClue> }

// All the rules of the puzzle.
pub spec fn Puzzle.is_answered_by(self, figure: Figure) -> Bool {
  figure.extends(@start)
    and figure.is_settled()
    and lines.is_one_line(figure)
    and @has_dot_clues_met_by(figure)
    and every clue in @return_clues { clue.is_kept_by(figure) }
}

pub spec fn Puzzle.has_dot_clues_met_by(self, figure: Figure) -> Bool {
  every clue in @dot_clues { count_beside(figure, clue.dot, :crossing) == clue.crossings }
}

// Whether the board can show every clue: each has a dot or a fixed crossing to itself, and no other
// gap is fixed.
pub fn Puzzle.has_clues_in_place(self) -> Bool {
  @dot_clues.all(clue => @start.shape.dots.has(clue.dot) and @clue_on(clue.dot) == clue)
    and @return_clues.all(
      clue => @start.at(clue.gap()) == :crossing and @clue_in(clue.gap()) == clue
    )
    and @start.shape.gaps.all(gap => @start.at(gap) == :open or @clue_in(gap) is not none)
}

pub fn Puzzle.clue_on(self, dot: Dot) -> DotClue? {
  @dot_clues.first_where(clue => clue.dot == dot)
}

pub fn Puzzle.clue_in(self, gap: Point) -> ReturnClue? {
  @return_clues.first_where(clue => clue.gap() == gap)
}

pub fn count_beside(figure: Figure, dot: Dot, mark: Mark) -> Int {
  [top, right, bottom, left] = grid.sides(dot)
  Int(figure.at(top) == mark)
    + Int(figure.at(right) == mark)
    + Int(figure.at(bottom) == mark)
    + Int(figure.at(left) == mark)
}

// A reason why a figure can't become the answer, whatever is put in its open gaps.
pub type Fault =
  | separate_loop(steps: List<Step>)
  | too_many_crossings(DotClue)
  | too_few_crossings(DotClue)
  | wrong_return(ReturnClue)

// Whether the figure really has this fault. A return count is lost if no way of settling the open
// gaps can keep it.
pub spec fn Puzzle.has_fault(self, figure: Figure, fault: Fault) -> Bool {
  match fault {
    :separate_loop(steps) =>
      lines.is_separate_loop(figure, steps) and figure.shape.dots.has(steps[0].dot())
    :too_many_crossings(clue) => @dot_clues.has(clue) and clue.has_too_many(figure)
    :too_few_crossings(clue) => @dot_clues.has(clue) and clue.has_too_few(figure)
    :wrong_return(clue) => @return_clues.has(clue) and every later: Figure {
      if later.extends(figure) { not clue.is_kept_by(later) }
    }
  }
}

spec fn DotClue.has_too_many(self, figure: Figure) -> Bool {
  count_beside(figure, @dot, :crossing) > @crossings
}

spec fn DotClue.has_too_few(self, figure: Figure) -> Bool {
  count_beside(figure, @dot, :crossing) + count_beside(figure, @dot, :open) < @crossings
}

// Whether no clue is broken by the gaps that have been settled so far.
pub spec fn Puzzle.has_no_broken_clue(self, figure: Figure) -> Bool {
  every clue in @dot_clues {
    not clue.has_too_many(figure) and not clue.has_too_few(figure)
  } and every clue in @return_clues { clue.is_within_reach_in(figure) }
}

pub fn DotClue.fault(self, figure: Figure) -> Fault? {
  claim every later: Figure {
    if result is not none and later.extends(figure) {
      count_beside(later, @dot, :crossing) != @crossings
    }
  }

  claim if result is none and figure.is_settled() {
    count_beside(figure, @dot, :crossing) == @crossings
  }

  crossings = count_beside(figure, @dot, :crossing)
  if crossings > @crossings { return :too_many_crossings(self) }
  if crossings + count_beside(figure, @dot, :open) < @crossings { return :too_few_crossings(self) }
  none
}

// Looks for a separate loop through any of `steps`, and then for a clue that can't be met.
// `guesses` is how many open gaps to look past for each return count.
pub fn Puzzle.find_fault(self, figure: Figure, steps: [Step], guesses: Size) -> Fault? {
  claim every answer: Figure {
    if result is not none and answer.extends(figure) { not @is_answered_by(answer) }
  }

  claim if result is some(fault) { @has_fault(figure, fault) }
  claim if result is none and guesses == 0 { @has_no_broken_clue(figure) }
  claim every ring: List<Step> {
    if result is none and lines.is_separate_loop(figure, ring) {
      every step in steps { not lines.passes(ring, step) }
    }
  }

  claim if result is none and figure.extends(@start) and figure.is_settled() and steps.size > 0 {
    @is_answered_by(figure)
  }

  for step in steps {
    if lines.separate_loop(figure, step) is some(ring) { return :separate_loop(ring) }
  }

  for clue in @dot_clues {
    if clue.fault(figure) is some(fault) { return fault }
  }

  for clue in @return_clues {
    if not clue.is_possible(figure, guesses) { return :wrong_return(clue) }
  }

  none
}

pub fn Puzzle.is_solved(self, figure: Figure) -> Bool {
  proved require figure.extends(@start)
  claim result == (figure.shape.dots.size > 0 and @is_answered_by(figure))

  dot = figure.shape.dots.first() else return false
  figure.is_settled() and @find_fault(figure, [grid.steps_round(dot)[0]], 0) is none
}
