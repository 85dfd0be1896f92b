// Solving by reasoning alone. Each deduction tries one choice for a gap, and shows that it leads to
// a fault, so the gap has to hold the other.
import ./figure { Choice, Figure }
import ./grid { Point }
import ./puzzle { DotClue, Fault, Puzzle, count_beside }

pub data Move { gap: Point, choice: Choice }

// How far ahead a deduction may look. `guesses` is how many open gaps it looks past on the way back
// to a marked crossing, and `rounds` is how many times it fills in what the dots' clues then force.
pub data Depth { guesses: Size = 0, rounds: Size = 0 }

// No puzzle needs more than this.
pub const deepest = Depth { guesses: 4, rounds: 2 }

// Making the move `tried` would force the moves in `forced`, and give the figure `supposed`, which
// has `fault`.
pub data Deduction { tried: Move, forced: List<Move>, supposed: Figure, fault: Fault }

// Whether all of that is true, starting from this figure.
pub spec fn Deduction.has_true_reason(self, puzzle: Puzzle, figure: Figure) -> Bool {
  adds_just(figure, [@tried] + @forced, @supposed)
    and dots_force(puzzle, figure.having(@tried.gap, @tried.choice), @supposed)
    and puzzle.has_fault(@supposed, @fault)
}

// Whether `later` is `figure` with these moves made in its open gaps, and no others.
spec fn adds_just(figure: Figure, moves: [Move], later: Figure) -> Bool {
  later.extends(figure) and every move: Move {
    moves.has(move) == (figure.at(move.gap) == :open and later.at(move.gap) == move.choice)
  }
}

// Whether every way of finishing `figure` that meets the dots' clues goes by way of `later`.
spec fn dots_force(puzzle: Puzzle, figure: Figure, later: Figure) -> Bool {
  every finished: Figure {
    if finished.extends(figure)
        and finished.is_settled()
        and puzzle.has_dot_clues_met_by(finished) {
      finished.extends(later)
    }
  }
}

pub fn Deduction.conclusion(self) -> Move {
  Move { gap: @tried.gap, choice: if @tried.choice == :crossing { :turns } else { :crossing } }
}

// Whether every answer that can be reached from `figure` can also be reached from `later`.
pub spec fn loses_no_answer(puzzle: Puzzle, figure: Figure, later: Figure) -> Bool {
  every answer: Figure {
    if puzzle.is_answered_by(answer) and answer.extends(figure) { answer.extends(later) }
  }
}

pub fn rule_out(puzzle: Puzzle, figure: Figure, tried: Move, depth: Depth) -> Deduction? {
  claim if result is some(deduction) { deduction.tried == tried and figure.at(tried.gap) == :open }
  claim if result is some(deduction) { deduction.has_true_reason(puzzle, figure) }

  // A move that's ruled out is in no answer, so following a deduction never spoils a puzzle.
  claim every answer: Figure {
    if result is not none and puzzle.is_answered_by(answer) and answer.extends(figure) {
      answer.at(tried.gap) != tried.choice
    }
  }

  if figure.at(tried.gap) != :open { return none }
  var supposed = figure.having(tried.gap, tried.choice), moves: List<Move> = [tried]
  for _ in 0..depth.rounds { moves.append(fill_in_forced(puzzle, edit supposed)) }

  fault = try puzzle.find_fault(
    supposed,
    moves.flat_map(move => grid.steps_from(move.gap)),
    depth.guesses,
  )
  Deduction { tried, forced: moves[1..], supposed, fault }
}

// Settles the open gaps of each dot whose clue now leaves no choice, and returns those moves.
fn fill_in_forced(puzzle: Puzzle, edit figure: Figure) -> List<Move> {
  claim dots_force(puzzle, old figure, figure)
  claim adds_just(old figure, result, figure)

  before = copy figure
  var moves = List<Move>()
  for clue in puzzle.dot_clues {
    choice = forced_choice(clue, before) else continue
    for gap in grid.sides(clue.dot) {
      if before.at(gap) == :open and figure.at(gap) == :open {
        figure.set(gap, choice)
        moves.push(Move { gap, choice })
      }
    }
  }

  moves
}

fn forced_choice(clue: DotClue, figure: Figure) -> Choice? {
  claim every answer: Figure {
    if result is some(choice)
        and answer.extends(figure)
        and answer.is_settled()
        and count_beside(answer, clue.dot, :crossing) == clue.crossings {
      every gap in grid.sides(clue.dot) {
        if figure.at(gap) == :open { answer.at(gap) == choice }
      }
    }
  }

  crossings = count_beside(figure, clue.dot, :crossing)
  if crossings == clue.crossings { return :turns }
  if crossings + count_beside(figure, clue.dot, :open) == clue.crossings { return :crossing }
  none
}

// A deduction that settles this gap, if there's one within `depth`.
pub fn deduce(puzzle: Puzzle, figure: Figure, gap: Point, depth: Depth) -> Deduction? {
  claim if result is some(deduction) { deduction.tried.gap == gap and figure.at(gap) == :open }
  claim if result is some(deduction) { deduction.has_true_reason(puzzle, figure) }
  claim every answer: Figure {
    if result is some(deduction) and puzzle.is_answered_by(answer) and answer.extends(figure) {
      answer.at(gap) == deduction.conclusion().choice
    }
  }

  if rule_out(puzzle, figure, Move { gap, choice: :turns }, depth) is some(found) { return found }
  rule_out(puzzle, figure, Move { gap, choice: :crossing }, depth)
}

// Settles every gap that can be deduced. It looks ahead only when it's stuck, since that's slower.
pub fn settle(puzzle: Puzzle, edit figure: Figure, depth: Depth) {
  claim figure.extends(old figure) and loses_no_answer(puzzle, old figure, figure)

  loop {
    if sweep(puzzle, edit figure, Depth {}) { continue }
    if not sweep(puzzle, edit figure, depth) { return }
  }
}

// Tries each open gap once, and returns whether it settled any.
fn sweep(puzzle: Puzzle, edit figure: Figure, depth: Depth) -> Bool {
  claim figure.extends(old figure) and loses_no_answer(puzzle, old figure, figure)

  var has_settled_any = false
  for gap in figure.open_gaps() {
    deduction = deduce(puzzle, figure, gap, depth) else continue
    figure.set(gap, deduction.conclusion().choice)
    has_settled_any = true
  }

  has_settled_any
}
