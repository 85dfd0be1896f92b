// The choices that the first switch flags, which are those that would close a loop too soon.
import ./figure { Choice, Figure }
import ./grid { Point, Step }
import ./lines
import ./logic { Move }

pub fn flagged_moves(figure: Figure) -> List<Move> {
  // Every such choice is flagged, and no other.
  claim every move: Move { result.has(move) == closes_too_soon(figure, move) }
  claim every move in result { is_fatal(figure, move) }

  open_moves(figure).filter(move => closes_loop(figure, move))
}

fn open_moves(figure: Figure) -> List<Move> {
  claim every move: Move { result.has(move) == (figure.at(move.gap) == :open) }

  figure.open_gaps()
    .flat_map(gap => [Move { gap, choice: :crossing }, Move { gap, choice: :turns }])
}

// Whether this move settles an open gap, and makes a separate loop that wasn't closed before.
pub spec fn closes_too_soon(figure: Figure, move: Move) -> Bool {
  figure.at(move.gap) == :open and any ring: List<Step> {
    lines.is_separate_loop(figure.having(move.gap, move.choice), ring)
      and not lines.is_loop(figure, ring)
  }
}

// Whether this move leaves no way to finish as one line.
pub spec fn is_fatal(figure: Figure, move: Move) -> Bool {
  every later: Figure {
    if later.extends(figure) and later.at(move.gap) == move.choice { not lines.is_one_line(later) }
  }
}

fn closes_loop(figure: Figure, move: Move) -> Bool {
  proved require figure.at(move.gap) == :open
  claim result == closes_too_soon(figure, move)
  claim if result { is_fatal(figure, move) }

  after = figure.having(move.gap, move.choice)
  steps = grid.steps_from(move.gap)
  prove every ring: List<Step> {
    if lines.is_loop(after, ring) and not lines.is_loop(figure, ring) {
      any step in steps { lines.passes(ring, step) }
    }
  } by {
    new_loop_passes_gap(figure, after, move.gap, steps, ring)
  }

  for step in steps {
    if lines.separate_loop(after, step) is not none { return true }
  }

  false
}

// The line goes on as it did from every other point, so a new loop has to pass this one.
proof fn new_loop_passes_gap(
  before: Figure,
  after: Figure,
  gap: Point,
  from_gap: [Step],
  ring: [Step],
) {
  require every point: Point { point == gap or after.at(point) == before.at(point) }
  require every step: Step { from_gap.has(step) == (step.from == gap) }
  require lines.is_loop(after, ring) and not lines.is_loop(before, ring)
  claim any step in from_gap { lines.passes(ring, step) }

  prove every step: Step { step.to == gap or after.after(step) == before.after(step) }

  if ring.first_where(step => step.to == gap) is some(arriving) {
    prove from_gap.has(arriving.reversed()) and lines.passes(ring, arriving.reversed())
  }
}
