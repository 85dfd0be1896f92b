// The choices that would close a loop too soon.
import ./figure { Choice, Figure }
import ./grid
import ./lines
import ./logic { Move }

pub fn loop_traps(figure: Figure) -> List<Move> {
  claim every trap in result { is_fatal(figure, trap) }

  var traps = List<Move>()
  for gap in figure.open_gaps() {
    for choice in [Choice(:crossing), Choice(:turns)] {
      if closes_loop(figure, Move { gap, choice }) { traps.push(Move { gap, choice }) }
    }
  }

  traps
}

// Whether this move leaves no way to finish as one line.
pub spec fn is_fatal(figure: Figure, move: Move) -> Bool {
  every later: Figure {
    if later.extends(figure) and later.at(move.gap) == move.choice { not lines.is_one_line(later) }
  }
}

fn closes_loop(figure: Figure, move: Move) -> Bool {
  claim if result { is_fatal(figure, move) }

  after = figure.having(move.gap, move.choice)
  for step in grid.steps_from(move.gap) {
    if lines.separate_loop(after, step) is not none { return true }
  }

  false
}
