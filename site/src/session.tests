import ./book
import ./figure { Figure }

type Press = mark(u8, Mark) | count_along(u8) | hint | hint_twice | undo | redo | start_over

fn commands_for(press: Press, attempt: Attempt) -> List<Command> {
  (gaps, clues) = (attempt.figure.shape.gaps, attempt.kolam.puzzle.return_clues)
  match press {
    :mark(gap, mark) => [:mark(gaps[gap % gaps.size], mark)]
    :count_along(clue) => [:count_along(clues[clue % clues.size])]
    :hint => [:hint]
    :hint_twice => [:hint, :hint]
    :undo => [:undo]
    :redo => [:redo]
    :start_over => [:start_over]
  }
}

// The claims say what the other commands do to the board.
test "Undo and Redo step through a plain list of the boards so far" (presses: List<Press>) {
  pinwheel = Frozen.of(book.patterns[3].kolam)
  var session = Session(Attempt(pinwheel))
  var boards: List<Figure> = [pinwheel.puzzle.start], at = 0
  for command in presses.flat_map(press => commands_for(press, Attempt(pinwheel))) {
    session.run(command)
    match command {
      :undo => at = max(at - 1, 0)
      :redo => at = min(at + 1, boards.size - 1)
      else => if session.attempt.figure != boards[at] {
        boards.truncate(at + 1)
        boards.push(session.attempt.figure)
        at += 1
      }
    }

    expect session.attempt.figure == boards[at] and session.attempt.kolam == pinwheel
    expect (session.can_undo(), session.can_redo()) == (at > 0, at < boards.size - 1)
  }
}
