// Everything that changes while one kolam is being played.
import extra/undo
import ./attempt { Attempt }
import ./figure { Mark }
import ./grid { Point }
import ./hints { Hint }
import ./returns { ReturnClue }
import ./strands { Coloring }

pub type Command = mark(Point, Mark) | count_along(ReturnClue) | hint | undo | redo | start_over

pub type Session {
  pub readonly attempt: Attempt,
  pub readonly coloring: Coloring,
  pub readonly counted: ReturnClue? = none,  // The marked crossing whose gaps are numbered.
  pub readonly hint: Hint? = none,
  history: undo.History<Attempt>,
}

pub fn Session.new(attempt: Attempt) -> Session {
  Session {
    attempt,
    coloring: Coloring().carried_to(attempt.figure),
    history: undo.History<Attempt>.new(),
  }
}

pub fn Session.can_undo(self) -> Bool { @history.can_undo() }
pub fn Session.can_redo(self) -> Bool { @history.can_redo() }

pub fn Session.run(edit self, command: Command) {
  // A hint is about the board as it stood, so any command puts it away.
  shown = @hint.take()
  match command {
    :mark(gap, mark) => @set(gap, mark)
    :count_along(clue) => @counted = if @counted == clue { none } else { some(clue) }
    :hint => if shown is some(hint) { @follow(hint) } else { @show_hint() }
    :undo => @history.undo(edit @attempt)
    :redo => @history.redo(edit @attempt)
    :start_over => @history.change(edit @attempt, it => it = Attempt(it.kolam))
  }

  @coloring = @coloring.carried_to(@attempt.figure)
}

// A finished kolam stays as it is, so that a stray tap can't spoil it.
fn Session.set(edit self, gap: Point, mark: Mark) {
  if not @attempt.is_solved() { @history.change(edit @attempt, it => it.set(gap, mark)) }
}

fn Session.show_hint(edit self) {
  @hint = hints.find_hint(@attempt)
  @counted = none
}

fn Session.follow(edit self, hint: Hint) {
  match hint {
    :mistake(gap) => @set(gap, :open)
    :deduction(found) => @set(found.tried.gap, found.conclusion().choice)
  }
}
