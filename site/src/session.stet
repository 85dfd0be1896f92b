// Everything that changes while one kolam is being played.
import extra/undo
import ./attempt { Attempt, Ending }
import ./figure { Mark }
import ./grid { Point }
import ./hints { Hint }
import ./returns { ReturnClue }
import ./rotation { Rotation }
import ./strands { Coloring }

pub type Command =
  | mark(Point, Mark)
  | count_along(ReturnClue)
  | hint
  | undo
  | redo
  | clear
  | start_trial
  | end_trial(Ending)
  | rotate

pub type Session {
  pub readonly attempt: Attempt,
  pub readonly coloring: Coloring,
  pub readonly counted: ReturnClue? = none,  // The marked crossing whose gaps are numbered.
  pub readonly hint: Hint? = none,
  pub readonly refused: Point? = none,  // The ink mark that the last command tried to change.
  pub readonly rotation: Rotation,
  history: undo.History<Attempt>,
}
  // The colors, and the hint on show, are about the board as it now stands.
  claim @coloring.is_true_of(@attempt.figure)
  claim @coloring.is_clear_on(@attempt.figure)
  claim if @hint is some(shown) { shown.is_true_of(@attempt) and @attempt.trial is none }

pub fn Session.new(attempt: Attempt) -> Session {
  claim result.attempt == attempt and result.hint is none and result.rotation == Rotation {}

  Session {
    attempt,
    coloring: Coloring().carried_to(attempt.figure),
    rotation: Rotation {},
    history: undo.History<Attempt>.new(),
  }
}

// Takes the board as another tab has left it. The history goes, so that Undo can't erase the
// other's work, but the colors are carried over as for a move, and the board lies as it did.
pub fn Session.follow(edit self, attempt: Attempt) {
  claim @attempt == attempt and @hint is none and @rotation == old @rotation

  self = Session {
    attempt,
    coloring: @coloring.carried_to(attempt.figure),
    rotation: @rotation,
    history: undo.History<Attempt>.new(),
  }
}

pub fn Session.can_undo(self) -> Bool { @history.can_undo() }
pub fn Session.can_redo(self) -> Bool { @history.can_redo() }

// Whether a command is off, for there being a trial, or none, or for the kolam being finished.
pub fn Session.is_off(self, command: Command) -> Bool {
  match command {
    :hint | :clear => @attempt.trial is not none
    :start_trial => not @attempt.can_start_trial()
    :end_trial(ending) => not @attempt.can_end_trial(ending)
    :rotate => @attempt.is_solved()
    :mark(_, _) | :count_along(_) | :undo | :redo => false
  }
}

// Whether `later` has this mark in this gap, and is the same as `earlier` everywhere else.
spec fn differs_only_by(earlier: Attempt, later: Attempt, gap: Point, mark: Mark) -> Bool {
  later.kolam == earlier.kolam and every point: Point {
    later.figure.at(point) == if point == gap { some(mark) } else { earlier.figure.at(point) }
  }
}

pub fn Session.run(edit self, command: Command) {
  spec before = old @attempt
  spec puzzle = before.kolam.puzzle

  // The first press of Hint shows one, and changes no mark.
  claim if command == :hint and old @hint is none and before.trial is none {
    @attempt == before and @hint == hints.find_hint(before)
  }

  // The second press makes the answer's choice in the ringed gap, or opens the wrong mark there.
  claim if command == :hint and old @hint is some(shown) {
    gap = shown.gap()
    before.kolam.answer.at(gap) is some(right)
      and differs_only_by(before, @attempt, gap, if shown is :mistake(_) { :open } else { right })
  }

  // A move is made unless its gap is fixed or holds a trial's ink, or the kolam is finished.
  claim if command is :mark(gap, mark) {
    if puzzle.start.at(gap) == :open
        and not before.is_locked(gap)
        and not puzzle.is_answered_by(before.figure) {
      differs_only_by(before, @attempt, gap, mark)
    } else {
      @attempt == before
    }
  }

  claim if command is :count_along(_) { @attempt == before }
  claim if command == :clear and before.trial is none {
    @attempt.kolam == before.kolam and @attempt.figure == puzzle.start
  }

  // A trial's ink is the board as it stood. If a hint was ruling out a choice, that's the guess.
  claim if command == :start_trial
      and before.trial is none
      and not puzzle.is_answered_by(before.figure) {
    @attempt.trial is some(trial) and trial.ink == before.figure and match old @hint {
      some(:deduction(found)) => trial.pencil == [found.tried.gap]
        and differs_only_by(before, @attempt, found.tried.gap, found.tried.choice)
      else => trial.pencil.is_empty() and @attempt.figure == before.figure
    }
  }

  // Short of Undo, Redo or an ending, only completing the answer ends it or changes its ink.
  claim if before.trial is some(trial) and command is not :undo | :redo | :end_trial(_) {
    if @attempt.trial is some(still) {
      still.ink == trial.ink
    } else {
      puzzle.is_answered_by(@attempt.figure)
    }
  }

  claim if before.trial is not none and command is :hint | :clear | :start_trial {
    @attempt == before
  }

  claim if command is :end_trial(ending) { @attempt.is_ending_of(before, ending) }

  // Rotate moves an unfinished board on by a quarter, and changes nothing else. No other command
  // moves it.
  claim if command == :rotate { identical(self, Session { ..old self, rotation: @rotation }) }
  claim @rotation.quarters
    == old @rotation.quarters + Int(command == :rotate and not puzzle.is_answered_by(before.figure))

  if @is_off(command) { return }

  if command == :rotate {
    @rotation = @rotation.next()
    return
  }

  // A hint is about the board as it stood, so any other command puts it away.
  shown = @hint.take()
  @refused = if command is :mark(gap, _) and @attempt.is_locked(gap) { some(gap) } else { none }
  match command {
    :mark(gap, mark) => make_move(edit @attempt, edit @history, gap, mark)
    :count_along(clue) => @counted = if @counted == clue { none } else { some(clue) }
    :hint => match shown {
      some(hint) => {
        // The move isn't refused, since a true hint is about a gap that's the player's to mend.
        prove puzzle.start.at(hint.gap()) == :open and not puzzle.is_answered_by(before.figure)
        make_move(edit @attempt, edit @history, hint.gap(), hint.mark())
      }
      none => (@hint, @counted) = (hints.find_hint(@attempt), none)
    }
    :undo => @history.undo(edit @attempt)
    :redo => @history.redo(edit @attempt)
    :clear => @history.change(edit @attempt, it => it = Attempt(it.kolam))
    :start_trial => @history.change(edit @attempt, it => {
      it.start_trial()
      if shown is some(:deduction(found)) { it.set(found.tried.gap, found.tried.choice) }
    })
    :end_trial(ending) => @history.change(edit @attempt, it => it.end_trial(ending))
    :rotate => {}
  }

  @coloring = @coloring.carried_to(@attempt.figure)
}

// A finished kolam stays as it is, so that a stray tap can't spoil it.
fn make_move(edit attempt: Attempt, edit history: undo.History<Attempt>, gap: Point, mark: Mark) {
  if not attempt.is_solved() { history.change(edit attempt, it => it.set(gap, mark)) }
}
