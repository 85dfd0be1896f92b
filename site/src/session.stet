// Everything that changes while one kolam is being played.
import extra/undo
import ./attempt { Attempt, Ending }
import ./figure { Mark }
import ./grid { Point }
import ./hints { Hint }
import ./returns { ReturnClue }
import ./rotation { Rotation }
import ./strands { Coloring }

pub type Command =
  | mark(Point, Mark)
  | count_along(ReturnClue)
  | hint
  | undo
  | redo
  | clear
  | start_trial
  | end_trial(Ending)
  | rotate

pub type Session {
  pub readonly attempt: Attempt,
  pub readonly coloring: Coloring,
  pub readonly counted: ReturnClue? = none,  // The marked crossing whose gaps are numbered.
  pub readonly hint: Hint? = none,
  pub readonly refused: Point? = none,  // The ink mark that the last command tried to change.
  pub readonly rotation: Rotation,
  history: undo.History<Attempt>,
}
  // The colors, and the hint on show, are about the board as it now stands.
  claim @coloring.is_true_of(@attempt.figure)
  claim @coloring.is_clear_on(@attempt.figure)
  claim if @hint is some(shown) { shown.is_true_of(@attempt) and @attempt.trial is none }

pub fn Session.new(attempt: Attempt) -> Session {
  claim result.attempt == attempt and result.hint is none and result.rotation == Rotation {}

  start(attempt, Coloring(), Rotation {})
}

// Takes the board as another tab has left it. The history goes, so that Undo can't erase the
// other's work, but the colors are carried over as for a move, and the board lies as it did.
pub fn Session.follow(edit self, attempt: Attempt) {
  claim @attempt == attempt and @hint is none and @rotation == old @rotation

  self = start(attempt, @coloring, @rotation)
}

// A session with nothing on show, and nothing to undo.
fn start(attempt: Attempt, earlier: Coloring, rotation: Rotation) -> Session {
  Session {
    attempt,
    coloring: earlier.carried_to(attempt.figure),
    rotation,
    history: undo.History<Attempt>.new(),
  }
}

// Whether a command's button is off. That's so when it would be ignored, and also when it has no
// work to do. The two differ for a key: Ctrl+Z with nothing to undo still puts a hint away.
pub fn Session.is_off(self, command: Command) -> Bool {
  @ignores(command) or match command {
    :hint => @attempt.is_solved()
    :undo => not @history.can_undo()
    :redo => not @history.can_redo()
    :clear => @attempt.is_blank()
    :mark(_, _) | :count_along(_) | :start_trial | :end_trial(_) | :rotate => false
  }
}

// Whether a command would change nothing at all, for there being a trial, or none, or for the kolam
// being finished.
fn Session.ignores(self, command: Command) -> Bool {
  match command {
    :hint | :clear => @attempt.trial is not none
    :start_trial => not @attempt.can_start_trial()
    :end_trial(ending) => not @attempt.can_end_trial(ending)
    :rotate => @attempt.is_solved()
    :mark(_, _) | :count_along(_) | :undo | :redo => false
  }
}

// Whether `later` has this mark in this gap, and is the same as `earlier` everywhere else.
spec fn differs_only_by(earlier: Attempt, later: Attempt, gap: Point, mark: Mark) -> Bool {
  later.kolam == earlier.kolam and every point: Point {
    later.figure.at(point) == if point == gap { some(mark) } else { earlier.figure.at(point) }
  }
}

pub fn Session.run(edit self, command: Command) {
  spec before = old @attempt
  spec puzzle = before.kolam.puzzle

  // The first press of Hint shows one, and changes no mark.
  claim if command == :hint and old @hint is none and before.trial is none {
    @attempt == before and @hint == hints.find_hint(before)
  }

  // The second press makes the answer's choice in the ringed gap, or opens the wrong mark there.
  claim if command == :hint and old @hint is some(shown) {
    gap = shown.gap()
    before.kolam.answer.at(gap) is some(right)
      and differs_only_by(before, @attempt, gap, if shown is :mistake(_) { :open } else { right })
  }

  // A move is made unless its gap is fixed or holds a trial's ink, or the kolam is finished.
  claim if command is :mark(gap, mark) {
    if puzzle.start.at(gap) == :open
        and not before.is_locked(gap)
        and not puzzle.is_answered_by(before.figure) {
      differs_only_by(before, @attempt, gap, mark)
    } else {
      @attempt == before
    }
  }

  claim if command is :count_along(_) { @attempt == before }
  claim if command == :clear and before.trial is none {
    @attempt.kolam == before.kolam and @attempt.figure == puzzle.start
  }

  // A trial's ink is the board as it stood. If a hint was ruling out a choice, that's the guess.
  claim if command == :start_trial
      and before.trial is none
      and not puzzle.is_answered_by(before.figure) {
    @attempt.trial is some(trial) and trial.ink == before.figure and match old @hint {
      some(:deduction(found)) => trial.pencil == [found.tried.gap]
        and differs_only_by(before, @attempt, found.tried.gap, found.tried.choice)
      else => trial.pencil.is_empty() and @attempt.figure == before.figure
    }
  }

  // Short of Undo, Redo or an ending, only completing the answer ends it or changes its ink.
  claim if before.trial is some(trial) and command is not :undo | :redo | :end_trial(_) {
    if @attempt.trial is some(still) {
      still.ink == trial.ink
    } else {
      puzzle.is_answered_by(@attempt.figure)
    }
  }

  claim if before.trial is not none and command is :hint | :clear | :start_trial {
    @attempt == before
  }

  claim if command is :end_trial(ending) { @attempt.is_ending_of(before, ending) }

  // Rotate moves an unfinished board on by a quarter, and changes nothing else. No other command
  // moves it.
  claim if command == :rotate { identical(self, Session { ..old self, rotation: @rotation }) }
  claim @rotation.quarters
    == old @rotation.quarters + Int(command == :rotate and not puzzle.is_answered_by(before.figure))

  if @ignores(command) { return }

  match command {
    :mark(gap, mark) => @make_move(gap, mark)
    :count_along(clue) => {
      @put_away_replies()
      @counted = if @counted == clue { none } else { some(clue) }
    }
    :hint => match copy @hint {
      some(shown) => {
        // The move isn't refused, since a true hint is about a gap that's the player's to mend.
        prove puzzle.start.at(shown.gap()) == :open and not puzzle.is_answered_by(before.figure)
        @make_move(shown.gap(), shown.mark())
      }
      none => {
        @put_away_replies()
        (@hint, @counted) = (hints.find_hint(@attempt), none)
      }
    }
    :undo => @change_board((board, history) => history.undo(edit board))
    :redo => @change_board((board, history) => history.redo(edit board))
    :clear => @take_step(it => it = Attempt(it.kolam))
    :start_trial => {
      shown = @hint.take()
      @take_step(it => {
        it.start_trial()
        if shown is some(:deduction(found)) {
          it.set(found.tried.gap, found.tried.choice)

          // The choice that a hint rules out isn't the answer's, so it doesn't end the trial.
          prove it.figure.at(found.tried.gap) != before.kolam.answer.at(found.tried.gap)
          prove not puzzle.is_answered_by(it.figure)
        }
      })
    }
    :end_trial(ending) => @take_step(it => it.end_trial(ending))
    :rotate => @rotation = @rotation.next()
  }
}

// A finished kolam stays as it is, so that a stray tap can't spoil it.
fn Session.make_move(edit self, gap: Point, mark: Mark) {
  is_refused = @attempt.is_locked(gap)
  @take_step(it => if not it.is_solved() { it.set(gap, mark) })
  if is_refused { @refused = gap }
}

// Makes a change that Undo can take back.
fn Session.take_step(edit self, change: fn(edit Attempt)) {
  @change_board((board, history) => history.change(edit board, change))
}

fn Session.change_board(edit self, change: fn(edit Attempt, edit undo.History<Attempt>)) {
  @put_away_replies()
  change(edit @attempt, edit @history)
  @coloring = @coloring.carried_to(@attempt.figure)
}

// A hint or a refusal answers the last command, and goes with the next, unless that's Rotate.
fn Session.put_away_replies(edit self) { (@hint, @refused) = (none, none) }
