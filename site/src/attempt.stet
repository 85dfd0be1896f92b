// A kolam that's being played: its marks so far, and any trial.
import ./figure { Figure, Mark }
import ./grid { Point, Step }
import ./kolam { Kolam }
import ./puzzle { Fault }
import ./strands

// An idea that's being tried. `ink` is the board as it was when the trial began, and `pencil` has
// the gaps that have been marked since, with the oldest mark first.
pub type Trial { pub readonly ink: Figure, pub readonly pencil: List<Point> = [] }

pub type Ending = keep | rub_out | rule_out

// `figure` has the ink and the pencil marks alike, so nothing that judges it can tell them apart.
pub type Attempt {
  pub readonly kolam: Frozen<Kolam>,
  pub readonly figure: Figure,
  pub readonly trial: Trial? = none,
}
  // Nothing that the player does can move a dot or change a marked crossing.
  claim @figure.extends(@kolam.puzzle.start)
  claim every clue in @kolam.puzzle.return_clues { @figure.at(clue.gap()) == :crossing }
  // A trial only ever adds to its ink, and a finished kolam has none.
  claim if @trial is some(trial) {
    trial.ink.extends(@kolam.puzzle.start)
      and @figure.extends(trial.ink)
      and not @kolam.puzzle.is_answered_by(@figure)
  }
  // The pencil marks are just what it has added.
  claim if @trial is some(trial) {
    every point: Point {
      trial.pencil.has(point) == (@figure.at(point) != trial.ink.at(point))
    }
  }

pub fn Attempt.new(kolam: Frozen<Kolam>) -> Attempt {
  claim result.figure == kolam.puzzle.start and result.trial is none

  Attempt { kolam, figure: copy kolam.puzzle.start }
}

// The board without its pencil marks.
pub fn Attempt.ink(self) -> read Figure {
  if @trial is some(trial) { trial.ink } else { @figure }
}

// The gaps that have pencil marks, with the oldest first.
pub fn Attempt.pencil(self) -> [Point] {
  if @trial is some(trial) { trial.pencil } else { [] }
}

pub fn Attempt.guess(self) -> Point? { @pencil().first() }

// Whether a trial is on, and this gap was settled before it began.
pub fn Attempt.is_locked(self, gap: Point) -> Bool {
  @trial is some(trial) and trial.ink.at(gap) is some(:crossing | :turns)
}

pub fn Attempt.can_change(self, gap: Point) -> Bool {
  // Every gap is the player's to settle, apart from the marked crossings and a trial's ink.
  claim result
    == (@figure.shape.gaps.has(gap)
      and not @is_locked(gap)
      and every clue in @kolam.puzzle.return_clues { clue.gap() != gap })

  @kolam.puzzle.start.at(gap) == :open and not @is_locked(gap)
}

pub fn Attempt.set(edit self, gap: Point, mark: Mark) {
  claim @kolam == old @kolam
  claim every point: Point {
    @figure.at(point)
      == if point == gap and old @can_change(gap) { some(mark) } else { old @figure.at(point) }
  }

  // A trial goes on, with the same ink, until the answer is complete.
  claim (@trial is none) == (old @trial is none or @kolam.puzzle.is_answered_by(@figure))
  claim if @trial is not none { @ink() == old @ink() }

  // A new pencil mark is the youngest, and the others keep their order.
  claim if @trial is not none and old @can_change(gap) {
    @pencil()
      == if mark == :open {
        (old @pencil()).filter(other => other != gap)
      } else if (old @pencil()).has(gap) {
        old @pencil()
      } else {
        old @pencil() + [gap]
      }
  }

  claim if not old @can_change(gap) { self == old self }

  if not @can_change(gap) { return }
  was_open = @figure.at(gap) == :open
  @figure.set(gap, mark)
  if edit @trial is some(trial) {
    if mark == :open {
      trial.pencil.retain(other => other != gap)
    } else if was_open {
      trial.pencil.push(gap)
    }

    if @kolam.puzzle.is_solved(@figure) { @trial = none }
  }
}

pub fn Attempt.can_start_trial(self) -> Bool { @trial is none and not @is_solved() }

pub fn Attempt.start_trial(edit self) {
  if @can_start_trial() { @trial = Trial { ink: copy @figure } }
}

pub fn Attempt.can_end_trial(self, ending: Ending) -> Bool {
  if ending == :rule_out { @guess() is not none } else { @trial is not none }
}

// What each ending has to leave. With no trial, or no guess to rule out, that's what there was.
pub spec fn Attempt.is_ending_of(self, earlier: Attempt, ending: Ending) -> Bool {
  trial = earlier.trial else return self == earlier
  if ending == :rule_out and trial.pencil.is_empty() { return self == earlier }
  @kolam == earlier.kolam and @trial is none and match ending {
    :keep => @figure == earlier.figure
    :rub_out => @figure == trial.ink
    :rule_out => every point: Point {
      if point == trial.pencil[0] {
        @figure.at(point) is some(:crossing | :turns)
          and @figure.at(point) != earlier.figure.at(point)
      } else {
        @figure.at(point) == trial.ink.at(point)
      }
    }
  }
}

pub fn Attempt.end_trial(edit self, ending: Ending) {
  claim @is_ending_of(old self, ending)

  if not @can_end_trial(ending) { return }
  trial = @trial.take() else panic("there's no trial")
  match ending {
    :keep => {}
    :rub_out => @figure = trial.ink
    :rule_out => {
      guess = trial.pencil[0]
      other: Mark = if @figure.at(guess) == :crossing { :turns } else { :crossing }
      @figure = trial.ink.having(guess, other)
    }
  }
}

pub fn Attempt.is_blank(self) -> Bool { @figure == @kolam.puzzle.start }

pub fn Attempt.is_solved(self) -> Bool {
  claim result == @kolam.puzzle.is_answered_by(@figure)

  @kolam.puzzle.is_solved(@figure)
}

// A fault that can be seen on the board as it stands.
pub fn Attempt.fault(self) -> Fault? {
  // There's never a complaint about marks that are all right.
  claim if @kolam.answer.extends(@figure) { result is none }

  // The complaint is true, and there is one whenever a rule is broken.
  claim if result is some(fault) { @kolam.puzzle.has_fault(@figure, fault) }
  claim if result is none {
    @kolam.puzzle.has_no_broken_clue(@figure)
      and every steps: List<Step> { not @kolam.puzzle.has_fault(@figure, :separate_loop(steps)) }
  }

  // So a full board is never left unfinished without a word.
  claim if result is none and @figure.is_settled() { @kolam.puzzle.is_answered_by(@figure) }

  @kolam.puzzle.find_fault(@figure, strands.first_steps(@figure), 0)
}

// Pencil gives nothing away: the same marks get the same verdict and complaint as in ink.
pub proof fn pencil_counts_as_ink(penciled: Attempt, inked: Attempt) {
  claim if penciled.kolam == inked.kolam and penciled.figure == inked.figure {
    penciled.fault() == inked.fault() and penciled.is_solved() == inked.is_solved()
  }
}
