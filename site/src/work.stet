// A player's work on one kolam, in the form that's saved, and how it becomes an Attempt again.
import crc
import json { Json }
import ./attempt { Attempt }
import ./figure { Figure, Mark }
import ./grid { Point }
import ./kolam { Kolam }

// A kolam still counts as finished after it has been cleared to be played again.
pub data Work { ink: Text = "", is_finished: Bool = false, trial: Text? = none }

// Players' browsers have these names. The trial has to come last, so that the ink can be read
// without it.
pub Work is Json { ink as "letters" }

pub fn Work.of(attempt: Attempt) -> Work {
  claim spells(result.ink, attempt.ink())

  Work { ink: write_ink(attempt), is_finished: attempt.is_solved(), trial: write_trial(attempt) }
}

// Just what a board shows of it, which leaves out whether the kolam was once finished.
pub fn Work.on_board(self) -> Work { Work { ..self, is_finished: false } }

// The trial is played back as moves, and dropped unless it would then be saved as the same text.
pub fn Work.resume(self, kolam: Frozen<Kolam>) -> Attempt {
  // Whatever stands for the trial, none of it becomes ink, and none of the ink is lost.
  claim result.kolam == kolam and result.ink() == read_ink(kolam, @ink).figure

  inked = read_ink(kolam, @ink)
  text = @trial else return inked
  var resumed = copy inked
  resumed.start_trial()
  for word in text.words() {
    invariant resumed.kolam == kolam
    invariant if resumed.trial is some(trial) { trial.ink == inked.figure }

    mark = mark_for(word[0]) else continue
    place = word[1..].parse_digits(10) else continue
    resumed.set(kolam.answer.shape.gaps.get(place) else continue, mark)
  }

  if write_trial(resumed) == text { resumed } else { inked }
}

table symbol(mark: Mark) -> u8 {
  :open     => '.'
  :crossing => 'x'
  :turns    => 'o'
}

fn mark_for(written: u8) -> Mark? { Mark.all.first_where(mark => symbol(mark) == written) }

// Whether the text has the symbol for each of the figure's gaps, in order.
spec fn spells(text: Str, figure: Figure) -> Bool {
  text.size == figure.shape.gaps.size
    and every i, gap in figure.shape.gaps { text[i] == symbol(figure.at(gap) else :open) }
}

// A symbol for each gap. Pencil marks are left out, so they can't come back as ink.
fn write_ink(attempt: Attempt) -> Text {
  claim spells(result, attempt.ink())

  var text = ""
  for gap in attempt.figure.shape.gaps {
    text.push(symbol(attempt.ink().at(gap) else panic("not a gap")))
  }

  text
}

// Anyone may have edited what was saved, so it's played back as moves. Ink that doesn't fit this
// kolam is ignored.
fn read_ink(kolam: Frozen<Kolam>, text: Str) -> Attempt {
  claim result.kolam == kolam and result.trial is none

  // What `write_ink` wrote comes back as it was.
  claim every saved: Figure {
    if saved.extends(kolam.puzzle.start) and spells(text, saved) {
      every point: Point { result.figure.at(point) == saved.at(point) }
    }
  }

  var attempt = Attempt(kolam)
  gaps = kolam.answer.shape.gaps
  if text.size != gaps.size { return attempt }
  for i, gap in gaps {
    invariant every saved: Figure {
      if saved.extends(kolam.puzzle.start) and spells(text, saved) {
        every done in gaps[..i] { attempt.figure.at(done) == saved.at(done) }
      }
    }

    attempt.set(gap, mark_for(text[i]) else :open)
  }

  attempt
}

// A trial is written as in "x2 o0 #1234". Each pencil mark is its symbol and its gap's place, with
// the oldest first. The checksum covers the ink too, so that a trial only comes back whole, and on
// the board that it began on.
fn write_trial(attempt: Attempt) -> Text? {
  trial = try attempt.trial
  var text = ""
  for gap in trial.pencil {
    text.push(symbol(attempt.figure.at(gap) else panic("not a gap")))
    text.add("{attempt.figure.shape.gaps.find(gap) else panic("not a gap")} ")
  }

  "{text}#{crc.crc32(0, write_ink(attempt) + text)}"
}
