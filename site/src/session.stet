// Everything that changes while one kolam is being played.
import ./attempt { Attempt }
import ./figure { Mark }
import ./grid { Point }
import ./strands { Coloring }

pub type Session { pub readonly attempt: Attempt, pub readonly coloring: Coloring }

pub fn Session.new(attempt: Attempt) -> Session {
  Session { attempt, coloring: Coloring().carried_to(attempt.figure) }
}

// A finished kolam stays as it is, so that a stray tap can't spoil it.
pub fn Session.set(edit self, gap: Point, mark: Mark) {
  if @attempt.is_solved() { return }
  @attempt.set(gap, mark)
  @coloring = @coloring.carried_to(@attempt.figure)
}
