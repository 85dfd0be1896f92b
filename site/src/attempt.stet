// A player's work on a kolam.
import ./figure { Figure, Mark }
import ./grid { Point }
import ./kolam { Kolam }

pub type Attempt { pub readonly kolam: Frozen<Kolam>, pub readonly figure: Figure }
  // Nothing that the player does can move a dot or change a marked crossing.
  claim @figure.extends(@kolam.puzzle.start)

pub fn Attempt.new(kolam: Frozen<Kolam>) -> Attempt {
  claim result.figure == kolam.puzzle.start

  Attempt { kolam, figure: kolam.puzzle.start }
}

pub fn Attempt.can_change(self, gap: Point) -> Bool { @kolam.puzzle.start.at(gap) == :open }

pub fn Attempt.set(edit self, gap: Point, mark: Mark) {
  claim @kolam == old @kolam
  claim every point: Point {
    @figure.at(point)
      == if point == gap and @can_change(gap) { some(mark) } else { old @figure.at(point) }
  }

  if @can_change(gap) { @figure.set(gap, mark) }
}

pub fn Attempt.is_solved(self) -> Bool {
  claim result == @kolam.puzzle.is_answered_by(@figure)

  @kolam.puzzle.is_solved(@figure)
}
