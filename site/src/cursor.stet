// Where the arrow keys lead, among gaps that are listed in reading order as the board lies.
import ./grid { Point }
import ./rotation { Rotation }

pub type Arrow = left | right | up | down

// Left and right go through the gaps as one reads, so they reach them all. Up and down go to the
// nearest gap of the next row.
pub fn moved(gaps: [Point], from: Point, arrow: Arrow, rotation: Rotation) -> Point {
  claim result == from or gaps.has(result)

  // Up and Down never go the wrong way on the screen, and only stop at the top or the bottom.
  spec row = rotation.place(from).y
  claim if arrow == :up {
    if gaps.any(gap => rotation.place(gap).y < row) {
      rotation.place(result).y < row
    } else {
      result == from
    }
  }

  claim if arrow == :down {
    if gaps.any(gap => rotation.place(gap).y > row) {
      rotation.place(result).y > row
    } else {
      result == from
    }
  }

  seen = rotation.place(from)
  found = match arrow {
    :left => gaps.last_where(gap => rotation.index(gap) < seen.index())
    :right => gaps.first_where(gap => rotation.index(gap) > seen.index())
    :up => nearest(gaps.filter(gap => rotation.place(gap).y < seen.y), seen, rotation)
    :down => nearest(gaps.filter(gap => rotation.place(gap).y > seen.y), seen, rotation)
  }

  found else from
}

// The rows are staggered, so there's usually a tie. Staying beside one column of dots stops the
// cursor from drifting sideways.
fn nearest(gaps: [Point], seen: Point, rotation: Rotation) -> Point? {
  gaps.min_by(gap => {
    to = rotation.place(gap)
    ((to.y - seen.y).abs(), (to.x - seen.x).abs(), to.x / 2 != seen.x / 2)
  })
}
