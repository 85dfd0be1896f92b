// Where the arrow keys lead, among gaps that are listed in reading order.
import ./grid { Point }

pub type Arrow = left | right | up | down

// Left and right go through the gaps as one reads, so they reach them all. Up and down go to the
// nearest gap of the next row.
pub fn moved(gaps: [Point], from: Point, arrow: Arrow) -> Point {
  claim result == from or gaps.has(result)

  found = match arrow {
    :left => gaps.last_where(gap => gap.index() < from.index())
    :right => gaps.first_where(gap => gap.index() > from.index())
    :up => nearest(gaps.filter(gap => gap.y < from.y), from)
    :down => nearest(gaps.filter(gap => gap.y > from.y), from)
  }

  found else from
}

// The rows are staggered, so there's usually a tie. Staying beside one column of dots stops the
// cursor from drifting sideways.
fn nearest(gaps: [Point], from: Point) -> Point? {
  gaps.min_by(gap => ((gap.y - from.y).abs(), (gap.x - from.x).abs(), gap.x / 2 != from.x / 2))
}
