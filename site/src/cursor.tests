import ./figure { Figure }
import ./grid { Dot }
import ./picture { read_figure }
import ./samples { fish_pond, jasmine, kolam_at, mango_leaves, pongal }

fn visited(from: Point, arrows: [Arrow]) -> List<(Int, Int)> {
  gaps = read_figure("o . o . o\n\no . o . o\n\no . o . o").shape.gaps
  var at = from, points = List<(Int, Int)>()
  for arrow in arrows {
    at = moved(gaps, at, arrow, Rotation {})
    points.push((at.x, at.y))
  }

  points
}

test "down and up retrace one column, and stop at its ends" {
  expect visited(Point { x: 2, y: 1 }, [:up, :down, :down, :down, :down, :down, :up, :up])
    == [(2, 1), (3, 2), (2, 3), (3, 4), (2, 5), (2, 5), (3, 4), (2, 3)]
}

test "right and left run on to the next row" {
  expect visited(Point { x: 2, y: 1 }, [:left, :right, :right, :left])
    == [(2, 1), (4, 1), (1, 2), (4, 1)]
}

test "on a rotated board, the arrows go as they would if its dots had been laid out that way" {
  shape = kolam_at(each(jasmine, mango_leaves, fish_pond, pongal)).answer.shape
  var rotation = Rotation {}, dots = copy shape.dots, laid_out = copy shape.gaps
  for _ in 0..4 {
    // The bottom row becomes the left column.
    height = dots.map(dot => dot.y + 1).max() else panic("there are no dots")
    dots = dots.map(dot => Dot(Point { x: height - dot.y, y: dot.x }))
    laid_out = laid_out.map(gap => Point { x: height - gap.y, y: gap.x })
    rotation = rotation.next()
    (gaps, upright) = (rotation.in_order(shape.gaps), Figure(dots).shape.gaps)
    for i, from in shape.gaps {
      for arrow in Arrow.all {
        expect shape.gaps.find(moved(gaps, from, arrow, rotation))
          == laid_out.find(moved(upright, laid_out[i], arrow, Rotation {}))
      }
    }
  }
}
