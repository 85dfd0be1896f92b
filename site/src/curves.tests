import ./maker
import ./picture { read_figure }

test "a step is straight toward a crossing, round toward the rim, and short toward an open gap" {
  step = Step { from: Point { x: 1, y: 0 }, to: Point { x: 2, y: 1 } }
  round_half = "M 50.0,14.6 C 59.4,14.6 68.4,18.4 75.0,25.0"
  expect path(read_figure("o x o"), [step]) == "{round_half} C 83.3,33.3 91.7,41.7 100.0,50.0"
  expect path(read_figure("o | o"), [step]) == "{round_half} C 81.6,31.6 85.4,40.6 85.4,50.0"
  expect path(read_figure("o . o"), [step]) == "{round_half} C 76.8,26.8 78.7,28.7 80.5,30.5"
}

fn points_of(path_text: Str) -> List<Vector> {
  path_text.split(' ').filter_map(word => {
    (x, some(y)) = word.cut(',') else return none
    Vector { x: try x.to_float(), y: try y.to_float() }
  })
}

// The pixels that a path passes through, at two units to a pixel.
fn inked(path_text: Str) -> Set<(Int, Int)> {
  points = points_of(path_text)
  var pixels = Set<(Int, Int)>()
  for i in 0..points.size - 1 by 3 {
    for sample in 0..=40 {
      (t, u) = (F64(sample) / 40.0, 1.0 - F64(sample) / 40.0)
      at = points[i] * (u * u * u)
        + points[i + 1] * (3.0 * u * u * t)
        + points[i + 2] * (3.0 * u * t * t)
        + points[i + 3] * (t * t * t)
      pixels.add(((at.x / 2.0).to_int_clamped(0, 999), (at.y / 2.0).to_int_clamped(0, 999)))
    }
  }

  pixels
}

test "paint poured on a dot of a finished drawing stays in that dot's own space" {
  answer = maker.make(:medium, each(0..3)).answer
  drawing = whole_line(answer)
  expect points_of(drawing).first() == points_of(drawing).last()
  ink = inked(drawing)
  for dot in answer.shape.dots {
    (dot_x, dot_y) = (dot.x * unit / 2, dot.y * unit / 2)
    var wet = Set<(Int, Int)>(), spreading: List<(Int, Int)> = [(dot_x, dot_y)]
    while spreading.pop() is some((x, y)) {
      if ink.has((x, y)) or wet.has((x, y)) { continue }
      expect (x - dot_x).abs() + (y - dot_y).abs() <= unit / 2 + 1
      wet.add((x, y))
      spreading.extend([(x + 1, y), (x - 1, y), (x, y + 1), (x, y - 1)])
    }

    expect wet.size > 800
  }
}
