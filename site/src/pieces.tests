import test_tabs { css }
import ./helpers { color_difference, gap, line_colors, open_kolam, piece_of_line }
import ./model
import ./samples { blank_attempt, kolam_at, pongal }
import ./session { Session }

with test_tabs

test "partway through Pongal, each of over twenty strands is drawn in a color unlike the others" {
  tab = open_kolam(pongal)
  var session = Session(blank_attempt(pongal))
  for _ in 0..2 * each(4, 20, 36) {
    tab.press("h")
    session.run(:hint)
  }

  (quarters, colors) = (model.quarters(session.attempt.figure), line_colors(tab))
  var by_strand = Map<Int, Text>()
  for i, quarter in quarters {
    if not quarter.is_led_through { continue }
    expect tab.count(css("{piece_of_line(i)}:not(.loose)")) == 1
    expect by_strand.get_or_insert(quarter.strand, colors[i]) == colors[i]
  }

  expect by_strand.size > 20
  expect tab.count(css(".board .strands .loose")) == quarters.count(it => not it.is_led_through)
  for strand, color in by_strand {
    expect by_strand.all((other, its) => other == strand or color_difference(color, its) >= 0.08)
  }
}

test "the last two strands look different, though the board was crowded earlier" {
  (tab, kolam) = (open_kolam("grand-3"), kolam_at("grand-3"))

  // Settling the gaps across before the gaps down makes many short strands.
  points = kolam.puzzle.start.open_gaps().sorted_by(point => point.y % 2 == 0)
  for point in points[..points.size - 1] {
    key = if kolam.answer.at(point) == :crossing { "x" } else { "o" }
    tab.press_in(gap("{point.x}-{point.y}"), key)
  }

  colors = line_colors(tab)
  other = colors.first_where(color => color != colors[0]) else panic("there's one color")
  expect tab.texts(css("dd")) == ["1", "2"] and tab.count(css(".board .strands .loose")) == 0
  expect color_difference(colors[0], other) >= 0.08
}
