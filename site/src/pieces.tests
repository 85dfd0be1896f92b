import test_tabs { css }
import ./helpers { color_difference, gap, open_kolam }
import ./model
import ./samples { blank_attempt, kolam_at, pongal }
import ./session { Session }

with test_tabs

test "partway through Pongal, each of over twenty strands is drawn in a color unlike the others" {
  tab = open_kolam(pongal)
  var game = Session(blank_attempt(pongal))
  for _ in 0..2 * each(4, 20, 36) {
    tab.press("h")
    game.run(:hint)
  }

  quarters = model.quarters(game.attempt.figure)
  var strokes = Map<Int, Text>()
  for i, quarter in quarters {
    if not quarter.is_led_through { continue }
    path = css(".board .strands path:nth-child({i + 1}):not(.loose)")
    stroke = tab.attribute(path, "stroke") else "none"
    expect strokes.get_or_insert(quarter.strand, stroke) == stroke
  }

  expect strokes.size > 20
  expect tab.count(css(".board .strands .loose")) == quarters.count(it => not it.is_led_through)
  for strand, stroke in strokes {
    expect strokes.all((other, its) => other == strand or color_difference(stroke, its) >= 0.08)
  }
}

test "the last two strands look different, though the board was crowded earlier" {
  (tab, kolam) = (open_kolam("grand-3"), kolam_at("grand-3"))

  // Settling the gaps across before the gaps down makes many short strands.
  points = kolam.puzzle.start.open_gaps().sorted_by(point => point.y % 2 == 0)
  for point in points[..points.size - 1] {
    key = if kolam.answer.at(point) == :crossing { "x" } else { "o" }
    tab.press_in(gap("{point.x}-{point.y}"), key)
  }

  strokes = List.filled_by(tab.count(css(".board .strands path")), i => {
    tab.attribute(css(".board .strands path:nth-child({i + 1})"), "stroke") else "none"
  })

  other = strokes.first_where(stroke => stroke != strokes[0]) else panic("there's one color")
  expect tab.texts(css("dd")) == ["1", "2"] and tab.count(css(".board .strands .loose")) == 0
  expect color_difference(strokes[0], other) >= 0.08
}
