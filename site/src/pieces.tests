import test_tabs { css, open_tab }
import ./attempt { Attempt }
import ./book
import ./helpers { color_difference }
import ./model
import ./session { Session }

with test_tabs

test "partway through Pongal, each of over twenty strands is drawn in a color unlike the others" {
  tab = open_tab("/?kolam=16")
  var game = Session(Attempt(Frozen.of(book.patterns[15].kolam)))
  for _ in 0..2 * each(4, 20, 36) {
    tab.press("h")
    game.run(:hint)
  }

  quarters = model.quarters(game.attempt.figure)
  var strokes = Map<Int, Text>()
  for i, quarter in quarters {
    if not quarter.is_led_through { continue }
    path = css(".board .strands path:nth-child({i + 1}):not(.loose)")
    stroke = tab.attribute(path, "stroke") else "none"
    expect strokes.get_or_insert(quarter.strand, stroke) == stroke
  }

  expect strokes.size > 20
  expect tab.count(css(".board .strands .loose")) == quarters.count(it => not it.is_led_through)
  for strand, stroke in strokes {
    expect strokes.all((other, its) => other == strand or color_difference(stroke, its) >= 0.08)
  }
}
