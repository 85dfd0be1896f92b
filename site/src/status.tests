import test_tabs { css, role }
import ./helpers { click_gaps, line_colors, open_kolam, open_with_marks }
import ./samples { jasmine, pinwheel, pongal, two_garlands }

with test_tabs

test "Strands counts the colored strands, closed loops included" {
  tab = open_kolam(jasmine)
  expect tab.texts(css("dd")) == ["4", "0"]
  click_gaps(tab, "3-2")
  expect tab.texts(css("dd")) == ["3", "1"] and tab.count(css(".loop")) == 0
  click_gaps(tab, "3-2")
  expect tab.texts(css("dd")) == ["3", "2"] and tab.count(css(".loop")) == 1
}

test "on a blank Pongal, only the strands through its marked crossings count" {
  expect open_kolam(pongal).texts(css("dd")) == ["68", "16"]
}

test "only a hint speaks of a wrong mark that breaks no rule, and a guess has its own advice" {
  tab = open_kolam(two_garlands)
  click_gaps(tab, "5-4")
  expect tab.texts(role(:status))
    == ["Settle every gap, so that the strands join into one closed line."]
  tab.click("Hint")
  expect tab.texts(css(".hint")) == [
    "The ringed gap doesn’t hold what the answer has there. Open it again, and go on from the rest.",
  ]
  tab.click("Open it")
  tab.click("Pencil")
  click_gaps(tab, "2-1")
  expect tab.texts(role(:status)) == ["You’re in pencil. Follow the guess, and see where it leads."]
}

test "a loop that closes too soon glows, until it's opened again" {
  tab = open_kolam(jasmine)
  click_gaps(tab, "3-2 3-2")
  expect tab.has_text(role(:status), "A loop has closed too soon")

  // The glow is a circle round the top dot, at (150, 50).
  glow = tab.attribute(css(".loop"), "d") else ""
  for point in ["150.0,14.6", "185.4,50.0", "150.0,85.4", "114.6,50.0"] {
    expect glow.contains(point)
  }

  click_gaps(tab, "3-2")
  expect tab.count(css(".loop")) == 0
    and not tab.has_text(role(:status), "A loop has closed too soon")
}

test "a dot's clue says which way it's wrong" {
  tab = open_kolam(two_garlands)
  click_gaps(tab, "1-2 1-4")
  expect tab.texts(role(:status)) == ["A red 1 has too many crossings beside it."]
  tab.click("Clear")
  click_gaps(tab, "2-1 2-1")
  expect tab.texts(role(:status)) == ["A red 3 has too many turns beside it to get its crossings."]
  expect tab.texts(css(".board .clue.broken")) == ["3"]
}

test "a marked crossing numbers the gaps on its line, as the line grows" {
  tab = open_kolam(pinwheel)
  click_gaps(tab, "2-3")
  expect tab.texts(role(:status))
    == ["From this 4, the line passes 0 gaps and reaches an open one."]

  // The line crosses up to the corner dot, rounds it, and comes back down.
  click_gaps(tab, "1-2 2-1 2-1 1-4 1-4")
  expect tab.texts(role(:status)) == ["From this 4, the line passes 4 gaps and comes back."]
  expect tab.texts(css(".board .tally")) == ["1", "2", "3", "4"]
  expect tab.texts(css(".board .tally[transform^='translate(85.3']")) == ["2"]
  expect tab.texts(css(".board .return.met")) == ["4", "1"]
  click_gaps(tab, "2-3")
  expect tab.count(css(".board .tally")) == 0
}

test "a return count says whether the line is early or late" {
  tab = open_kolam(pinwheel)
  click_gaps(tab, "5-2")
  expect tab.texts(role(:status)) == ["The line comes back to a marked 1 too late."]
  expect tab.texts(css(".board .return.broken")) == ["1"]
  tab.click("Clear")
  click_gaps(tab, "1-2 1-2 1-4 1-4")
  expect tab.texts(role(:status)) == ["The line comes back to a marked 4 too soon."]
}

test "a line that has come back after too many gaps is late" {
  tab = open_with_marks(pinwheel, "xxxxoxxxxox.")
  click_gaps(tab, "2-3")
  expect tab.texts(css(".message p")) == [
    "The line comes back to a marked 4 too late.",
    "From this 4, the line passes 10 gaps and comes back.",
  ]
}

test "each arrow points the way that its count is taken" {
  tab = open_kolam(pinwheel)
  arrows = [("200 50", -45), ("100 150", -135), ("200 150", 45), ("100 250", 135)]
  for (place, degrees) in arrows {
    expect tab.attribute(css(".board .return[transform='translate({place})'] .arrow"), "transform")
      == "rotate({degrees})"
  }
}

test "connected strands share a color, and separate ones don't" {
  tab = open_kolam(jasmine)
  click_gaps(tab, "3-2 3-4")

  // The middle dot's pieces are 8 to 11. Its upper half is now joined to the top dot, and its lower
  // half to the bottom one.
  colors = line_colors(tab)
  expect [1, 2, 3, 8, 11].all(i => colors[i] == colors[0])
  expect [9, 10, 17, 18, 19].all(i => colors[i] == colors[16])
  expect colors[0] != colors[16] and tab.count(css(".board .strands .loose")) == 8
}

test "the numbers along a line turn red once they pass its count" {
  tab = open_kolam(pinwheel)
  click_gaps(tab, "4-1 5-2 5-4 5-4")
  expect tab.texts(css(".board .tally")) == ["1", "2"]
  expect tab.texts(css(".board .tally.over")) == ["2"]
}
