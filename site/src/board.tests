import test_tabs { css, open_tab }
import ./helpers { gap, has_points, mark_at }

with test_tabs

test "a gap goes from open to a crossing to turns, and the other way by a right click" {
  tab = open_tab("/?kolam=2")
  for expected in ["crossing", "turns", "open"] {
    tab.click(gap("2-1"))
    expect tab.name_of(gap("2-1")) == "Between A1 and B1 (clue 3): {expected}"
  }

  tab.right_click(gap("2-1"))
  expect mark_at(tab, "2-1") == "turns"
}

test "the keyboard moves between gaps and settles them" {
  tab = open_tab("/?kolam=2")
  tab.press_in(gap("4-3"), "x")
  expect mark_at(tab, "4-3") == "crossing"
  tab.press("left")
  tab.press("o")
  expect mark_at(tab, "2-3") == "turns"
  tab.press("backspace")
  expect mark_at(tab, "2-3") == "open"
  expect tab.attribute(css(".gap[tabindex='0']"), "id") == "gap-2-3"
}

test "a marked crossing can't be changed" {
  tab = open_tab("/?kolam=4")
  tab.click(gap("4-1"))
  tab.press_in(gap("4-1"), "o")
  expect mark_at(tab, "4-1") == "marked crossing, 1 going up and to the right"
  expect tab.count(css(".board .return.broken")) == 0
}

test "the rules' pictures keep the rules" {
  tab = open_tab("/?kolam=2")
  expect tab.texts(css(".rules .clue.met")) == ["2", "2"]
  expect tab.texts(css(".rules .tally")) == ["1", "2"]
}

test "each arrow key moves its own way, and the browser keeps its shortcuts" {
  tab = open_tab("/?kolam=2")
  tab.focus(gap("2-3"))
  for (key, reached) in [("up", "3-2"), ("right", "5-2"), ("down", "4-3"), ("left", "2-3")] {
    tab.press(key)
    expect tab.is_focused(gap(reached))
  }

  tab.press("ctrl+x")
  expect mark_at(tab, "2-3") == "open"
  tab.press("enter")
  expect mark_at(tab, "2-3") == "crossing"
}

test "a strand reaches the middle of a crossing, and bends short of a pair of turns" {
  tab = open_tab("/?kolam=2")

  // This path runs from the top of the first dot, at (50, 50), to the gap on its right.
  path = ".board .strands path:first-child"
  tab.click(gap("2-1"))
  expect has_points(tab, path, "50.0,14.6 100.0,50.0")
  tab.click(gap("2-1"))
  expect has_points(tab, path, "50.0,14.6 85.4,50.0")
}
