import test_tabs { css, open_tab }

with test_tabs

test "a gap goes from open to a crossing to turns, and the other way by a right click" {
  tab = open_tab("/")
  gap = css("#gap-6-7")
  for expected in ["crossing", "turns", "open"] {
    tab.click(gap)
    expect tab.name_of(gap).ends_with(expected)
  }

  tab.right_click(gap)
  expect tab.name_of(gap).ends_with("turns")
}

test "the keyboard moves between gaps and settles them" {
  tab = open_tab("/")
  tab.press_in(css("#gap-6-7"), "x")
  expect tab.name_of(css("#gap-6-7")).ends_with("crossing")
  tab.press("left")
  tab.press("o")
  expect tab.name_of(css("#gap-4-7")).ends_with("turns")
  tab.press("backspace")
  expect tab.name_of(css("#gap-4-7")).ends_with("open")
  expect tab.attribute(css(".gap[tabindex='0']"), "id") == "gap-4-7"
}
