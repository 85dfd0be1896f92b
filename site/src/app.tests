import test_tabs { css, open_tab }

with test_tabs

test "a gap goes from open to a crossing to turns, and the other way by a right click" {
  tab = open_tab("/")
  gap = css("#gap-6-7")
  for expected in ["crossing", "turns", "open"] {
    tab.click(gap)
    expect tab.name_of(gap).ends_with(expected)
  }

  tab.right_click(gap)
  expect tab.name_of(gap).ends_with("turns")
}
