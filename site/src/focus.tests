// The focus when a kolam is finished or opened again. trials.tests has it for a trial's buttons.
import test_tabs { css }
import ./helpers { click_gaps, gap, mark_at, open_kolam }
import ./samples { jasmine, jasmine_gaps, two_garlands }

with test_tabs

test "Ctrl+Z on a finished kolam puts the focus on the gap that it opens" {
  tab = open_kolam(jasmine)
  for name in jasmine_gaps.split(' ') { tab.press_in(gap(name), "x") }

  tab.press("ctrl+z")
  expect mark_at(tab, "3-4") == "open" and tab.is_focused(gap("3-4"))
  tab.press("x")
  expect tab.is_visible("One unbroken line")
}

type Turn = settle | undo | redo | undo_button | clear_button | clear_in_other_tab

test "whatever finishes a kolam or opens it again, the focus goes to what's new" {
  names = jasmine_gaps.split(' ').list()
  (tab, other) = (open_kolam(jasmine), open_kolam(jasmine))
  for name in names.reversed() { tab.press_in(gap(name), "x") }

  for turn in [each(Turn.all), each(Turn.all), :undo, :redo] {
    was_finished = tab.count(css(".gap")) == 0
    match turn {
      :settle => for _ in 0..4 { tab.press("h") }
      :undo => tab.press("ctrl+z")
      :redo => tab.press("ctrl+shift+z")
      :undo_button => if tab.is_enabled("Undo") { tab.press_in("Undo", "enter") }
      :clear_button => if tab.is_enabled("Clear") { tab.press_in("Clear", "enter") }
      :clear_in_other_tab => if other.is_enabled("Clear") { other.click("Clear") }
    }

    is_finished = tab.count(css(".gap")) == 0
    if is_finished and not was_finished { expect tab.is_focused(css(".finished h2")) }
    if was_finished and not is_finished {
      opened = names.first_where(name => mark_at(tab, name) == "open") else panic("none opened")
      expect tab.is_focused(gap(opened))
    }
  }
}

test "Undo on an unfinished kolam leaves the focus where it is" {
  tab = open_kolam(two_garlands)
  click_gaps(tab, "2-1 4-1 1-2")
  tab.focus(gap("5-4"))
  tab.press("ctrl+z")
  expect tab.is_focused(gap("5-4"))
  tab.press_in("Undo", "enter")
  expect tab.is_focused("Undo") and tab.count(css(".gap.open")) == 11
}
