import test_tabs { BrowserTab, css }
import ./helpers { address_of, click_gaps, gap, mark_at, open_kolam, open_on_phone }
import ./samples { pinwheel, pongal, two_garlands }

with test_tabs

const board = css(".board")

// These take a point in the drawing's units, where B2 is at (150, 150).
fn click_at(tab: BrowserTab, x: F64, y: F64) {
  tab.point_at(board, x, y)
  tab.pointer_down()
  tab.pointer_up()
}

fn right_click_at(tab: BrowserTab, x: F64, y: F64) {
  tab.point_at(board, x, y)
  tab.right_click(board)
}

fn tap_at(tab: BrowserTab, x: F64, y: F64) {
  tab.finger_down(board, x, y)
  tab.finger_up()
}

const on_dots = [
  (150.0, 150.0), (132.5, 150.0), (167.5, 150.0), (150.0, 132.5), (150.0, 167.5), (53.0, 50.0),
]

test "a click or a right click on a dot changes no gap" {
  tab = open_kolam(two_garlands)
  for (x, y) in on_dots {
    click_at(tab, x, y)
    right_click_at(tab, x, y)
    expect tab.count(css(".gap.open")) == 12 and tab.is_disabled("Undo")
  }

  click_at(tab, 200.0, 150.0)
  expect mark_at(tab, "4-3") == "crossing"
}

test "a finger on a dot changes no gap, and one just outside its disc does" {
  tab = open_on_phone(address_of(each(two_garlands, pongal)), 390, 800)
  for (x, y) in on_dots[..5] {
    tap_at(tab, x, y)
    expect tab.is_disabled("Undo")
  }

  tap_at(tab, 173.0, 150.0)
  expect mark_at(tab, "4-3") == "crossing"
}

test "a click on a dot leaves the hint, the focus, Undo and Redo as they were" {
  tab = open_kolam(two_garlands)
  click_gaps(tab, "2-1 4-1")
  tab.press("ctrl+z")
  tab.press("h")
  before = tab.screen()
  click_at(tab, 155.0, 150.0)
  right_click_at(tab, 155.0, 150.0)
  expect tab.screen() == before and tab.count(css(".ring")) == 1 and tab.is_focused(gap("4-1"))
  tab.click("Redo")
  expect mark_at(tab, "4-1") == "crossing" and tab.count(css(".gap.open")) == 10
}

test "a gap's target goes right up to a dot's disc" {
  tab = open_kolam(two_garlands)
  for (x, y, name) in [
    (129.5, 150.0, "2-3"), (170.5, 150.0, "4-3"), (150.0, 129.5, "3-2"), (150.0, 170.5, "3-4"),
  ] {
    click_at(tab, x, y)
    expect mark_at(tab, name) == "crossing"
  }
}

test "the whole disc of a marked crossing counts along its line" {
  tab = open_kolam(pinwheel)
  for i, (x, y) in [(182.0, 50.0), (218.0, 50.0), (200.0, 32.0), (200.0, 68.0)] {
    click_at(tab, x, y)
    expect tab.count(css(".board .route")) == (i + 1) % 2
  }
}
