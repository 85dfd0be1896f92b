// What's in view on a phone.
import test_tabs { BoundingBox, BrowserTab, css, open_blank_tab }
import ./helpers { address_of, gap, is_inside }
import ./samples { fish_pond, jasmine, mango_leaves, pinwheel, pongal }

with test_tabs

// `board` is where the board was when the kolam opened.
data Phone { tab: BrowserTab, window: BoundingBox, board: BoundingBox }

fn open_phone(size: (Int, Int), id: Str) -> Phone {
  tab = open_blank_tab()
  tab.add_touch_screen()
  tab.resize(size.0, size.1)
  tab.visit(address_of(id))
  window = BoundingBox { x: 0.0, y: 0.0, width: F64(size.0), height: F64(size.1) }
  Phone { tab, window, board: tab.bounding_box(css(".board")) }
}

// Expects these parts of the panel to be in view, with the board where it was, and the buttons.
fn Phone.expect_in_view(self, selector: Str) {
  expect @tab.bounding_box(css(".board")) == @board and is_inside(@board, @window)
  panel = @tab.bounding_box(css("aside"))
  for box in @tab.bounding_boxes(css(".tools button, {selector}")) {
    expect is_inside(box, @window) and is_inside(box, panel)
  }
}

test "a first hint's reason is in view, and so is the lesson" {
  phone = open_phone(each((390, 664), (844, 340)), each(jasmine, pinwheel))
  phone.tab.tap("Hint")
  expect phone.tab.has_text(css(".hint"), "So it holds a crossing.")
  phone.expect_in_view(".hint, .lesson")
}

test "every hint is in view, all the way through Fish Pond and Pongal" {
  set_time_limit(120s)
  phone = open_phone(each((390, 664), (844, 340)), each(fish_pond, pongal))
  for _ in 0..phone.tab.count(css(".gap.open")) {
    phone.tab.press("h")
    phone.expect_in_view(".hint")
    phone.tab.press("h")
  }

  phone.expect_in_view(".finished")
}

test "a complaint is in view, and so is why ink can't be changed" {
  phone = open_phone((390, 664), jasmine)
  for _ in 0..2 { phone.tab.tap(gap("3-2")) }

  expect phone.tab.has_text(css(".message"), "A loop has closed too soon")
  phone.expect_in_view(".message p")
  phone.tab.tap("Pencil")
  phone.tab.tap(gap("3-2"))
  expect phone.tab.has_text(css(".message"), "That mark is in ink")
  expect phone.tab.has_text(css(".message"), "A loop has closed too soon")
  phone.expect_in_view(".message p")
}

test "the words for a count are in view" {
  phone = open_phone((390, 664), pinwheel)
  phone.tab.tap(gap("4-1"))
  expect phone.tab.texts(css(".message p"))
    == ["From this 1, the line passes 0 gaps and reaches an open one."]
  phone.expect_in_view(".message p")
}

test "on the smallest phones, the board and all of a trial's buttons are in view" {
  phone = open_phone(each((568, 320), (320, 480)), mango_leaves)
  phone.tab.tap("Pencil")
  expect phone.tab.texts(css(".tools button")) == [
    "Hint", "Rotate", "Undo", "Redo", "Clear", "Pencil", "Keep", "Rub out", "Rule out the guess",
  ]
  phone.expect_in_view(".tools")
  expect not phone.tab.overflows_horizontally(css("html, aside, .tools button"))
  expect phone.tab.bounding_boxes(css(".tools button")).all(box => box.width >= 44.0)
}
