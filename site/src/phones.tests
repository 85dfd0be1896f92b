// What's in view on a phone. test/fitting.py tries many more sizes.
import test_tabs { BoundingBox, BrowserTab, css }
import ./helpers { address_of, gap, has_trial, mark_at, open_on_phone }
import ./samples { fish_pond, jasmine, mango_leaves, pinwheel, pongal, two_garlands }

with test_tabs

// `board` is where the board was when the kolam opened.
data Phone { tab: BrowserTab, window: BoundingBox, board: BoundingBox }

fn open_phone(size: (Int, Int), id: Str) -> Phone {
  tab = open_on_phone(address_of(id), size.0, size.1)
  window = BoundingBox { x: 0.0, y: 0.0, width: F64(size.0), height: F64(size.1) }
  Phone { tab, window, board: tab.bounding_box(css(".board")) }
}

fn is_inside(box: BoundingBox, outer: BoundingBox) -> Bool {
  outer.x <= box.x <= outer.x + outer.width - box.width
    and outer.y <= box.y <= outer.y + outer.height - box.height
}

// Expects these parts of the panel to be in view, with the board where it was, and the buttons.
fn Phone.expect_in_view(self, selector: Str) {
  expect @tab.bounding_box(css(".board")) == @board and is_inside(@board, @window)
  panel = @tab.bounding_box(css("aside"))
  for box in @tab.bounding_boxes(css(".tools button, {selector}")) {
    expect is_inside(box, @window) and is_inside(box, panel)
  }
}

test "a first hint's reason is in view, and so is the lesson" {
  phone = open_phone(each((390, 664), (844, 340)), each(jasmine, pinwheel))
  phone.tab.tap("Hint")
  expect phone.tab.has_text(css(".hint"), "So it holds a crossing.")
  phone.expect_in_view(".hint, .lesson")
}

test "every hint is in view, all the way through Fish Pond and Pongal" {
  set_time_limit(120s)
  phone = open_phone(each((390, 664), (844, 340)), each(fish_pond, pongal))
  for _ in 0..phone.tab.count(css(".gap.open")) {
    phone.tab.press("h")
    phone.expect_in_view(".hint")
    phone.tab.press("h")
  }

  phone.expect_in_view(".finished")
}

test "a complaint is in view, and so is why ink can't be changed" {
  phone = open_phone((390, 664), jasmine)
  for _ in 0..2 { phone.tab.tap(gap("3-2")) }

  expect phone.tab.has_text(css(".message"), "A loop has closed too soon")
  phone.expect_in_view(".message p")
  phone.tab.tap("Pencil")
  phone.tab.tap(gap("3-2"))
  expect phone.tab.has_text(css(".message"), "That mark is in ink")
  expect phone.tab.has_text(css(".message"), "A loop has closed too soon")
  phone.expect_in_view(".message p")
}

test "the words for a count are in view" {
  phone = open_phone((390, 664), pinwheel)
  phone.tab.tap(gap("4-1"))
  expect phone.tab.texts(css(".message p"))
    == ["From this 1, the line passes 0 gaps and reaches an open one."]
  phone.expect_in_view(".message p")
}

test "on the smallest phones, the board and all of a trial's buttons are in view" {
  phone = open_phone(each((568, 320), (320, 480)), mango_leaves)
  phone.tab.tap("Pencil")
  expect phone.tab.texts(css(".tools button")) == [
    "Hint", "Rotate", "Undo", "Redo", "Clear", "Pencil", "Keep", "Rub out", "Rule out the guess",
  ]
  phone.expect_in_view(".tools")
  expect not phone.tab.overflows_horizontally(css("html, aside, .tools button"))
  expect phone.tab.bounding_boxes(css(".tools button")).all(box => box.width >= 44.0)
}

test "the largest kolam opens with its board and its tools in view" {
  tab = open_on_phone("/", 360, 640)
  expect not tab.overflows_horizontally(css("html"))
  tab.tap("Pongal")
  expect not tab.overflows_horizontally(css("html"))
  expect tab.bounding_box(css("h1")).y >= 0.0
  hint = tab.bounding_box("Hint")
  expect hint.y + hint.height <= 640.0
  expect tab.bounding_box(gap("4-1")).width >= 44.0
  tab.tap(gap("4-1"))
  expect mark_at(tab, "4-1") == "crossing"
}

test "the board stays where it is, in view with the trial's buttons" {
  size = each((390, 844), (360, 640), (320, 568), (844, 390))
  Phone { tab, window, board } = open_phone(size, pongal)
  tab.tap("Hint")
  tab.tap("Pencil")
  expect tab.bounding_box(css(".board")) == board and not tab.overflows_horizontally(css("html"))
  for target in [css(".board"), "Keep", "Rub out", "Rule out the guess", "Undo", "Redo"] {
    box = tab.bounding_box(target)
    expect is_inside(box, window) and box.width >= 44.0
  }

  tab.tap("Rule out the guess")
  expect tab.bounding_box(css(".board")) == board and not has_trial(tab)
}

test "a rotated board fits the same floor, in view with all the buttons" {
  size = each((390, 844), (320, 568), (844, 390))
  Phone { tab, window, .. } = open_phone(size, each(two_garlands, fish_pond))
  floor = tab.bounding_box(css(".floor"))
  tab.tap("Pencil")
  tab.tap("Rotate")
  expect tab.bounding_box(css(".floor")) == floor and is_inside(floor, window)
  expect is_inside(tab.bounding_box(css(".board .strands")), floor)
  expect not tab.overflows_horizontally(css("html"))
  buttons = tab.bounding_boxes(css(".tools button"))
  expect buttons.size == 9 and buttons.all(box => is_inside(box, window) and box.width >= 44.0)
}
