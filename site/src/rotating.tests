// Rotating the board, as a player meets it. Dots and gaps are named as they're seen at that moment,
// such as "C2" and "A1–B1". test/rotating.py watches the board swing, with its numbers upright.
import random
import test_tabs { BoundingBox, BrowserTab, css }
import ./attempt
import ./curves { Vector }
import ./helpers {
  click_gaps, flags_switch, gap, gap_names, has_trial, labels_switch, line_colors,
  open_garlands_trial, open_kolam, open_with_marks, stored_save, tile,
}
import ./samples {
  blank_attempt, clay_lamp, fish_pond, ink_of, jasmine, jasmine_gaps, kolam_at, mango_leaves,
  pinwheel, two_garlands,
}

with test_tabs

fn middle(box: BoundingBox) -> Vector {
  Vector { x: box.x + box.width / 2.0, y: box.y + box.height / 2.0 }
}

// Where the left column and the top row meet on the screen, and the pixels from a dot to a gap.
data Ruler { corner: Vector, unit: F64 }

fn ruler(tab: BrowserTab) -> Ruler {
  dots = tab.bounding_boxes(css(".board .flour")).map(middle)
  (xs, ys) = (dots.map(dot => dot.x), dots.map(dot => dot.y))
  corner = Vector { x: xs.min() else panic("no dots"), y: ys.min() else panic("no dots") }
  spacing = xs.map(x => x - corner.x).filter(x => x > 1.0).min() else panic("one column")
  Ruler { corner, unit: spacing / 2.0 }
}

// The dot or the gap at the middle of each of these parts of the board.
fn seen(tab: BrowserTab, selector: Str) -> List<Text> {
  if tab.count(css(".board {selector}")) == 0 { return [] }
  Ruler { corner, unit } = ruler(tab)
  tab.bounding_boxes(css(".board {selector}")).map(box => {
    at = (middle(box) - corner) * (1.0 / unit)
    (x, y) = (at.x.round().to_int_clamped(0, 14), at.y.round().to_int_clamped(0, 14))
    names = [0, 1].map(far => "{Char(u8('A' + (x + far) / 2))}{(y + far) / 2 + 1}")
    if names[0] == names[1] { names[0] } else { names.join("–") }
  })
}

// Clicks the screen halfway between two dots.
fn tap(tab: BrowserTab, name: Str) {
  (Ruler { corner, unit }, floor) = (ruler(tab), tab.bounding_box(css(".floor")))
  dots = name.split_text("–").list()
  (x, y) = (dots.sum(dot => Int(dot[0] - 'A')), dots.sum(dot => Int(dot[1] - '1')))
  tab.point_at(
    css(".floor"),
    corner.x + F64(x) * unit - floor.x,
    corner.y + F64(y) * unit - floor.y,
  )
  tab.pointer_down()
  tab.pointer_up()
}

// The numbers on the dots of a board that's three dots square, with a dash for a blank one.
fn rows(tab: BrowserTab) -> Text {
  (places, numbers) = (seen(tab, ".dot text"), tab.texts(css(".board .dot text")))
  [1, 2, 3]
    .map(row => {
      ["A", "B", "C"]
        .map(column => places.find("{column}{row}").map(i => numbers[i]) else "-")
        .join("")
    })
    .join(" ")
}

fn holding(tab: BrowserTab, mark: Str) -> List<Text> {
  seen(tab, ".gap[aria-label*=': {mark}']").sorted()
}

fn rotate(tab: BrowserTab, times: Int = 1) {
  for _ in 0..times { tab.click("Rotate") }
}

test "Rotate takes the numbers and the marks round, and isn't a step for Undo" {
  tab = open_kolam(clay_lamp)
  tap(tab, "A1–B1")
  rotate(tab)
  expect rows(tab) == "122 3-3 1-2" and holding(tab, "crossing") == ["C1–C2"]
  expect tab.name_of(css(".gap:not(.open)")) == "Between C1 (clue 2) and C2 (clue 3): crossing"
  expect tab.texts(css("dd")) == ["11", "2"]
  tab.click("Undo")
  expect tab.count(css(".gap.open")) == 12 and rows(tab) == "122 3-3 1-2"
  tab.click("Redo")
  expect holding(tab, "crossing") == ["C1–C2"]
  tab.click("Clear")
  expect rows(tab) == "122 3-3 1-2"
  rotate(tab, times: 3)
  expect rows(tab) == "232 2-- 131"
}

test "a second tab follows the marks and keeps its own way up, and a reload is upright" {
  first = open_kolam(clay_lamp)
  rotate(first)
  expect first.is_disabled("Undo") and stored_save(first) is none
  tap(first, "A1–B1")
  second = open_kolam(clay_lamp)
  expect rows(second) == "232 2-- 131" and holding(second, "crossing") == ["A2–A3"]
  tap(second, "A1–B1")
  expect rows(first) == "122 3-3 1-2" and holding(first, "crossing") == ["A1–B1", "C1–C2"]
  first.reload()
  expect rows(first) == rows(second) and holding(first, "crossing") == ["A1–B1", "A2–A3"]
  expect gap_names(first) == gap_names(second)
}

test "a kolam that's left while rotated opens the usual way up" {
  tab = open_kolam(clay_lamp)
  tab.press("q")
  expect rows(tab) == "122 3-3 1-2"
  tab.click("All kolam")
  if each(true, false) { tab.back() } else { tab.click(tile(clay_lamp)) }
  expect rows(tab) == "232 2-- 131"
}

test "a hint stays on show and goes round with the board, which can then be finished" {
  tab = open_kolam(jasmine)
  tab.click("Hint")
  expect seen(tab, ".ring") == ["B1–B2"]
  rotate(tab)
  expect seen(tab, ".ring") == ["B2–C2"] and seen(tab, ".loop") == ["C2"]
  expect tab.texts(css(".message .sr-only")) == ["Between B2 and C2."]
  tab.click("Settle it")
  expect holding(tab, "crossing") == ["B2–C2"]
  for name in ["B1–B2", "A2–B2", "B2–B3"] { tap(tab, name) }

  expect tab.is_visible("One unbroken line") and tab.count(css(".tracing")) == 1
}

test "a trial goes on while the board is rotated, and is saved in the same gaps" {
  tab = open_garlands_trial()
  rotate(tab, times: 2)
  expect seen(tab, ".pencil.guess") == ["C2–C3"] and seen(tab, ".pencil:not(.guess)") == ["B3–C3"]
  expect seen(tab, ".broken") == ["C2"] and tab.texts(css(".board .broken")) == ["1"]
  tab.click("Rule out the guess")
  expect holding(tab, "turns") == ["C2–C3"] and not has_trial(tab)
  tab.click("Undo")
  expect seen(tab, ".pencil.guess") == ["C2–C3"] and has_trial(tab)
  tab.reload()
  expect seen(tab, ".pencil.guess") == ["A1–A2"]
}

test "a wide kolam that's finished on its side is traced that way, and saved as a wide picture" {
  answer = kolam_at(mango_leaves).answer
  var attempt = blank_attempt(mango_leaves)
  for point in answer.shape.gaps[1..] {
    attempt.set(point, answer.at(point) else panic("not a gap"))
  }

  tab = open_with_marks(mango_leaves, ink_of(attempt))
  undo = tab.bounding_box("Undo")
  for is_tall in [false, true] {
    // Q does nothing once it's finished.
    for key in ["h", "h", "q"] { tab.press(key) }

    line = tab.bounding_box(css(".tracing .stroke"))
    expect (line.height > line.width) == is_tall
    expect not tab.is_visible("Rotate") and tab.bounding_box("Undo") == undo
    tab.click("Save picture")
    tab.click("Undo")
    rotate(tab)
  }

  expect tab.downloads()[0].text() == tab.downloads()[1].text()
}

test "holding Q rotates the board once" {
  tab = open_kolam(clay_lamp)
  tab.key_down("q")
  tab.key_repeat("q")
  expect rows(tab) == "122 3-3 1-2"
}

test "the focus goes round with its gap, and the keys go by the board as it lies" {
  tab = open_kolam(clay_lamp)
  tab.press_in(gap("2-1"), "q")
  expect seen(tab, ":focus") == ["C1–C2"]
  tab.press("left")
  expect seen(tab, ":focus") == ["B1–B2"]
  tab.press("x")
  expect holding(tab, "crossing") == ["B1–B2"]
  for _ in 0..3 { tab.press("q") }

  expect holding(tab, "crossing") == ["A2–B2"] and seen(tab, ":focus-visible") == ["A2–B2"]
}

test "every gap keeps the focus, whether Rotate is pressed by its key or by a pointer" {
  tab = open_kolam(jasmine)
  for name in jasmine_gaps.split(' ') {
    tab.focus(gap(name))
    for by_key in [true, false, false, true] {
      if by_key { tab.press("q") } else { rotate(tab) }
      expect seen(tab, ":focus") == seen(tab, "#gap-{name}")
      expect tab.attribute(css(".gap[tabindex='0']"), "id") == "gap-{name}"
    }
  }
}

test "Tab, and Clear on a finished kolam, lead to the first gap as the board lies" {
  tab = open_kolam(jasmine)
  tab.press_in("Rotate", "enter")
  expect tab.is_focused("Rotate") and seen(tab, ".gap[tabindex='0']") == ["B1–B2"]
  for _ in 0..8 { tab.press("h") }

  expect tab.is_focused(css(".finished h2"))
  tab.click("Clear")
  expect seen(tab, ":focus") == ["B1–B2"] and tab.is_focused(gap("2-3"))
}

test "flags and labels go round with the board, and the strands keep their colors" {
  tab = open_kolam(two_garlands)
  tab.click(flags_switch)
  tab.click(labels_switch)
  for _ in 0..2 { tap(tab, "A1–B1") }

  (flagged, colors) = (css(".gap[aria-label*='would close']"), line_colors(tab))
  warning = "open, turns would close a loop"
  expect tab.name_of(flagged)
    == "Between A1 and A2 (clue 1): {warning}, strand A at upper left, strand A at upper right"
  rotate(tab)
  expect tab.name_of(flagged)
    == "Between B1 (clue 1) and C1: {warning}, strand A at upper right, strand A at lower right"
  expect holding(tab, "turns") == ["C1–C2"] and seen(tab, ".flag") == ["B1–C1"]
  expect line_colors(tab) == colors and tab.texts(css(".label")).sorted() == ["A", "A", "B", "B"]
}

test "a marked crossing's arrow, its count and a refused move are given as the board lies" {
  tab = open_kolam(pinwheel)
  click_gaps(tab, "2-1 4-1")
  tab.press("p")
  click_gaps(tab, "2-1")
  count = tab.texts(css(".board .tally"))
  for (mark, heading, refused) in [
    ("C2 and C3", "down and to the right", "C1 and C2"),
    ("A3 and B3", "down and to the left", "B3 and C3"),
    ("A1 and A2", "up and to the left", "A2 and A3"),
  ] {
    rotate(tab)
    expect tab.name_of(gap("4-1")) == "Between {mark}: marked crossing, 1 going {heading}"
    expect tab.texts(css(".message .sr-only")) == ["Between {refused}."]
    expect tab.count(css(".board .route")) == 1 and tab.texts(css(".board .tally")) == count
  }
}

// The two dots in a gap's name, without their clues.
fn dots_in(name: Str) -> Text {
  name.cut(':').0
    .split(' ')
    .list()
    .filter(word => word[0] is 'A'..='G' and word.size == 2)
    .join("–")
}

// Fish Pond is wider than it's tall, and has no dots in its corners.
test "a screen reader hears each gap where it's seen, and reads the board from the top left" {
  tab = open_kolam(fish_pond)
  rotate(tab, times: each(0..4))
  expect gap_names(tab).map(name => dots_in(name)) == seen(tab, ".gap .seed")
  for part in [".gap .seed", ".flour"] {
    places = tab.bounding_boxes(css(".board {part}")).map(middle).map(at => (at.y.round(), at.x))
    expect places.size > 5 and places == places.sorted()
  }
}

test "a tap lands in the gap under it, however the board lies, and is saved in that gap" {
  set_time_limit(120s)
  tab = open_kolam(mango_leaves)
  var rng = random.new(each(0..2))
  for quarters in 1..=4 {
    rotate(tab, times: quarters)
    (before, open) = (holding(tab, "crossing"), holding(tab, "open"))
    chosen = open[rng.below(open.size)]
    tap(tab, chosen)
    expect holding(tab, "crossing") == (before + [chosen]).sorted()

    names = gap_names(tab)
    tab.reload()
    rotate(tab, times: quarters)
    expect gap_names(tab) == names
    tab.reload()
  }
}
