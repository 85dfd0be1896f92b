// Saving, as a player meets it. save.tests has the saves that are damaged.
import random
import test_tabs { BrowserTab, css, open_blank_tab, role }
import ./helpers {
  Entry, address_of, click_gaps, cut_short, gap, has_drawn_tile, has_trial, labels_switch, mark_at,
  marks_on, open_kolam, open_with_marks, save_areas, save_of, store_save, stored_save,
}
import ./samples { clay_lamp, jasmine, jasmine_gaps, pinwheel, two_garlands }

with test_tabs

test "each kolam's marks outlast a reload" {
  tab = open_kolam(two_garlands)
  click_gaps(tab, "2-1 4-1 4-1 1-2")
  tab.click("Undo")
  tab.visit(address_of(clay_lamp))
  expect mark_at(tab, "2-1") == "open"
  tab.visit(address_of(two_garlands))
  expect ["2-1", "4-1", "1-2"].map(name => mark_at(tab, name)) == ["crossing", "turns", "open"]
}

test "an id with a leading zero is the same kolam, with the same marks" {
  tab = open_kolam("0{pinwheel}")
  expect tab.texts(css("h1")) == ["Pinwheel"]
  click_gaps(tab, "3-2")
  tab.visit(address_of(pinwheel))
  expect mark_at(tab, "3-2") == "crossing" and tab.count(css(".gap.open")) == 7
}

test "a finished kolam is drawn on its tile, even after it's cleared" {
  tab = open_kolam(jasmine)
  click_gaps(tab, jasmine_gaps)
  tab.click("Clear")
  tab.click("All kolam")
  expect tab.count(css(".tile .line")) == 1
  expect has_drawn_tile(tab, jasmine)
  tab.click("Go on to Two Garlands")
  expect tab.address() == address_of(two_garlands)
}

// A crash can undo what's in these areas, but not what's in `:unsent`. test/real_crash.py has a
// real one.
fn crash(tab: BrowserTab) {
  for area in [test_tabs.TabStorageArea.local, :session, :device, :tab] {
    for key in tab.stored_keys(area) { tab.store(area, key, none, is_heard: false) }
  }

  tab.reload()
}

test "whatever has been played is all there after a crash" {
  names = jasmine_gaps.split(' ').list()
  tab = open_kolam(jasmine)
  var rng = random.new(each(0..20)), has_finished = false
  for _ in 0..10 {
    match rng.below(8) {
      0..=3 => if tab.count(css(".gap")) > 0 { tab.click(gap(names[rng.below(4)])) }
      4 => tab.press("ctrl+z")
      5 => if tab.is_enabled("Clear") { tab.click("Clear") }
      else => for _ in 0..4 { tab.press("h") }
    }

    has_finished = has_finished or tab.is_visible("One unbroken line")
  }

  before = marks_on(tab, names)
  crash(tab)
  expect marks_on(tab, names) == before
  tab.click("All kolam")
  expect tab.count(css(".tile .line")) == Int(has_finished)
}

test "two tabs on one kolam keep up with each other, and neither undoes the other's work" {
  (first, second) = (open_kolam(two_garlands), open_kolam(two_garlands))
  click_gaps(first, "2-1")
  click_gaps(second, "4-1")
  expect mark_at(second, "2-1") == "crossing" and mark_at(first, "4-1") == "crossing"
  expect first.is_disabled("Undo")
}

test "a tab that follows a move puts away its count, and it follows a switch too" {
  (first, second) = (open_kolam(pinwheel), open_kolam(pinwheel))
  counted = "From this 1, the line passes 1 gap and comes back."
  click_gaps(first, "4-1 5-2 5-2")
  expect first.is_visible(counted) and first.count(css(".board .tally")) == 1
  click_gaps(second, "3-2")
  expect first.texts(css("dd")) == ["6", "6"] and first.is_disabled("Undo")
  expect not first.is_visible(counted) and first.count(css(".board .tally")) == 0

  expect first.count(css(".label")) == 0
  second.click(labels_switch)
  expect first.is_checked(labels_switch) and first.count(css(".label")) > 0
  expect first.texts(css(".label")) == second.texts(css(".label"))
}

test "play goes on when nothing can be saved" {
  tab = open_kolam(two_garlands)
  click_gaps(tab, "2-1")
  tab.set_storage_full(true)
  click_gaps(tab, "4-1 1-2")
  expect tab.count(css(".gap.open")) == 9
}

test "marks that an earlier version saved come back in the same gaps" {
  (id, ink, crossing, turns) = each(
    ("small-1", "ox...x........", "2-3", "4-1"),
    ("day-2027-03-01", "x..o................................", "7-2", "5-4"),
  )
  tab = open_with_marks(id, ink, area: each(save_areas))
  expect (mark_at(tab, crossing), mark_at(tab, turns)) == ("crossing", "turns")
}

test "work from before saves moved to `:unsent` is played on, and isn't back once it's cleared" {
  tab = open_blank_tab()
  earlier = save_of([
    Entry { id: jasmine, ink: "xxxx", is_finished: true },
    Entry { id: two_garlands, ink: "xo.........." },
  ])
  store_save(tab, earlier, area: :local)
  tab.visit(address_of(jasmine))
  tab.click("Clear")
  tab.reload()
  expect tab.count(css(".gap.open")) == 4

  tab.visit(address_of(two_garlands))
  click_gaps(tab, "1-2")
  tab.reload()
  expect marks_on(tab, ["2-1", "4-1", "1-2"]) == ["crossing", "turns", "crossing"]
  tab.click("All kolam")
  expect has_drawn_tile(tab, jasmine) and tab.count(css(".tile .line")) == 1
  expect stored_save(tab, area: :local) == earlier
}

test "saved marks that were tampered with can't move a marked crossing" {
  ink = each("oooooooooooo", "x", "éééééé")
  tab = open_with_marks(pinwheel, ink, area: each(save_areas))
  expect tab.count(css(".gap.open")) == if ink.starts_with("o") { 0 } else { 8 }
}

const pinwheel_gaps: List<Text> = ["2-1", "1-2", "3-2", "5-2", "1-4", "3-4", "5-4", "4-5"]

// A gap's name goes on to give its flags and labels, which the switches change.
fn marks_and_trial(tab: BrowserTab) -> (List<Text>, Bool) {
  (marks_on(tab, pinwheel_gaps).map(name => "{name.cut(',').0}"), has_trial(tab))
}

fn press_something(tab: BrowserTab, edit rng: random.Rng) {
  name = pinwheel_gaps[rng.below(3)]
  match rng.below(8) {
    0 => click_gaps(tab, [name, "4-1"][rng.below(2)])
    1 | 2 => tab.press_in(gap(name), ["x", "o", "delete", "left"][rng.below(4)])
    3 => if tab.is_enabled("Clear") { tab.click("Clear") }
    4 => tab.click(css(".play label:nth-of-type({1 + rng.below(2)}) input"))
    else => tab.press(["h", "p", "k", "r", "g", "q", "ctrl+z", "ctrl+shift+z"][rng.below(8)])
  }
}

test "what's saved changes exactly when the marks or the trial do, and so does the warning" {
  (save, warnings) = each(
    (none, 0),
    (some(save_of([Entry { id: jasmine, ink: "x..." }])), 0),
    (some("garbage"), 1),
    (some(cut_short([Entry { id: jasmine, ink: "x..." }])), 1),
  )

  tab = open_kolam(pinwheel)
  var rng = random.new(each(0..3))
  for _ in 0..30 {
    // Writing the same marks again wouldn't show, so each press starts from a save without them.
    store_save(tab, save)
    before = marks_and_trial(tab)
    press_something(tab, edit rng)
    is_same = marks_and_trial(tab) == before
    expect (stored_save(tab) == save) == is_same
    expect tab.count(role(:alert)) == if is_same { warnings } else { 0 }
  }
}
