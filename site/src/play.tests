import test_tabs { css, open_tab }
import ./helpers { click_gaps, mark_at, open_kolam }
import ./samples { jasmine, jasmine_gaps, pinwheel, two_garlands }

with test_tabs

test "README.md's first kolam goes as it says" {
  tab = open_tab("/")
  tab.click("Begin")
  expect tab.texts(css("h1")) == ["Jasmine"] and tab.count(css(".gap.open")) == 4
  click_gaps(tab, "3-2 3-2")
  expect tab.count(css(".loop")) == 1
  expect tab.is_visible("A loop has closed too soon, and left the rest of the line out.")
  tab.click("Undo")
  expect mark_at(tab, "3-2") == "crossing"
  click_gaps(tab, "2-3 4-3 3-4")
  expect tab.is_visible("It circles all 5 dots, crosses itself 4 times, and ends where it began.")
}

test "moves can be undone and redone, by button or by key" {
  tab = open_kolam(two_garlands)
  expect tab.is_disabled("Undo") and tab.is_disabled("Redo") and tab.is_disabled("Clear")
  click_gaps(tab, "2-1 2-1 4-1")
  tab.click("Undo")
  tab.press("ctrl+z")
  expect (mark_at(tab, "2-1"), mark_at(tab, "4-1")) == ("crossing", "open")
  tab.press("ctrl+shift+z")
  expect mark_at(tab, "2-1") == "turns"
  click_gaps(tab, "1-2")
  expect tab.is_disabled("Redo")
}

test "a click that changes nothing leaves nothing to undo" {
  tab = open_kolam(pinwheel)
  click_gaps(tab, "4-1")
  expect tab.is_disabled("Undo")
}

test "clearing keeps the marked crossings, and can be undone" {
  tab = open_kolam(pinwheel)
  click_gaps(tab, "2-1 3-2")
  tab.click("Clear")
  expect tab.count(css(".gap.open")) == 8
  tab.click("Undo")
  expect tab.count(css(".gap.open")) == 6
}

test "the last gap finishes the kolam, and Undo takes that back" {
  tab = open_kolam(jasmine)
  click_gaps(tab, "3-2 2-3 4-3")
  expect tab.count(css(".tracing")) == 0 and not tab.is_visible("One unbroken line")
  click_gaps(tab, "3-4")
  expect tab.is_visible("One unbroken line") and tab.count(css(".gap")) == 0
  expect tab.is_visible("It circles all 5 dots, crosses itself 4 times, and ends where it began.")
  tab.click("Undo")
  expect tab.count(css(".tracing")) == 0 and mark_at(tab, "3-4") == "open"
}

test "the white line is one closed stroke, through each crossing twice" {
  tab = open_kolam(jasmine)
  click_gaps(tab, jasmine_gaps)
  stroke = (tab.attribute(css(".tracing .stroke"), "d") else "").split(' ').list()
  expect stroke.count(word => word == "M") == 1 and stroke[1] == stroke[stroke.size - 1]
  for crossing in ["150.0,100.0", "100.0,150.0", "200.0,150.0", "150.0,200.0"] {
    expect stroke[2..].count(word => word == crossing) == 2
  }

  tab.click("Next: Two Garlands")
  expect tab.count(css(".gap.open")) == 12 and tab.is_disabled("Undo")
}

// test/tracing.py watches it being drawn.
test "Trace again draws the same line, and isn't a move" {
  tab = open_kolam(jasmine)
  click_gaps(tab, jasmine_gaps)
  line = tab.attribute(css(".tracing .stroke"), "d")
  tab.click("Trace again")
  expect tab.count(css(".tracing")) == 1 and tab.attribute(css(".tracing .stroke"), "d") == line
  tab.click("Undo")
  expect mark_at(tab, "3-4") == "open" and tab.count(css(".gap.open")) == 1
}

test "with reduced motion, there's no Trace again, since nothing would be traced" {
  tab = open_kolam(jasmine)
  click_gaps(tab, jasmine_gaps)
  expect tab.is_visible("Trace again")
  tab.set_reduced_motion(true)
  expect not tab.is_visible("Trace again") and tab.is_visible("Save picture")
}

test "one line that breaks a clue isn't finished" {
  tab = open_kolam(two_garlands)

  // This is an H, where the clues ask for an I.
  click_gaps(tab, "1-2 1-4 5-2 5-4 2-3 4-3 3-2 3-4 2-1 2-1 4-1 4-1 2-5 2-5 4-5 4-5")
  expect tab.count(css(".gap.open")) == 0 and tab.count(css(".tracing")) == 0
  expect tab.texts(css(".board .clue.broken")) == ["3", "1", "1", "3"]
  expect tab.texts(css(".board .clue.met")) == ["4"]
}

test "the saved picture has the dots and the line that are on the screen" {
  tab = open_kolam(jasmine)
  click_gaps(tab, jasmine_gaps)
  tab.click("Save picture")
  [file] = tab.downloads() else panic("there isn't one download")
  picture = file.body.utf8_lossy()
  expect file.name == "kolam-1.svg" and picture.contains("viewBox='0 0 440 440'")
  expect picture.split_text("<circle").list().size == 1 + 5
  expect picture.contains(tab.attribute(css(".tracing .stroke"), "d") else "no line")
}

test "turns aren't counted as crossings, and Next goes forward past a kolam that was skipped" {
  tab = open_kolam(two_garlands)
  click_gaps(tab, "2-1 4-1 3-2 2-3 4-3 3-4 2-5 4-5 1-2 1-2 1-4 1-4 5-2 5-2 5-4 5-4")
  expect tab.is_visible("It circles all 9 dots, crosses itself 8 times, and ends where it began.")
  expect tab.is_visible("Next: Clay Lamp")
  line = tab.attribute(css(".tracing .stroke"), "d")
  tab.click("All kolam")
  expect tab.attribute(css(".tile .line"), "d") == line
}
