// Trials, as a player meets them.
import random
import test_tabs { css, role }
import ./helpers {
  address_of, click_gaps, flags_switch, gap, gap_names, guessed_crossing, guessed_turns, has_trial,
  labels_switch, line_colors, mark_at, marks_on, open_garlands_trial, open_kolam, pencil_crossing,
}
import ./samples { clay_lamp, jasmine, pinwheel, two_garlands }

with test_tabs

const in_ink = "That mark is in ink, so it can’t be changed until the trial ends."

test "during a trial, a tap or a key on ink changes nothing and says why, and Hint and Clear are off" {
  tab = open_kolam(two_garlands)
  click_gaps(tab, "3-2 2-3 4-3 3-4")
  expect tab.texts(css("dd")) == ["8", "4"]
  tab.click("Pencil")
  expect tab.texts(role(:status)) == ["You’re in pencil. Your next mark will be the guess."]
  match each("tap", "right click", "o", "delete") {
    "tap" => tab.click(gap("2-3"))
    "right click" => tab.right_click(gap("2-3"))
    key => tab.press_in(gap("2-3"), key)
  }

  expect mark_at(tab, "2-3") == "crossing" and tab.is_visible(in_ink)
  before = tab.screen()
  tab.press("h")
  tab.press("p")
  expect tab.screen() == before and tab.is_disabled("Hint") and tab.is_disabled("Clear")

  click_gaps(tab, "1-2")
  expect mark_at(tab, "1-2") == guessed_crossing and not tab.is_visible(in_ink)
  expect tab.texts(css(".board .clue.broken")) == ["1"] and tab.texts(css("dd")) == ["7", "5"]
}

test "Rule out the guess inks the other choice, and one Undo brings the trial back" {
  tab = open_garlands_trial()
  expect marks_on(tab, ["1-2", "2-1"]) == [guessed_crossing, pencil_crossing]
  during = gap_names(tab)
  if each(true, false) { tab.click("Rule out the guess") } else { tab.press("g") }
  expect marks_on(tab, ["1-2", "2-1"]) == ["turns", "open"] and not has_trial(tab)
  expect tab.count(css(".gap.open")) == 7 and tab.count(css(".broken, .loop")) == 0
  tab.click("Undo")
  expect gap_names(tab) == during and has_trial(tab)
}

test "Rub out leaves the ink, and Keep inks the pencil marks, right or wrong" {
  (tab, uses_keys) = (open_garlands_trial(), each(true, false))
  if uses_keys { tab.press("r") } else { tab.click("Rub out") }
  expect marks_on(tab, ["3-2", "2-3", "4-3", "3-4"]).all(mark => mark == "crossing")
  expect tab.count(css(".gap.open")) == 8 and not has_trial(tab)

  tab.click("Undo")
  if uses_keys { tab.press("k") } else { tab.click("Keep") }
  expect gap_names(tab).count(name => name.ends_with(": crossing")) == 6 and not has_trial(tab)
  expect tab.texts(css(".board .clue.broken")) == ["1"]
  click_gaps(tab, "2-3")
  expect mark_at(tab, "2-3") == "turns"
}

test "a trial starts from the choice that a hint rules out, and a pencil mark can finish the kolam" {
  tab = open_kolam(jasmine)
  tab.click("Hint")
  tab.click("Pencil")
  expect tab.count(css(".ring, .sketch, .hint")) == 0 and mark_at(tab, "3-2") == guessed_turns
  expect tab.count(css(".loop")) == 1 and tab.texts(css("dd")) == ["3", "2"]
  tab.click("Rule out the guess")
  expect mark_at(tab, "3-2") == "crossing"

  tab.click("Pencil")
  click_gaps(tab, "2-3 4-3 3-4")
  tab.press("p")
  expect tab.is_visible("One unbroken line") and tab.count(css(".tracing")) == 1
  expect not has_trial(tab) and not tab.is_visible("Pencil")
  tab.press("ctrl+z")
  expect marks_on(tab, ["3-2", "2-3", "4-3", "3-4"])
    == ["crossing", guessed_crossing, pencil_crossing, "open"]
  expect has_trial(tab) and tab.is_focused(gap("3-4"))
}

test "a hint about a mistake just goes when a trial starts" {
  tab = open_kolam(two_garlands)
  click_gaps(tab, "5-4")
  tab.click("Hint")
  before = gap_names(tab)
  tab.press("p")
  expect tab.count(css(".ring")) == 0 and gap_names(tab) == before
  expect tab.is_disabled("Rule out the guess")
}

test "starting a trial and each pencil move are a step each for Undo and Redo" {
  tab = open_kolam(clay_lamp)
  click_gaps(tab, "2-1")
  tab.click("Pencil")
  click_gaps(tab, "4-1 1-2")
  for (open_gaps, is_on) in [(10, true), (11, true), (11, false), (12, false)] {
    tab.click("Undo")
    expect (tab.count(css(".gap.open")), has_trial(tab)) == (open_gaps, is_on)
  }

  for _ in 0..4 { tab.click("Redo") }

  expect marks_on(tab, ["2-1", "4-1", "1-2"]) == ["crossing", guessed_crossing, pencil_crossing]
}

test "Keys lists a key for Pencil, for each ending and for Rotate" {
  tab = open_kolam(two_garlands)
  tab.click(css("summary"))
  expect tab.texts(css("details dt"))[3..]
    == ["Pencil", "Keep", "Rub out", "Rule out the guess", "Rotate"]
  expect tab.texts(css("details dd"))[3..] == ["P", "K", "R", "G", "Q"]
}

test "Pencil takes the focus from a button that a trial's start or end removes or turns off" {
  (keys_before, button, key) = each(
    ("", "Pencil", "enter"),
    ("", "Hint", "p"),
    ("", "Clear", "p"),
    ("p ctrl+z", "Redo", "enter"),
    ("p ctrl+z", "Redo", "p"),
    ("h p", "Keep", "enter"),
    ("h p", "Rub out", "space"),
    ("h p", "Rule out the guess", "enter"),
    ("h p", "Keep", "ctrl+z"),
    ("p k", "Hint", "ctrl+z"),
  )
  tab = open_kolam(two_garlands)
  click_gaps(tab, "3-2")
  for earlier in keys_before.words() { tab.press(earlier) }

  had_trial = has_trial(tab)
  tab.press_in(button, key)
  expect has_trial(tab) != had_trial and tab.is_focused("Pencil")
}

test "Pencil takes the focus from Undo, when a trial's start was the last step to undo" {
  tab = open_kolam(two_garlands)
  tab.press("p")
  tab.press_in("Undo", "enter")
  expect not has_trial(tab) and tab.is_focused("Pencil")
}

test "the focus stays on anything else while a trial starts and ends" {
  tab = open_kolam(two_garlands)
  click_gaps(tab, "3-2")
  target = each(gap("5-4"), "Undo", labels_switch)
  tab.focus(target)
  for key in ["p", "k", "ctrl+z", "r"] {
    tab.press(key)
    expect tab.is_focused(target)
  }
}

test "when ruling out the guess finishes the kolam, the focus goes to its panel, and back to the gap" {
  tab = open_kolam(jasmine)
  click_gaps(tab, "3-2 2-3 4-3")
  tab.press("p")
  tab.right_click(gap("3-4"))
  tab.press_in("Rule out the guess", "enter")
  expect tab.is_focused(css(".finished h2"))
  tab.press_in("Undo", "enter")
  expect mark_at(tab, "3-4") == guessed_turns and tab.is_focused(gap("3-4"))
}

test "holding Enter on an ending doesn't start another trial" {
  tab = open_garlands_trial()
  tab.focus("Rub out")
  tab.key_down("enter")
  for _ in 0..3 {
    tab.key_repeat("enter")
    expect not has_trial(tab) and tab.is_focused("Pencil")
  }
}

test "the guess keeps its age through a change and a reload, and ruling it out isn't checked" {
  tab = open_kolam(two_garlands)
  tab.click("Pencil")
  expect tab.is_disabled("Rule out the guess")
  click_gaps(tab, "4-3 4-5 2-1 4-3")
  expect mark_at(tab, "4-3") == guessed_turns
  tab.reload()
  click_gaps(tab, "4-3")
  expect marks_on(tab, ["4-3", "4-5", "2-1"]) == ["open", guessed_crossing, pencil_crossing]
  tab.click("Rule out the guess")
  expect mark_at(tab, "4-5") == "turns" and tab.count(css(".gap.open")) == 11
  expect tab.texts(css(".board .dot[transform='translate(150 250)'] .broken")) == ["3"]
  tab.click("Hint")
  expect tab.is_visible("Open it")
  expect tab.attribute(css(".ring"), "transform") == "translate(200 250)"
}

test "a marked crossing counts along pencil, and a second tab follows the trial and can end it" {
  tab = open_kolam(pinwheel)
  tab.click("Pencil")
  click_gaps(tab, "5-2")
  expect tab.texts(css(".board .return.broken")) == ["1"]
  expect tab.texts(role(:status)) == ["The line comes back to a marked 1 too late."]
  click_gaps(tab, "4-1")
  expect tab.texts(css(".board .tally")) == ["1", "2"] and not tab.is_visible(in_ink)

  tab.focus("Keep")
  other = open_kolam(pinwheel)
  expect gap_names(other) == gap_names(tab)
  other.click("Rule out the guess")
  for it in [tab, other] {
    expect mark_at(it, "5-2") == "turns" and not has_trial(it) and it.is_focused("Pencil")
    expect it.texts(css(".board .return.met")) == ["1"]
  }
}

test "a trial waits with its own kolam" {
  tab = open_garlands_trial()
  during = gap_names(tab)
  tab.visit(address_of(clay_lamp))
  click_gaps(tab, "2-1")
  expect mark_at(tab, "2-1") == "crossing" and not has_trial(tab)
  tab.visit(address_of(two_garlands))
  expect gap_names(tab) == during and has_trial(tab)
}

test "Rub out leaves the marks that the trial began with, whatever two tabs have done since" {
  (first, second) = (open_kolam(two_garlands), open_kolam(two_garlands))
  click_gaps(first, "3-2 1-2 1-2")
  at_start = gap_names(first)
  first.press("p")

  // The reload leaves nothing from before the trial to undo.
  first.reload()
  var rng = random.new(each(0..6))
  for _ in 0..16 {
    tab = [first, second][rng.below(2)]
    match rng.below(10) {
      0 => tab.reload()
      1 | 2 => tab.press("ctrl+z")
      3 => {
        // What's redone may be one of the endings below.
        tab.press("ctrl+shift+z")
        if not has_trial(tab) { tab.press("ctrl+z") }
      }
      4 => tab.press(["h", "p"][rng.below(2)])
      5 => if tab.is_enabled("Rule out the guess") {
        tab.press(["k", "r", "g"][rng.below(3)])
        tab.press("ctrl+z")
      }
      else => tab.click(gap(["3-2", "1-2", "2-1", "4-1", "2-3"][rng.below(5)]))
    }
  }

  expect gap_names(first) == gap_names(second)
  second.click("Rub out")
  expect gap_names(first) == at_start and gap_names(second) == at_start
}

// test/gray.py looks at how they're drawn.
test "each pencil mark has a square, and the guess has the solid one" {
  tab = open_garlands_trial()
  squares = ".board .pencil"
  expect tab.count(css(squares)) == 2
  expect tab.attribute(css("{squares}.guess"), "transform") == "translate(50 100)"
  expect tab.attribute(css("{squares}:not(.guess)"), "transform") == "translate(100 50)"
  tab.press_in(gap("1-2"), "delete")
  expect tab.count(css(squares)) == 1
  expect tab.attribute(css("{squares}.guess"), "transform") == "translate(100 50)"
  tab.click("Keep")
  expect tab.count(css("{squares}, .board .guess-edge")) == 0
}

test "the same marks get the same colors, labels, flags, clues and words in pencil as in ink" {
  (inked, penciled) = (open_kolam(pinwheel), open_kolam(pinwheel, browser: "other"))
  penciled.press("p")
  seed = each(0..6)
  shown = [inked, penciled].map(tab => {
    tab.click(flags_switch)
    tab.click(labels_switch)
    var rng = random.new(seed)
    for _ in 0..6 {
      tab.click(gap(["2-1", "1-2", "3-2", "5-2", "1-4", "4-5"][rng.below(6)]))
    }

    tab.click(gap("2-3"))
    names = gap_names(tab).map(name => name.replace(", in pencil", "").replace(", the guess", ""))
    parts = [
      ".label", ".flag", ".loop", ".board .met", ".board .broken", ".board .tally", ".status-card",
    ]
    (line_colors(tab), names, parts.map(part => tab.texts(css(part))))
  })

  expect has_trial(penciled) and shown[0] == shown[1]
}
