import test_tabs { css }
import ./helpers { click_gaps, flags_switch, gap_names, has_points, mark_at, open_kolam }
import ./samples { blank_attempt, clay_lamp, jasmine, marigold, pinwheel, two_garlands }

with test_tabs

test "a hint shows the loop that a choice would close, and a second press makes the other choice" {
  tab = open_kolam(clay_lamp)

  // This is all that the numbers settle. Turns in the last gap would leave two loops.
  click_gaps(tab, "2-1 4-1 1-2 3-2 5-2 2-3 1-4 1-4 3-4 5-4 5-4 2-5 4-5")
  tab.click("Hint")
  expect tab.texts(css(".hint"))
    == ["With turns in the ringed gap, the red loop would close too soon. So it holds a crossing."]
  expect tab.attribute(css(".ring"), "transform") == "translate(200 150)"
  expect tab.count(css(".loop")) == 1 and mark_at(tab, "4-3") == "open"
  tab.click("Settle it")
  expect tab.is_visible("One unbroken line") and tab.is_disabled("Hint")
  expect tab.count(css(".loop")) == 0
}

test "a hint points at the dot whose clue decides a gap" {
  tab = open_kolam(two_garlands)
  tab.press("h")
  expect tab.texts(css(".hint")) == [
    "With turns in the ringed gap, the glowing 3 would have too few crossings. So it holds a crossing.",
  ]
  expect tab.attribute(css(".board .clue-glow"), "transform") == "translate(150 50)"
  tab.press("h")
  expect mark_at(tab, "2-1") == "crossing"
}

test "H shows a hint and no more, however long it's held" {
  tab = open_kolam(jasmine)
  tab.key_down("h")
  for _ in 0..10 { tab.key_repeat("h") }

  tab.key_up("h")
  expect tab.count(css(".gap.open")) == 4 and tab.is_visible("Settle it")
}

test "a hint finds a wrong mark that breaks no rule yet" {
  tab = open_kolam(two_garlands)
  click_gaps(tab, "2-1 5-4")
  expect tab.count(css(".broken")) == 0
  tab.click("Hint")
  expect tab.attribute(css(".ring"), "transform") == "translate(250 200)"
  tab.click("Open it")
  expect (mark_at(tab, "2-1"), mark_at(tab, "5-4")) == ("crossing", "open")
}

test "a hint goes away when the board changes under it" {
  tab = open_kolam(two_garlands)
  click_gaps(tab, "3-2")
  tab.click("Hint")
  expect tab.count(css(".ring")) == 1
  if each(true, false) { tab.click("Undo") } else { click_gaps(tab, "3-4") }
  expect tab.count(css(".ring")) == 0 and tab.is_visible("Hint")
}

test "a hint stays through K with no trial, but goes on Ctrl+Z with nothing to undo" {
  tab = open_kolam(jasmine)
  tab.click("Hint")
  tab.press("k")
  expect tab.count(css(".ring, .hint")) == 2
  tab.press("ctrl+z")
  expect tab.count(css(".ring, .hint")) == 0 and tab.count(css(".gap.open")) == 4
}

test "a hint goes away when another tab changes the board, and the next is about the new board" {
  (tab, other) = (open_kolam(two_garlands), open_kolam(two_garlands))
  tab.click("Hint")
  expect tab.attribute(css(".ring"), "transform") == "translate(100 50)"
  click_gaps(other, "2-1")
  expect tab.count(css(".ring")) == 0
  tab.click("Hint")
  expect tab.attribute(css(".ring"), "transform") == "translate(200 50)"
}

test "hints can be followed to the end of a kolam that needs looking ahead" {
  tab = open_kolam(marigold)
  var has_looked_ahead = false
  for _ in 0..tab.count(css(".gap.open")) {
    tab.click("Hint")
    sketched = tab.count(css(".sketch:not(.ruled-out)"))
    expect tab.has_text(css(".hint"), "would force {sketched} more gap") == (sketched > 0)
    has_looked_ahead = has_looked_ahead or sketched > 0
    tab.click("Settle it")
  }

  expect has_looked_ahead and tab.is_visible("One unbroken line")
}

test "the switch flags each choice that would close a loop, and is remembered" {
  tab = open_kolam(two_garlands)
  click_gaps(tab, "2-1 1-2 3-2 5-4 5-4")
  expect tab.count(css(".flag")) == 0
  tab.click(flags_switch)
  tab.reload()
  expect tab.count(css(".flag")) == 1
  expect mark_at(tab, "4-5") == "open, turns would close a loop"
  tab.click(flags_switch)
  expect tab.count(css(".flag")) == 0 and mark_at(tab, "4-5") == "open"
}

test "a hint hides the flags, but not from a screen reader, and the switch takes them away" {
  tab = open_kolam(jasmine)
  explanation = "In a red gap, the dotted choice is the one to avoid."
  tab.click(flags_switch)
  expect tab.count(css(".flag")) == 4 and tab.is_visible(explanation)
  tab.click("Hint")
  expect tab.count(css(".flag")) == 0
  expect gap_names(tab).count(name => name.ends_with("turns would close a loop")) == 4
  tab.click("Settle it")
  expect tab.count(css(".flag")) == 3
  tab.click(flags_switch)
  expect tab.count(css(".flag")) == 0 and not tab.is_visible(explanation)
}

test "a hint sketches the choice that it rules out, and the loop as it would be" {
  tab = open_kolam(jasmine)
  tab.click("Hint")

  // Turns at (150, 100) would ring the top dot.
  expect has_points(tab, ".sketch.ruled-out", "150.0,85.4 150.0,114.6")
  expect has_points(tab, ".loop", "150.0,14.6 185.4,50.0 150.0,85.4 114.6,50.0")
}

test "a hint can reason from a full dot" {
  tab = open_kolam(two_garlands)
  click_gaps(tab, "2-1 4-1 3-2 2-3")
  tab.click("Hint")
  expect tab.has_text(
    css(".hint"),
    "a crossing in the ringed gap, the glowing 1 would have too many crossings. So it holds turns.",
  )
  expect tab.attribute(css(".ring"), "transform") == "translate(50 100)"
}

test "a hint can reason from a return count" {
  tab = open_kolam(pinwheel)
  click_gaps(tab, "3-2 3-4")
  tab.click("Hint")
  expect tab.has_text(
    css(".hint"),
    "no route would come back to the glowing mark after exactly 1 gap. So it holds turns.",
  )
  expect tab.attribute(css(".ring"), "transform") == "translate(250 100)"
  expect tab.attribute(css(".clue-glow"), "transform") == "translate(200 50)"
}

test "each hint sketches the moves of its reason, and glows along the line as they'd leave it" {
  tab = open_kolam(marigold)
  var attempt = blank_attempt(marigold)
  while hints.find_hint(attempt) is some(:deduction(found)) {
    tab.click("Hint")
    for move in [found.tried] + found.forced {
      kind = if move == found.tried { ".ruled-out" } else { ":not(.ruled-out)" }
      expect tab.count(css(".sketch{kind}[d='{curves.gap_path(found.supposed, move.gap)}']")) == 1
    }

    if found.fault is :separate_loop(steps) {
      expect tab.attribute(css(".loop"), "d") == curves.path(found.supposed, steps)
    }

    if found.fault is :wrong_return(clue) {
      steps = returns.route(found.supposed, clue.leaving).steps
      expect tab.attribute(css(".route"), "d") == curves.path(found.supposed, steps)
    }

    tab.click("Settle it")
    attempt.set(found.tried.gap, found.conclusion().choice)
  }

  expect tab.is_visible("One unbroken line")
}

test "a hint puts away the numbers along a line, which aren't about its reason" {
  tab = open_kolam(pinwheel)
  click_gaps(tab, "5-2 5-2 4-1")
  expect tab.texts(css(".board .tally")) == ["1"]
  tab.click("Hint")
  expect tab.count(css(".board .tally")) == 0
}
