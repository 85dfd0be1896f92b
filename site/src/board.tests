import random
import test_tabs { css }
import ./attempt { Attempt }
import ./figure { Mark }
import ./helpers {
  click_gaps, flags_switch, gap, has_points, mark_at, open_kolam, open_with_marks, piece_of_line,
}
import ./returns
import ./samples { blank_attempt, ink_of, pinwheel, two_garlands }

with test_tabs

test "a gap goes from open to a crossing to turns, and the other way by a right click" {
  tab = open_kolam(two_garlands)
  for expected in ["crossing", "turns", "open"] {
    tab.click(gap("2-1"))
    expect tab.name_of(gap("2-1")) == "Between A1 and B1 (clue 3): {expected}"
  }

  tab.right_click(gap("2-1"))
  expect mark_at(tab, "2-1") == "turns"
}

test "the keyboard moves between gaps and settles them" {
  tab = open_kolam(two_garlands)
  tab.press_in(gap("4-3"), "x")
  expect mark_at(tab, "4-3") == "crossing"
  tab.press("left")
  tab.press("o")
  expect mark_at(tab, "2-3") == "turns"
  tab.press("backspace")
  expect mark_at(tab, "2-3") == "open"
  expect tab.attribute(css(".gap[tabindex='0']"), "id") == "gap-2-3"
}

test "a marked crossing can't be changed" {
  tab = open_kolam(pinwheel)
  tab.click(gap("4-1"))
  tab.press_in(gap("4-1"), "o")
  expect mark_at(tab, "4-1") == "marked crossing, 1 going up and to the right"
  expect tab.count(css(".board .return.broken")) == 0
}

test "the rules' pictures keep the rules" {
  tab = open_kolam(two_garlands)
  expect tab.texts(css(".rules .clue.met")) == ["2", "2"]
  expect tab.texts(css(".rules .tally")) == ["1", "2"]
}

test "each arrow key moves its own way, and the browser keeps its shortcuts" {
  tab = open_kolam(two_garlands)
  tab.focus(gap("2-3"))
  for (key, reached) in [("up", "3-2"), ("right", "5-2"), ("down", "4-3"), ("left", "2-3")] {
    tab.press(key)
    expect tab.is_focused(gap(reached))
  }

  tab.press("ctrl+x")
  expect mark_at(tab, "2-3") == "open"
  tab.press("enter")
  expect mark_at(tab, "2-3") == "crossing"
}

// Only the arrow keys, Undo and Redo are meant to repeat.
test "holding a key does just what one press does" {
  (place, key) = (each("2-1", "4-1"), each("h", "x", "o", "enter", "space", "delete", "backspace"))
  (pressed, held) = (open_kolam(pinwheel), open_kolam(pinwheel, browser: "other"))
  pressed.press_in(gap(place), key)
  held.focus(gap(place))
  held.key_down(key)
  for _ in 0..3 {
    held.key_repeat(key)
    expect held.screen() == pressed.screen() and mark_at(held, place) == mark_at(pressed, place)
  }
}

test "an arrow key, Undo and Redo go on for as long as they're held" {
  tab = open_kolam(two_garlands)
  click_gaps(tab, "1-2 3-2 5-2")
  tab.key_down("left")
  tab.key_repeat("left")
  tab.key_up("left")
  expect tab.is_focused(gap("1-2"))

  for (modifier, open_gaps) in [("ctrl", 11), ("shift", 9)] {
    tab.key_down(modifier)
    tab.key_down("z")
    tab.key_repeat("z")
    tab.key_up("z")
    expect tab.count(css(".gap.open")) == open_gaps
  }
}

test "a strand reaches the middle of a crossing, and bends short of a pair of turns" {
  tab = open_kolam(two_garlands)

  // This path runs from the top of the first dot, at (50, 50), to the gap on its right.
  path = piece_of_line(0)
  tab.click(gap("2-1"))
  expect has_points(tab, path, "50.0,14.6 100.0,50.0")
  tab.click(gap("2-1"))
  expect has_points(tab, path, "50.0,14.6 85.4,50.0")
}

// The proofs end at the functions that the views call. These tests read back what's then drawn.
fn pinwheel_at_random(seed: Int) -> Attempt {
  var attempt = blank_attempt(pinwheel), rng = random.new(seed)
  for point in attempt.figure.open_gaps() { attempt.set(point, Mark.all[rng.below(3)]) }

  attempt
}

test "with marks at random, each loop glows, and each flag is drawn in its gap" {
  attempt = pinwheel_at_random(each(0..24))
  (figure, tab) = (attempt.figure, open_with_marks(pinwheel, ink_of(attempt)))
  loops = strands.separate_loops(figure)
  expect tab.count(css(".loop")) == loops.size
  expect loops.all(steps => tab.count(css(".loop[d='{curves.path(figure, steps)}']")) == 1)

  tab.click(flags_switch)
  flagged = flags.flagged_moves(figure)
  expect tab.count(css(".flag")) == flagged.size
  for move in flagged {
    sketch = curves.gap_path(figure.having(move.gap, move.choice), move.gap)
    expect tab.count(css(".flag[transform='{curves.placed_at(move.gap)}'] + [d='{sketch}']")) == 1
    choice = if move.choice == :crossing { "a crossing" } else { "turns" }
    expect mark_at(tab, "{move.gap.x}-{move.gap.y}").contains("{choice} would close a loop")
  }
}

test "with marks at random, a marked crossing is red just when its numbers show why" {
  attempt = pinwheel_at_random(each(0..24))
  tab = open_with_marks(pinwheel, ink_of(attempt))
  for clue in attempt.kolam.puzzle.return_clues {
    tab.click(gap("{clue.gap().x}-{clue.gap().y}"))
    route = returns.route(attempt.figure, clue.leaving)
    expect tab.attribute(css(".board .route"), "d") == curves.path(attempt.figure, route.steps)
    expect tab.texts(css(".board .tally")) == List.filled_by(route.passed.size, i => "{i + 1}")

    mark = ".board .return[transform='{curves.placed_at(clue.gap())}']"
    is_met = route.has_returned and route.passed.size == clue.count
    has_room = not route.has_returned and route.passed.size < clue.count
    expect tab.count(css("{mark}.met")) == Int(is_met)
    expect tab.count(css("{mark}.broken")) == Int(not is_met and not has_room)
  }
}

test "a crossing can be flagged too, beside a pair of turns" {
  tab = open_with_marks(two_garlands, "xoxx...o....")
  tab.click(flags_switch)
  expect tab.count(css(".flag")) == 3
  expect mark_at(tab, "2-3") == "open, a crossing would close a loop"
  expect has_points(tab, ".flag[transform='translate(100 150)'] + .sketch", "100.0,150.0")
  expect mark_at(tab, "5-2") == "open, turns would close a loop"
  expect has_points(
    tab,
    ".flag[transform='translate(250 100)'] + .sketch",
    "250.0,85.4 250.0,114.6",
  )
}
