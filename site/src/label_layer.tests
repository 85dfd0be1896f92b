import random
import test_tabs { BrowserTab, css }
import ./grid { Coordinate, Point }
import ./helpers {
  click_gaps, flags_switch, gap, labels_switch, line_colors, mark_at, open_kolam, stored_save,
}
import ./model
import ./samples { inked_attempt, jasmine, jasmine_gaps, kolam_at, pinwheel, pongal, two_garlands }

with test_tabs

fn open_labeled(id: Str) -> BrowserTab {
  tab = open_kolam(id)
  tab.click(labels_switch)
  tab
}

// A label as it's drawn: the gap that it's nearest, and which way it lies from there.
data Drawn { label: Text, gap: Point, across: Int, down: Int }

fn drawn_labels(tab: BrowserTab) -> List<Drawn> {
  var all = List<Drawn>()
  for i, label in tab.texts(css(".label")) {
    transform = tab.attribute(css(".label:nth-child({i + 1})"), "transform") else ""
    [x, y] = transform[10..transform.size - 1].split(' ').list().filter_map(word => word.to_float())
      else panic("{transform} isn't a translation")
    [column, row] =
      [x, y].map(it => (it / 50.0).round().to_int_clamped(0, 14)) else panic("not two")
    all.push(Drawn {
      label,
      gap: Point { x: Coordinate(column), y: Coordinate(row) },
      across: if x > F64(50 * column) { 1 } else { -1 },
      down: if y > F64(50 * row) { 1 } else { -1 },
    })
  }

  all
}

// For each label, the gaps where it's drawn, as in "2-3 4-3".
fn pairs(tab: BrowserTab) -> List<Text> {
  var gaps = Map<Text, List<Text>>()
  for it in drawn_labels(tab) {
    gaps.get_or_insert(it.label, []).push("{it.gap.x}-{it.gap.y}")
  }

  gaps.values().map(names => names.sorted().join(" ")).sorted()
}

test "the labels follow Jasmine's one strand, and go when it closes" {
  tab = open_labeled(jasmine)
  expect pairs(tab).is_empty()
  click_gaps(tab, "3-2")
  expect pairs(tab) == ["2-3 4-3"]
  click_gaps(tab, "2-3 4-3")
  expect pairs(tab) == ["3-4 3-4"]
  click_gaps(tab, "3-4")
  expect tab.is_visible("One unbroken line") and tab.count(css(".label")) == 0
}

test "a closed loop has no label" {
  tab = open_labeled(jasmine)
  click_gaps(tab, "3-2 3-2")
  expect tab.count(css(".loop")) == 1 and pairs(tab) == ["2-3 4-3"]
}

test "the switch starts off, and is remembered, apart from the other one" {
  tab = open_kolam(two_garlands)
  click_gaps(tab, "3-2 2-3 4-3 3-4")
  expect not tab.is_checked(labels_switch) and tab.count(css(".label")) == 0
  tab.click(labels_switch)
  expected: List<Text> = ["1-2 4-5", "1-4 4-1", "2-1 5-4", "2-5 5-2"]
  expect pairs(tab) == expected
  tab.reload()
  expect tab.is_checked(labels_switch) and pairs(tab) == expected
  expect not tab.is_checked(flags_switch)
  tab.click(labels_switch)
  expect tab.count(css(".label")) == 0
}

test "the switch changes no mark, and leaves the hint, Undo and Redo as they were" {
  tab = open_kolam(two_garlands)
  click_gaps(tab, "2-1 4-1")
  tab.click("Undo")
  tab.click("Hint")
  for _ in 0..3 {
    tab.click(labels_switch)
    expect tab.count(css(".ring")) == 1 and tab.count(css(".gap.open")) == 11
  }

  tab.click("Redo")
  expect mark_at(tab, "4-1") == "crossing"
  for _ in 0..2 { tab.click("Undo") }

  expect tab.count(css(".gap.open")) == 12 and tab.is_disabled("Undo")
}

test "Pongal has 16 pairs of labels when it's blank, and 62 with every gap across crossed" {
  tab = open_labeled(pongal)
  for (strands, moves) in [(16, []), (62, kolam_at(pongal).puzzle.start.open_gaps())] {
    for point in moves.filter(point => point.y % 2 == 1) { tab.click(gap("{point.x}-{point.y}")) }

    shown = tab.texts(css(".label"))
    expect shown.size == 2 * strands
    expect shown.all(label => shown.count(other => other == label) == 2)
  }
}

test "a click on a label goes to the gap beneath" {
  tab = open_labeled(jasmine)
  click_gaps(tab, "3-2")
  expect tab.count(css(".label[transform='translate(123 127)']")) == 1
  tab.point_at(css(".board"), 123.0, 127.0)
  tab.pointer_down()
  tab.pointer_up()
  expect mark_at(tab, "2-3") == "crossing"
}

test "the saved picture is the same with the switch on" {
  pictures = [open_labeled(jasmine), open_kolam(jasmine, browser: "other")].map(tab => {
    click_gaps(tab, jasmine_gaps)
    tab.click("Save picture")
    tab.downloads()[0].text()
  })

  expect pictures[0] == pictures[1]
}

test "a gap's name goes on, after any warning, to give each label there and where it lies" {
  tab = open_labeled(jasmine)
  click_gaps(tab, "3-2 2-3 4-3")
  ends = ", strand A at upper left, strand A at upper right"
  expect tab.texts(css(".label")) == ["A", "A"]
  expect tab.name_of(gap("3-4")) == "Between B2 and B3: open{ends}"
  tab.click(flags_switch)
  expect mark_at(tab, "3-4") == "open, turns would close a loop{ends}"
  tab.click(labels_switch)
  expect mark_at(tab, "3-4") == "open, turns would close a loop"
}

test "a screen reader hears just the labels that are drawn, in each of the four corners" {
  tab = open_labeled(pinwheel)
  click_gaps(tab, "2-1 4-5")
  drawn = drawn_labels(tab).sorted_by(end => (end.down, end.across))
  expect drawn.count(end => end.gap == Point { x: 3, y: 2 }) == 4
  for point in kolam_at(pinwheel).answer.shape.gaps {
    here = drawn.filter(end => end.gap == point).map(end => {
      row = if end.down < 0 { "upper" } else { "lower" }
      "{end.label} at {row} {if end.across < 0 { "left" } else { "right" }}"
    })

    heard = mark_at(tab, "{point.x}-{point.y}").split_text(", strand ").list()
    expect heard[1..].join("; ") == here.join("; ")
  }
}

// The model's ends, from the marks that were saved. Each has its strand's number for a label.
fn model_ends(tab: BrowserTab, id: Str) -> List<Drawn> {
  save = stored_save(tab) else ""
  ink = (save.cut_text(`"letters":"`).1 else "").cut('"').0
  figure = inked_attempt(id, ink).figure
  quarters = model.quarters(figure)
  var all = List<Drawn>()
  for i, step in figure.steps() {
    for (from, to) in [(step.from, step.to), (step.to, step.from)] {
      if figure.at(from) != :open or not quarters[i].is_led_through { continue }
      label = "{quarters[i].strand}"
      all.push(Drawn { label, gap: from, across: to.x - from.x, down: to.y - from.y })
    }
  }

  all
}

test "after each move, Undo, Redo, Clear and reload, two ends match just when a strand joins them" {
  tab = open_labeled(pinwheel)
  open = kolam_at(pinwheel).puzzle.start.open_gaps()
  var rng = random.new(each(0..4))
  for _ in 0..20 {
    match rng.below(10) {
      0 => tab.reload()
      1 => if tab.is_enabled("Clear") { tab.click("Clear") }
      2 | 3 => tab.press("ctrl+z")
      4 => tab.press("ctrl+shift+z")
      else => {
        point = open[rng.below(open.size)]
        tab.press_in(gap("{point.x}-{point.y}"), ["x", "o", "delete"][rng.below(3)])
      }
    }

    [drawn, expected] = [drawn_labels(tab), model_ends(tab, pinwheel)].map(ends => {
      ends.sorted_by(end => (end.gap.index(), end.down, end.across))
    }) else panic("not two")

    expect drawn.size == expected.size
    for i, end in drawn {
      expect Drawn { ..end, label: expected[i].label } == expected[i]
      expect drawn.map(other => other.label == end.label)
        == expected.map(other => other.label == expected[i].label)
    }
  }
}

test "a strand that a move doesn't touch keeps its label and its color in a second tab" {
  first = open_labeled(two_garlands)
  second = open_kolam(two_garlands)
  click_gaps(first, "2-1")
  color = line_colors(first)[4]
  for target in [
    gap("4-5"), gap("4-3"), gap("5-4"), "Undo", "Undo", "Undo", "Pencil", gap("4-5"), "Rub out",
  ] {
    first.click(target)
    for tab in [first, second] {
      expect mark_at(tab, "4-1").contains("strand B at upper left") and line_colors(tab)[4] == color
    }
  }
}

test "two tabs that open together keep the same colors and labels, whichever of them is played" {
  tabs = [open_labeled(two_garlands), open_kolam(two_garlands)]
  names = "2-1 4-1 1-2 3-2 5-2 2-3 4-3 1-4 3-4 5-4 2-5 4-5".split(' ').list()
  var rng = random.new(each(0..4))
  for _ in 0..20 {
    playing = rng.below(2)
    (tab, other) = (tabs[playing], tabs[1 - playing])

    // The tab that follows is usually out of sight.
    tab.show()
    other.hide()
    if rng.below(3) > 0 {
      click_gaps(tab, names[rng.below(names.size)])
    } else {
      tab.press(["h", "p", "k", "r", "g", "ctrl+z", "ctrl+shift+z"][rng.below(7)])
    }

    other.show()
    expect line_colors(other) == line_colors(tab) and drawn_labels(other) == drawn_labels(tab)
  }
}
