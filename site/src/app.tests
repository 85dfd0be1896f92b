import test_tabs { css, open_blank_tab, open_tab, role, wait }
import ./helpers {
  Entry, address_of, click_gaps, finish_by_hints, open_kolam, save_areas, save_of, store_save,
}
import ./samples { jasmine, jasmine_gaps, pinwheel, pongal }

with test_tabs

test "a tile opens its kolam, and there's a way back" {
  tab = open_tab("/")
  expect tab.count(css(".tile")) == 16
  tab.click("Sparrow")
  expect tab.texts(css("hgroup")) == ["The doorstep · 6 of 16 Sparrow"]
  expect tab.count(css(".board .dot")) == 13
  tab.click("All kolam")
  expect tab.is_visible("Begin")
}

test "each kind of kolam has its own heading and caption, and the window has its title" {
  tab = open_blank_tab()
  tab.set_language("en-US")
  tab.visit(address_of(pinwheel))
  expect tab.title() == "Pinwheel · One Line Around the Dots"
  for (id, caption, heading) in [
    ("small-7", "Fresh dots · No. 7", "A small kolam"),
    ("day-2027-01-09", "Kolam of the day", "January 9, 2027"),
  ] {
    tab.visit(address_of(id))
    expect tab.texts(css("hgroup > *")) == [caption, heading]
  }
}

test "today's kolam is the same for everyone, and changes at midnight" {
  tab = open_tab("/")
  tab.click("Today’s kolam")
  expect tab.texts(css("h1")) == ["March 1, 2027"]
  other = open_tab(tab.address(), browser: "phone")
  expect other.texts(css(".board .clue")) == tab.texts(css(".board .clue"))
  tab.back()
  wait(15h + 1m)
  tab.click("Today’s kolam")
  expect tab.texts(css("h1")) == ["March 2, 2027"]
}

test "a screen reader hears that today's kolam is finished" {
  tab = open_tab("/")
  tab.click("Today’s kolam")
  finish_by_hints(tab)
  tab.click("All kolam")
  expect tab.name_of(css(".welcome a:last-child")).ends_with(", finished")
}

test "each link on the home screen is named as finished exactly when its kolam is" {
  ids = List.filled_by(16, i => "{i + 1}") + ["day-2027-03-01"]
  parity = each(0, 1)
  finished = ids.filter(id => ids.find(id).map(i => i % 2) == parity)
  entries = (finished + ["day-2027-02-28"]).map(id => Entry { id, is_finished: true })
  tab = open_tab("/")
  store_save(tab, save_of(entries))
  for id in ids {
    name = tab.name_of(css("a[href='?kolam={id}']:not(.primary)"))
    expect name.ends_with(", finished") == finished.has(id)
  }
}

test "a fresh kolam has an address of its own" {
  tab = open_tab("/")
  tab.click("Small")
  first = tab.address()
  expect first.starts_with("/?kolam=small-")
  tab.back()
  tab.click("Small")
  expect tab.address() != first
}

// picks.tests pins many more, but a browser runs the maker as JavaScript, and those tests don't.
test "an address shows the clues that it always has" {
  (id, clues) = each(
    ("day-2027-03-01", "4 2 4 4 2 2 1 5 8 5 8"),
    ("large-5", "2 2 2 2 4 4 2 2 2 2 4 8 2 8 6 6"),
    ("grand-999999", "2 3 4 4 4 3 1 4 4 4 4 3 3 2 10 12 12 2 10 5 5"),
  )
  expect open_kolam(id).texts(css(".board .clue")).join(" ") == clues
}

test "a bad address says so, and offers the book" {
  tab = open_tab("/?kolam=99")
  expect tab.has_text(role(:alert), "no kolam at that address") and tab.is_visible("Begin")
}

test "a finished fresh kolam leads to another of its size" {
  tab = open_kolam("small-1")
  finish_by_hints(tab)
  tab.click("A fresh small kolam")
  expect tab.address().starts_with("/?kolam=small-") and tab.address() != "/?kolam=small-1"
  expect tab.is_disabled("Clear") and tab.count(css(".tracing")) == 0
}

test "a finished daily kolam leads to a fresh one, which is large on a Saturday" {
  (id, offer) =
    each(("day-2027-01-09", "A fresh large kolam"), ("day-2027-01-11", "A fresh medium kolam"))
  tab = open_kolam(id)
  finish_by_hints(tab)
  expect tab.texts(css(".finished .primary")) == [offer]
}

test "after the book's last kolam, Next goes round to the first that's unfinished" {
  tab = open_kolam(jasmine)
  click_gaps(tab, jasmine_gaps)
  tab.visit(address_of(pongal))
  finish_by_hints(tab)
  expect tab.texts(css(".finished .primary")) == ["Next: Two Garlands"]
}

test "the last kolam to be finished completes the book" {
  tab = open_tab("/")
  others = List.filled_by(15, i => Entry { id: "{i + 2}", is_finished: true })
  store_save(tab, save_of(others), area: each(save_areas))
  tab.visit(address_of(jasmine))
  click_gaps(tab, jasmine_gaps)
  expect tab.is_visible("That completes the book.")
  tab.click("All kolam")
  expect tab.count(css(".tile .line")) == 16 and tab.texts(css(".welcome a")) == ["Today’s kolam"]
}

test "nothing that's done at random breaks the page" {
  set_time_limit(120s)
  open_tab(each("/", address_of(pinwheel))).run_random_steps(60)
}
