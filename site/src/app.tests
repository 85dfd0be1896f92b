import test_tabs { css, open_tab, role, wait }

with test_tabs

test "a tile opens its kolam, and there's a way back" {
  tab = open_tab("/")
  expect tab.count(css(".tile")) == 16
  tab.click("Sparrow")
  expect tab.texts(css("hgroup")) == ["The doorstep · 6 of 16 Sparrow"]
  expect tab.count(css(".board .dot")) == 13
  tab.click("All kolam")
  expect tab.is_visible("Begin")
}

test "today's kolam is the same for everyone, and changes at midnight" {
  tab = open_tab("/")
  tab.click("Today’s kolam")
  expect tab.texts(css("h1")) == ["March 1, 2027"]
  other = open_tab(tab.address(), browser: "phone")
  expect other.texts(css(".board .clue")) == tab.texts(css(".board .clue"))
  tab.back()
  wait(15h + 1m)
  tab.click("Today’s kolam")
  expect tab.texts(css("h1")) == ["March 2, 2027"]
}

test "a fresh kolam has an address of its own" {
  tab = open_tab("/")
  tab.click("Small")
  first = tab.address()
  expect first.starts_with("/?kolam=small-")
  tab.back()
  tab.click("Small")
  expect tab.address() != first
}

test "a bad address says so, and offers the book" {
  tab = open_tab("/?kolam=99")
  expect tab.has_text(role(:alert), "no kolam at that address") and tab.is_visible("Begin")
}
