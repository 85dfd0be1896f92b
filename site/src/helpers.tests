// Steps and questions that the page tests share. A gap is named by its point, such as "2-1".
import colors
import json
import test_tabs { BrowserTab, TabStorageArea, css, open_blank_tab, open_tab }
import ./samples { jasmine, two_garlands }

pub fn address_of(id: Str) -> Text { "/?kolam={id}" }

// Tabs in the same browser share their storage.
pub fn open_kolam(id: Str, browser: Str = "tab") -> BrowserTab {
  open_tab(address_of(id), browser: browser)
}

pub fn open_on_phone(address: Str, width: Int, height: Int) -> BrowserTab {
  tab = open_blank_tab()
  tab.add_touch_screen()
  tab.resize(width, height)
  tab.visit(address)
  tab
}

pub fn tile(id: Str) -> Text { css(".tile[href='?kolam={id}']") }

// On the home screen, only a finished kolam's tile has its line.
pub fn has_drawn_tile(tab: BrowserTab, id: Str) -> Bool {
  tab.count(css(".tile[href='?kolam={id}'] .line")) == 1
}

pub fn gap(name: Str) -> Text { css("#gap-{name}") }

// Clicks each of the gaps, which are separated by spaces.
pub fn click_gaps(tab: BrowserTab, names: Str) {
  for name in names.split(' ') { tab.click(gap(name)) }
}

// A kolam's entry in a save that a test writes. The stored names are spelled out here, and not
// taken from the code, so that a change to them is noticed.
pub data Entry { id: Text, ink: Text? = none, is_finished: Bool? = none }

// It leaves out the parts that weren't given.
pub fn Entry.json(self) -> Text {
  var parts = List<Text>()
  if @ink is some(ink) { parts.push(`"letters":` + json.quote(ink)) }
  if @is_finished is some(is_finished) { parts.push(`"is_finished":` + "{is_finished}") }
  `{` + parts.join(",") + `}`
}

pub fn save_of(entries: [Entry]) -> Text {
  `{"by_id":{` + entries.map(entry => "{json.quote(entry.id)}:{entry.json()}").join(",") + `}}`
}

// A save that has these entries, and breaks off in the next, which is Two Garlands'.
pub fn cut_short(whole: [Entry]) -> Text {
  save = save_of(whole + [Entry { id: two_garlands, ink: "" }])
  save[..save.size - `ers":""}}}`.size]
}

// The page saves in `:unsent`, and still reads what it once saved in `:local`.
pub const save_areas = [TabStorageArea.unsent, :local]

pub fn stored_save(tab: BrowserTab, area: TabStorageArea = :unsent) -> Text? {
  tab.stored(area, "kolam-progress")
}

pub fn store_save(
  tab: BrowserTab,
  save: Str?,
  area: TabStorageArea = :unsent,
  is_heard: Bool = true,
) {
  tab.store(area, "kolam-progress", save, is_heard: is_heard)
}

// Opens a kolam for which this ink was saved, with an x, an o or a dot for each gap.
pub fn open_with_marks(id: Str, ink: Str, area: TabStorageArea = :unsent) -> BrowserTab {
  tab = open_kolam(jasmine)
  store_save(tab, save_of([Entry { id, ink }]), area: area)
  tab.visit(address_of(id))
  tab
}

pub fn mark_at(tab: BrowserTab, name: Str) -> Text {
  tab.name_of(gap(name)).cut_text(": ").1 else ""
}

// A finished kolam has no gaps to read, and gives an empty list.
pub fn marks_on(tab: BrowserTab, names: [Str]) -> List<Text> {
  if tab.count(css(".gap")) == 0 { [] } else { names.map(name => mark_at(tab, name)) }
}

// Whether a path goes through, or is steered by, each of the points, which are separated by spaces.
pub fn has_points(tab: BrowserTab, selector: Str, points: Str) -> Bool {
  words = (tab.attribute(css(selector), "d") else "").split(' ').list()
  points.split(' ').all(point => words.has(point))
}

// Each dot has four pieces of line, clockwise from its top right. This selects one of them.
pub fn piece_of_line(index: Int) -> Text { ".board .strands path:nth-child({index + 1})" }

// The color of each piece of line on the board.
pub fn line_colors(tab: BrowserTab) -> List<Text> {
  pieces = tab.count(css(".board .strands path"))
  expect pieces > 0 and pieces == 4 * tab.count(css(".board .dot"))
  List.filled_by(pieces, i => {
    tab.attribute(css(piece_of_line(i)), "stroke") else panic("piece {i} has no color")
  })
}

// The distance in Oklab between two of CSS's colors. Side by side, the eye can just see 0.02.
pub fn color_difference(first: Str, second: Str) -> F64 {
  [one, other] = [first, second].map(
    text => (colors.parse(text) else panic("not a color")).to_oklab()
  ) else panic("there aren't two")
  ((one.0 - other.0).pow(2.0) + (one.1 - other.1).pow(2.0) + (one.2 - other.2).pow(2.0)).sqrt()
}

// Each open gap takes two presses: one to show its hint, and one to follow it.
pub fn finish_by_hints(tab: BrowserTab) {
  for _ in 0..2 * tab.count(css(".gap.open")) { tab.press("h") }
}

pub fn has_trial(tab: BrowserTab) -> Bool { tab.is_visible("Rub out") }

// The name of every gap, which gives its mark, and says whether that's in pencil or the guess.
pub fn gap_names(tab: BrowserTab) -> List<Text> {
  List.filled_by(tab.count(css(".gap")), i => tab.name_of(css(".gap:nth-child({i + 1} of .gap)")))
}

// Two Garlands, with ink crossings round B2, the guess at A1–A2, and a pencil mark at A1–B1.
pub fn open_garlands_trial() -> BrowserTab {
  tab = open_kolam(two_garlands)
  click_gaps(tab, "3-2 2-3 4-3 3-4")
  tab.click("Pencil")
  click_gaps(tab, "1-2 2-1")
  tab
}

pub const flags_switch = "Flag choices that would close a loop"
pub const labels_switch = "Letter the ends of each strand"

pub const pencil_crossing = "crossing, in pencil"
pub const guessed_crossing = "crossing, in pencil, the guess"
pub const guessed_turns = "turns, in pencil, the guess"
