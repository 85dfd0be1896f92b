// Saves that are damaged, and the warnings about them. progress.tests has the rest of saving.
import json
import random
import test_tabs { BrowserTab, css, open_tab, role }
import ./helpers {
  Entry, address_of, click_gaps, cut_short, has_drawn_tile, has_trial, mark_at, marks_on,
  open_garlands_trial, open_kolam, save_areas, save_of, store_save, stored_save, tile,
}
import ./samples { clay_lamp, inked_attempt, jasmine, jasmine_gaps, pinwheel, pongal, two_garlands }

with test_tabs

// What a kolam's entry begins with.
fn key_of(id: Str) -> Text { json.quote(id) + ":" }

fn expect_jasmine_and_garlands_as_left(tab: BrowserTab) {
  tab.visit("/")
  expect has_drawn_tile(tab, jasmine)
  tab.visit(address_of(jasmine))
  expect tab.is_visible("One unbroken line")
  tab.visit(address_of(two_garlands))
  expect marks_on(tab, ["2-1", "4-1"]) == ["crossing", "turns"]
  expect tab.count(css(".gap.open")) == 10
}

test "with a number in place of Pongal's ink, only Pongal starts blank" {
  tab = open_kolam(jasmine)
  click_gaps(tab, jasmine_gaps)
  tab.visit(address_of(two_garlands))
  click_gaps(tab, "2-1 4-1 4-1")
  tab.visit(address_of(pongal))
  blank = tab.count(css(".gap.open"))
  click_gaps(tab, "4-1")

  save = stored_save(tab) else panic("nothing was saved")
  (before, some(entry)) =
    save.cut_text(key_of(pongal) + `{"letters":"`) else panic("Pongal wasn't saved")
  (_, some(after)) = entry.cut('"') else panic("the ink doesn't end")
  store_save(tab, before + key_of(pongal) + `{"letters":5` + after, is_heard: false)
  expect_jasmine_and_garlands_as_left(tab)

  tab.visit(address_of(pongal))
  expect tab.count(css(".gap.open")) == blank
  click_gaps(tab, "6-1")
  tab.reload()
  expect marks_on(tab, ["4-1", "6-1"]) == ["open", "crossing"]
  expect_jasmine_and_garlands_as_left(tab)
}

const entries = [
  Entry { id: jasmine, ink: "xxxx", is_finished: true },
  Entry { id: two_garlands, ink: "xo..........", is_finished: false },
  Entry { id: clay_lamp, ink: "ox.x........", is_finished: true },
]

// Each of these goes in place of some stretch of an entry.
const scraps: List<Text> = [
  "",
  "5",
  "null",
  "[]",
  `{}`,
  `{`,
  `}`,
  `"`,
  `\`,
  ",",
  ":",
  "é",
  `{"1":{}}`,
]

fn save_with(victim: Entry, damaged_work: Str) -> Text {
  save_of(entries).replace(victim.json(), damaged_work)
}

test "however one kolam's entry is damaged, the others keep their marks and stay finished" {
  scrap = each(scraps)
  area = each(save_areas)
  var rng = random.new(each(0..2) + 2 * Int(area) + 10 * (scraps.find(scrap) else 0))
  victim = entries[rng.below(entries.size)]
  work = victim.json()
  from = rng.below(work.size)
  to = from + 1 + rng.below(work.size - from)

  tab = open_kolam(victim.id)
  store_save(tab, save_with(victim, work[..from] + scrap + work[to..]), area: area)
  tab.press("h")
  tab.press("h")
  for entry in entries.filter(entry => entry != victim) {
    tab.visit("/")
    expect has_drawn_tile(tab, entry.id) == entry.is_finished
    tab.click(tile(entry.id))
    expect tab.count(css(".gap.open")) == entry.ink?.bytes.count(symbol => symbol == '.')
  }
}

const nothing_read = "Your saved progress couldn’t be read, but you can still play."
const partly_read = "Some of your saved progress couldn’t be read, but the rest is here."

test "if none of the save can be read, the page says so, and play goes on" {
  tab = open_tab("/")
  save = each("nonsense", "5", `{"by_id":[`, `{"by_id":7}`, `{"by_id":{"2":{"letters":5}}}`)
  store_save(tab, save, area: each(save_areas))
  tab.visit("/")
  expect tab.texts(role(:alert)) == [nothing_read]
  tab.click("Two Garlands")
  expect tab.texts(role(:alert)) == [nothing_read]
  click_gaps(tab, "2-1")
  tab.reload()
  expect mark_at(tab, "2-1") == "crossing" and tab.count(role(:alert)) == 0
}

test "a save that's cut short keeps the entries that it still has, and the page says so" {
  tab = open_tab("/")
  save = cut_short([Entry { id: jasmine, ink: "xxxx", is_finished: true }])
  store_save(tab, save, area: each(save_areas))
  expect tab.texts(role(:alert)) == [partly_read]
  tab.click("Two Garlands")
  click_gaps(tab, "2-1")
  tab.click("All kolam")
  expect tab.count(css(".tile .line")) == 1 and tab.count(role(:alert)) == 0
}

test "a damaged kolam starts blank, though an earlier version saved marks for it" {
  tab = open_tab("/")
  store_save(tab, save_of([Entry { id: two_garlands, ink: "xo.........." }]), area: :local)
  store_save(tab, save_with(entries[1], each("5", `{"letters":5}`)))
  tab.click("Two Garlands")
  expect tab.count(css(".gap.open")) == 12 and tab.count(role(:alert)) == 0
}

test "with any scrap in place of any stretch of an entry, the others read back as they were saved" {
  victim = each(entries)
  work = victim.json()
  for scrap in scraps {
    for from in 0..=work.size {
      for to in from..=work.size {
        save = save_with(victim, work[..from] + scrap + work[to..])
        mended = read_save(save) else panic("nothing was read of {save}")
        for entry in entries.filter(entry => entry != victim) {
          found = mended.by_id.get(entry.id) else panic("an entry was lost from {save}")
          expect found.ink == entry.ink and found.is_finished == entry.is_finished
          expect found.trial is none
        }
      }
    }
  }
}

test "every kind of id is found in a damaged save, however it's spaced" {
  id = each(pongal, "day-2027-03-01", "grand-999999")
  damaged = Entry { id: jasmine }
  save = json.pretty(
    save_of([damaged, Entry { id, ink: "xo", is_finished: true }]).replace(damaged.json(), "5")
  )
  expect read_save(save)?.by_id.get(id) == Work { ink: "xo", is_finished: true }
}

test "damage to a name loses nothing that was saved under another" {
  save = each(
    `{"by_ix":{"1":{"letters":"xxxx","is_finished":true}}}`,
    `{"by_id":{"1":{"letters":"xxxx","is_finished":true},"1":{"letters":"xo"}}}`,
    `{"by_id":{"1":{"letters":"xo"},"1":{"letters":"xxxx","is_finished":true}}}`,
    `{"by_id":{"16:{"letters":"xo"},"1":{"letters":"xxxx","is_finished":true}}}`,
  )
  expect read_save(save)?.by_id.get(jasmine) == Work { ink: "xxxx", is_finished: true }
}

expect read_save(`{"by_id":{}}`) == Save {}

test "if only a trial's part of the save is damaged, its kolam opens with just the ink" {
  tab = open_garlands_trial()
  tab.visit(address_of(clay_lamp))
  click_gaps(tab, "2-1")
  save = stored_save(tab) else panic("nothing was saved")
  (before, some(trial)) = save.cut_text(`"trial":`) else panic("the trial wasn't saved")
  (_, some(after)) = trial.cut('}') else panic("the entry doesn't end")
  damaged = each("5", `{}`, `"x2 x0`, `"x2 x0 #1"`)
  store_save(tab, before + `"trial":` + damaged + "}" + after)
  tab.reload()
  expect mark_at(tab, "2-1") == "crossing"

  tab.visit(address_of(two_garlands))
  expect marks_on(tab, ["3-2", "2-3", "4-3", "3-4"]).all(mark => mark == "crossing")
  expect tab.count(css(".gap.open")) == 8 and not has_trial(tab)
}

test "with any scrap in place of any stretch of a trial, it's dropped, and nothing else is lost" {
  inked = inked_attempt(two_garlands, "xo..........")
  var tried = copy inked
  tried.start_trial()
  for place in [11, 2] { tried.set(inked.figure.shape.gaps[place], :crossing) }

  work = Work { ..Work.of(tried), is_finished: each(true, false) }
  other = Work { ink: "x...", trial: "o1 #1" }
  works: List<(Text, Work)> = [(jasmine, other), (two_garlands, work), (clay_lamp, work)]
  save = json.encode(Save { by_id: Map.of(works, it => it) })
  start = save.find_bytes(key_of(two_garlands)) else panic("it wasn't saved")
  first = start + (save[start..].find_bytes(`,"trial"`) else panic("it has no trial"))
  last = start + (save[start..].find('}') else panic("it doesn't end"))
  scrap = each(scraps + ["x", "o", " ", "true", "false"])
  for from in first..=last {
    for to in from..=last {
      damaged = save[..from] + scrap + save[to..]
      by_id = (read_save(damaged) else panic("nothing was read of {damaged}")).by_id
      expect by_id.get(jasmine) == other and by_id.get(clay_lamp) == work
      found = by_id.get(two_garlands) else panic("the entry was lost from {damaged}")
      expect Work { ..found, trial: work.trial } == work
      opened = found.resume(inked.kolam)
      expect opened == if found.trial == work.trial { tried } else { inked }
    }
  }
}

test "the warning and an unreadable save both stay until a mark is changed" {
  tab = open_tab("/")
  store_save(tab, "garbage")
  tab.visit(address_of(pinwheel))
  tab.press("k")
  click_gaps(tab, "4-1")
  tab.click("Rotate")
  tab.click("Hint")
  expect tab.texts(role(:alert)) == [nothing_read]
  expect stored_save(tab) == "garbage"
  tab.reload()
  expect tab.texts(role(:alert)) == [nothing_read]

  tab.click("Hint")
  tab.click("Settle it")
  expect mark_at(tab, "3-2") == "crossing" and tab.count(role(:alert)) == 0
  tab.reload()
  expect mark_at(tab, "3-2") == "crossing" and tab.count(role(:alert)) == 0
}

test "the warning about a save that's cut short stays until a mark is changed" {
  tab = open_kolam(two_garlands)
  click_gaps(tab, "2-1 4-1")
  tab.visit(address_of(clay_lamp))
  click_gaps(tab, "2-1")
  save = stored_save(tab) else panic("nothing was saved")
  entry = save.find_bytes(key_of(clay_lamp)) else panic("Clay Lamp wasn't saved")
  store_save(tab, save[..entry + 22])

  tab.visit(address_of(pinwheel))
  expect tab.texts(role(:alert)) == [partly_read]
  tab.click("Hint")
  expect tab.texts(role(:alert)) == [partly_read]
  tab.reload()
  expect tab.texts(role(:alert)) == [partly_read]
  click_gaps(tab, "5-2")
  expect tab.count(role(:alert)) == 0
  tab.visit(address_of(two_garlands))
  expect marks_on(tab, ["2-1", "4-1"]) == ["crossing", "crossing"]
}
