// What the browser remembers of each kolam that has been played.
import json { Json }
import storage
import ./book
import ./picks { BookIndex, Pick }
import ./work { Work }

// `is_torn` says that the saved text wasn't even JSON, so there's no telling which kolam it has
// lost.
data Progress { by_id: Map<Text, Work> = Map(), is_torn: Bool = false }
Progress is Json { skip is_torn }

// It's none if nothing in the text can be read.
fn read_save(text: Str) -> Progress? {
  whole = json.try_decode<Progress>(text)
  if whole is some(progress) and not progress.by_id.is_empty() { return whole }

  by_id = salvage(text)
  if by_id.all((_, work) => work == Work {}) { return whole }
  Progress { by_id, is_torn: json.RawJson.read_json(text) is none }
}

// Reads each entry by itself, from its id to the next closing brace, so that not even a stray quote
// in one can spoil another. An entry that's damaged is blank, unless that's only in its trial.
fn salvage(text: Str) -> Map<Text, Work> {
  var by_id = Map<Text, Work>(), rest = text
  while rest.cut(':') is (before, some(after)) {
    rest = after
    pick = pick_at_end_of(before) else continue
    edit work = by_id.get_or_insert(pick.id(), Work {})
    found = read_entry(after.cut('}').0) else continue

    // Damage can repeat an id, as when 16 loses its 6. The first ink that fits is then kept.
    if work.ink.is_empty() or work.ink.size != pick.kolam().answer.shape.gaps.size {
      (work.ink, work.trial) = (found.ink, found.trial)
    }

    if found.is_finished { work.is_finished = true }
  }

  by_id
}

// The text lacks its closing brace. A trial comes last, after the true or false of `is_finished`,
// so the ink can be read whatever has become of that.
fn read_entry(text: Str) -> Work? {
  if json.try_decode<Work>(text + `}`) is some(whole) { return whole }
  for word in ["true", "false"] {
    (before, some(_)) = text.cut_text(word) else continue
    if json.try_decode<Work>(before + word + `}`) is some(ink) { return ink }
  }

  none
}

fn pick_at_end_of(text: Str) -> Pick? {
  unquoted = try text.trim().strip_suffix(`"`)
  Pick.from_id(try unquoted.cut_last('"').1)
}

// Only this area outlasts a browser that's killed.
live saved = storage.slot("kolam-progress", Progress {}, from_text: read_save, area: :unsent)

// Earlier versions saved here. It's still read for any kolam that hasn't been played since.
live saved_earlier = storage.slot("kolam-progress", Progress {}, from_text: read_save, area: :local)

// What a crash has taken comes back a moment after the page opens. A save that's made before then
// counts as newer, and takes the place of every kolam's work.
pub var is_restored = false

// Storage doesn't say when it has put everything back, but it answers no call for a file until it
// has. There's no such file. test/slow_restore.py checks that this is long enough to wait.
task wait_until_restored {
  _ = await Storage.get_file("kolam-progress")
  @saved.read_again()
  @is_restored = true
}

pub type Loss = partial | total

// What the player should be told is missing. Nothing mends the earlier save, so that one only
// counts until there's a newer one.
pub fn loss() -> Loss? {
  if @saved.is_unreadable { return :total }
  if @saved.value.is_torn { return :partial }
  if not @saved.value.by_id.is_empty() { return none }
  if @saved_earlier.is_unreadable { return :total }
  if @saved_earlier.value.is_torn { :partial } else { none }
}

pub fn work_on(pick: Pick) -> Work {
  @saved.value.by_id.get(pick.id()) else @saved_earlier.value.by_id.get(pick.id()) else Work {}
}

pub fn is_finished(pick: Pick) -> Bool { work_on(pick).is_finished }

// The first unfinished kolam in the book, looking from `start` and then round from the beginning.
pub fn next_in_book(start: Int) -> BookIndex? {
  indexes = List.filled_by(book.patterns.size, i => BookIndex((start + i) % book.patterns.size))
  indexes.first_where(index => not is_finished(:in_book(index)))
}

// A kolam that has been finished stays so, whatever is saved for it later.
pub fn save(pick: Pick, latest: Work) {
  if not @is_restored { panic("what a crash took may not be back yet") }

  (id, so_far) = (pick.id(), work_on(pick))
  @saved.change(progress => {
    progress.is_torn = false
    edit work = progress.by_id.get_or_insert(id, so_far)
    work = Work { ..latest, is_finished: work.is_finished or latest.is_finished }
  })
}
