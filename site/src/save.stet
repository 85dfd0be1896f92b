// The one text that holds every kolam's work, and how much of it can be read when it's damaged.
import json { Json }
import ./picks { Pick }
import ./work { Work }

// `is_torn` says that the saved text wasn't even JSON, so there's no telling which kolam it has
// lost.
pub data Save { by_id: Map<Text, Work> = Map(), is_torn: Bool = false }
pub Save is Json { skip is_torn }

// It's none if nothing in the text can be read.
pub fn read_save(text: Str) -> Save? {
  whole = json.try_decode<Save>(text)
  if whole is some(save) and not save.by_id.is_empty() { return whole }

  by_id = salvage(text)
  if by_id.all((_, work) => work == Work {}) { return whole }
  Save { by_id, is_torn: json.RawJson.read_json(text) is none }
}

// Reads each entry by itself, from its id to the next closing brace, so that not even a stray quote
// in one can spoil another. An entry that's damaged is blank, unless that's only in its trial.
fn salvage(text: Str) -> Map<Text, Work> {
  var by_id = Map<Text, Work>(), rest = text
  while rest.cut(':') is (before, some(after)) {
    rest = after
    pick = pick_at_end_of(before) else continue
    edit work = by_id.get_or_insert(pick.id(), Work {})
    found = read_entry(after.cut('}').0) else continue

    // Damage can repeat an id, as when 16 loses its 6. The first ink that fits is then kept.
    if work.ink.is_empty() or work.ink.size != pick.kolam().answer.shape.gaps.size {
      (work.ink, work.trial) = (found.ink, found.trial)
    }

    if found.is_finished { work.is_finished = true }
  }

  by_id
}

// The text lacks its closing brace. A trial comes last, after the true or false of `is_finished`,
// so the ink can be read whatever has become of that.
fn read_entry(text: Str) -> Work? {
  if json.try_decode<Work>(text + `}`) is some(whole) { return whole }
  for word in ["true", "false"] {
    (before, some(_)) = text.cut_text(word) else continue
    if json.try_decode<Work>(before + word + `}`) is some(ink) { return ink }
  }

  none
}

fn pick_at_end_of(text: Str) -> Pick? {
  unquoted = try text.trim().strip_suffix(`"`)
  Pick.from_id(try unquoted.cut_last('"').1)
}
