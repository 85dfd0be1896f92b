// What the browser remembers of each kolam that has been played.
import storage
import ./picks { Pick }
import ./save { Save, read_save }
import ./work { Work }

// Only this area outlasts a browser that's killed.
live saved = storage.slot("kolam-progress", Save {}, from_text: read_save, area: :unsent)

// Earlier versions saved here. It's still read for any kolam that hasn't been played since.
live saved_earlier = storage.slot("kolam-progress", Save {}, from_text: read_save, area: :local)

// What a crash has taken comes back a moment after the page opens. A save that's made before then
// counts as newer, and takes the place of every kolam's work.
pub var is_restored = false

// Storage doesn't say when it has put everything back, but it answers no call for a file until it
// has. There's no such file. test/slow_restore.py checks that this is long enough to wait.
task wait_until_restored {
  _ = await Storage.get_file("kolam-progress")
  @saved.read_again()
  @is_restored = true
}

pub type Loss = partial | total

// What the player should be told is missing. Nothing mends the earlier save, so that one only
// counts until there's a newer one.
pub fn loss() -> Loss? {
  if @saved.is_unreadable { return :total }
  if @saved.value.is_torn { return :partial }
  if not @saved.value.by_id.is_empty() { return none }
  if @saved_earlier.is_unreadable { return :total }
  if @saved_earlier.value.is_torn { :partial } else { none }
}

pub fn work_on(pick: Pick) -> Work {
  @saved.value.by_id.get(pick.id()) else @saved_earlier.value.by_id.get(pick.id()) else Work {}
}

pub fn is_finished(pick: Pick) -> Bool { work_on(pick).is_finished }

// A kolam that has been finished stays so, whatever is saved for it later.
pub fn record(pick: Pick, latest: Work) {
  if not @is_restored { panic("what a crash took may not be back yet") }

  (id, so_far) = (pick.id(), work_on(pick))
  @saved.change(save => {
    save.is_torn = false
    edit work = save.by_id.get_or_insert(id, so_far)
    work = Work { ..latest, is_finished: work.is_finished or latest.is_finished }
  })
}
