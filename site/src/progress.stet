// What the browser remembers of each kolam that has been played.
import json { Json }
import storage
import ./attempt { Attempt }
import ./book
import ./picks { BookIndex, Pick }

// A kolam still counts as finished after it has been cleared to be played again.
data Work { letters: Text = "", is_finished: Bool = false }

data Progress { by_id: Map<Text, Work> = Map() }
Progress is Json

// Only this area outlasts a browser that's killed.
live saved = storage.slot("kolam-progress", Progress {}, area: :unsent)

// Earlier versions saved here. It's still read for any kolam that hasn't been played since.
live saved_earlier = storage.slot("kolam-progress", Progress {}, area: :local)

fn work_on(pick: Pick) -> Work {
  @saved.value.by_id.get(pick.id()) else @saved_earlier.value.by_id.get(pick.id()) else Work {}
}

pub fn letters(pick: Pick) -> Text { work_on(pick).letters }

pub fn is_finished(pick: Pick) -> Bool { work_on(pick).is_finished }

// The first unfinished kolam in the book, looking from `start` and then round from the beginning.
pub fn next_in_book(start: Int) -> BookIndex? {
  indexes = List.filled_by(book.patterns.size, i => BookIndex((start + i) % book.patterns.size))
  indexes.first_where(index => not is_finished(:in_book(index)))
}

pub fn save(pick: Pick, attempt: Attempt) {
  (id, written, is_solved) = (pick.id(), attempt.letters(), attempt.is_solved())
  so_far = work_on(pick)
  @saved.change(progress => {
    edit work = progress.by_id.get_or_insert(id, so_far)
    work = Work { letters: written, is_finished: work.is_finished or is_solved }
  })
}
