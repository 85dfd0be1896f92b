// Which kolam is being played. Its id goes in the address, and names its saved progress.
import time
import ./book
import ./kolam { Kolam }
import ./maker { Level }

pub const seed_limit = 1_000_000

pub type Seed = Int where 0 <= it < seed_limit
pub type BookIndex = Int where 0 <= it < book.patterns.size
pub type Pick = in_book(BookIndex) | daily(time.Date) | fresh(Level, Seed)

pub fn Pick.id(self) -> Text {
  match self {
    :in_book(index) => "{index + 1}"
    :daily(date) => "day-{date}"
    :fresh(level, seed) => "{level.name}-{seed}"
  }
}

pub fn Pick.from_id(id: Str) -> Pick? {
  (kind, some(rest)) = id.cut('-') else {
    number = try u8.of(try id.parse_digits(10))
    return :in_book(try BookIndex.of(Int(number) - 1))
  }

  if kind == "day" { return :daily(try time.Date.parse(rest)) }
  :fresh(try Level.from_name(kind), try Seed.of(try rest.to_int()))
}

pub fn Pick.kolam(self) -> Kolam {
  match self {
    :in_book(index) => book.patterns[index].kolam
    // A day's seed is beyond those of the fresh puzzles, so that it isn't also one of them.
    :daily(date) => maker.make(daily_level(date), 10 * seed_limit + date.day_number())
    :fresh(level, seed) => maker.make(level, seed)
  }
}

// The weekend has time for a larger one.
pub fn daily_level(date: time.Date) -> Level {
  if date.weekday() >= 6 { :large } else { :medium }
}

pub fn Pick.lesson(self) -> Text? {
  if self is :in_book(index) { book.patterns[index].lesson } else { none }
}

// The first unfinished kolam in the book, looking from `start` and then round from the beginning.
pub fn next_in_book(start: Int, is_finished: fn(Pick) -> Bool) -> BookIndex? {
  indexes = List.filled_by(book.patterns.size, i => BookIndex((start + i) % book.patterns.size))
  indexes.first_where(index => not is_finished(:in_book(index)))
}
