// The page's addresses. They use only the query, so the site works in any folder.
import locale
import router
import time
import ./book
import ./maker { Level }
import ./picks { Pick }

pub live asked_id = router.query("kolam")

pub const home: Href = "./"

pub fn address(pick: Pick) -> Href { "?kolam={pick.id()}" }

pub fn go_to_fresh(level: Level) {
  router.push(address(:fresh(level, Random.below(picks.seed_limit))))
}

pub fn today() -> time.Date { locale.local_date(Clock.now()) else time.date(Clock.now()) }

pub fn title(pick: Pick) -> Text {
  match pick {
    :in_book(index) => book.patterns[index].title
    :daily(date) => locale.date(date, :long)
    :fresh(level, _) => "A {level.name} kolam"
  }
}

pub fn caption(pick: Pick) -> Text {
  match pick {
    :in_book(index) =>
      "{book.chapters[index / book.chapter_size]} · {index + 1} of {book.patterns.size}"
    :daily(_) => "Kolam of the day"
    :fresh(_, seed) => "Fresh dots · No. {seed}"
  }
}
