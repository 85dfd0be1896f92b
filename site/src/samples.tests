// The book's kolam that the tests play, by name. Each constant is the id in its kolam's address.
import ./attempt { Attempt }
import ./book
import ./kolam { Kolam }
import ./picks { Pick }
import ./work { Work }

pub const jasmine = "1"
pub const two_garlands = "2"
pub const clay_lamp = "3"
pub const pinwheel = "4"
pub const lotus_bud = "5"
pub const mango_leaves = "7"
pub const marigold = "10"
pub const fish_pond = "13"
pub const pongal = "16"

// Jasmine is solved by a crossing in each of its gaps.
pub const jasmine_gaps = "3-2 2-3 4-3 3-4"

pub fn kolam_at(id: Str) -> Kolam { (Pick.from_id(id) else panic("{id} names no kolam")).kolam() }

pub fn blank_attempt(id: Str) -> Attempt { Attempt(Frozen.of(kolam_at(id))) }

// Ink is written as it's saved, with an x, an o or a dot for each gap.
pub fn inked_attempt(id: Str, ink: Str) -> Attempt { Work { ink }.resume(Frozen.of(kolam_at(id))) }

pub fn ink_of(attempt: Attempt) -> Text { Work.of(attempt).ink }

test "each name here is its kolam's title" {
  (id, title) = each(
    (jasmine, "Jasmine"),
    (two_garlands, "Two Garlands"),
    (clay_lamp, "Clay Lamp"),
    (pinwheel, "Pinwheel"),
    (lotus_bud, "Lotus Bud"),
    (mango_leaves, "Mango Leaves"),
    (marigold, "Marigold"),
    (fish_pond, "Fish Pond"),
    (pongal, "Pongal"),
  )
  expect book.patterns.first_where(pattern => pattern.title == title)?.kolam == kolam_at(id)
}
