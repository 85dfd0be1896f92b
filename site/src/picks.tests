import codec
import sha256
import ./grid { Point }
import ./puzzle { Puzzle }
import ./samples { kolam_at }

test "an id leads back to the same kolam" (pick: Pick) { expect Pick.from_id(pick.id()) == pick }

test "an id that names no kolam is refused" {
  id = each(
    "",
    "0",
    "17",
    "-1",
    "999999999999999999999",
    "day-2027-02-30",
    "huge-1",
    "small-",
    "small--1",
  )
  expect Pick.from_id(id) is none
}

test "any text at all is read without a panic" (id: Text) { _ = Pick.from_id(id) }

test "the daily kolam is larger on Saturday and Sunday" {
  friday = time.Date.parse("2027-01-08") else panic("not a date")
  monday = time.Date.parse("2027-01-11") else panic("not a date")
  expect friday.through(monday).map(daily_level) == [:medium, :large, :large, :medium]
}

// What a player sees at one point, in the words of picture.stet.
fn word_at(puzzle: Puzzle, point: Point) -> Text {
  if puzzle.clue_in(point) is some(clue) { return "{clue.leaving.heading().arrow}{clue.count}" }
  if puzzle.start.at(point) == :crossing { return "x" }
  if puzzle.start.at(point) == :turns { return "-" }
  dot = puzzle.start.shape.dots.first_where(dot => dot == point) else return "."
  puzzle.clue_on(dot).map(clue => "{clue.crossings}") else "o"
}

fn picture_at(id: Str) -> Text {
  puzzle = kolam_at(id).puzzle
  dots = puzzle.start.shape.dots
  (width, height) = (dots.map(dot => dot.x).max() else 0, dots.map(dot => dot.y).max() else 0)
  rows = List.filled_by(height, y => {
    words = List.filled_by(width, x => word_at(puzzle, Point { x: x + 1, y: y + 1 }))
    Text(words.map(word => word.pad_end(4)).join("").trim())
  })

  rows.join("\n")
}

fn fingerprint(ids: [Text]) -> Text {
  codec.hex(sha256.sha256(ids.map(id => picture_at(id)).join("\n\n"))[..6])
}

// Links have been shared, and marks saved, for the puzzles below. If a change to the maker or the
// solver alters one, don't update these. Give the new puzzles addresses of their own.
test "a day's address shows the puzzle that it always has" {
  expect picture_at("day-2027-03-01") == """
    .   .   .   .   .   .   o   .   .   .   .   .   .
    .   .   .   .   .   .   .   .   .   .   .   .   .
    .   .   .   .   o   .   4   .   o   .   .   .   .
    .   .   .   .   .   .   ↖8  .   .   .   .   .   .
    .   .   o   .   2   .   o   .   o   .   o   .   .
    .   .   .   .   .   .   .   .   ↖5  .   .   .   .
    o   .   o   .   4   .   4   .   o   .   2   .   o
    .   .   .   .   ↘5  .   .   .   .   .   .   .   .
    .   .   o   .   o   .   2   .   o   .   1   .   .
    .   .   .   .   .   .   ↘8  .   .   .   .   .   .
    .   .   .   .   o   .   o   .   o   .   .   .   .
    .   .   .   .   .   .   .   .   .   .   .   .   .
    .   .   .   .   .   .   o   .   .   .   .   .   .
    """
}

test "so does every day of the week, and a day that's far off" {
  expect fingerprint(List.filled_by(14, i => "day-2027-01-{(i + 1).zero_pad(2)}")) == "7aebc2ddb28d"
  expect fingerprint(["day-1969-12-31", "day-2028-02-29", "day-9999-12-31"]) == "5517e5b783ac"
}

test "so does a fresh address of each size" {
  (level, count, expected) = each(
    ("small", 40, "69a45ba095f7"),
    ("medium", 12, "badbf45c0aa4"),
    ("large", 12, "c6fb98588d1b"),
    ("grand", 12, "1a69b360144a"),
  )
  ids = List.filled_by(count, seed => "{level}-{seed}") + ["{level}-999999"]
  expect fingerprint(ids) == expected
}

test "so does each page of the book" {
  expect fingerprint(List.filled_by(16, i => "{i + 1}")) == "28379e2f053b"
}
