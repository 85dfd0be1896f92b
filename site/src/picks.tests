test "an id leads back to the same kolam" (pick: Pick) { expect Pick.from_id(pick.id()) == pick }

test "an id that names no kolam is refused" {
  id = each(
    "",
    "0",
    "17",
    "-1",
    "999999999999999999999",
    "day-2027-02-30",
    "huge-1",
    "small-",
    "small--1",
  )
  expect Pick.from_id(id) is none
}

test "any text at all is read without a panic" (id: Text) { _ = Pick.from_id(id) }

test "the daily kolam is larger on Saturday and Sunday" {
  friday = time.Date.parse("2027-01-08") else panic("not a date")
  monday = time.Date.parse("2027-01-11") else panic("not a date")
  expect friday.through(monday).map(daily_level) == [:medium, :large, :large, :medium]
}
