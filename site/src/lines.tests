import ./picture { read_figure }

fn loop_from_first_step(picture: Str) -> List<Step>? {
  figure = read_figure(picture)
  separate_loop(figure, figure.steps()[0])
}

test "two dots that cross are a figure of eight" {
  figure = read_figure("o x o")
  line = follow(figure, figure.steps()[0])
  expect line.is_closed and line.steps.size == 8 and rings_every_dot(figure, line.steps)
  expect loop_from_first_step("o x o") is none
}

test "two dots that turn away from each other are separate rings" {
  expect loop_from_first_step("o | o")?.size == 4
}

test "a line that stops at an open gap isn't a loop yet" {
  expect loop_from_first_step("o x o . o") is none
  expect loop_from_first_step("o x o | o . o")?.size == 8
}

// The second loop touches all four dots, so touching a dot isn't enough.
test "a square of crossings is two loops, and one pair of turns makes it one" {
  expect loop_from_first_step("o x o\nx . x\no x o")?.size == 8
  expect loop_from_first_step("o x o\nx . -\no x o") is none
}

// This is a classic result about billiards, and owes nothing to the code.
test "a rectangle of crossings is one line only if its sides have no common factor" {
  (width, height) = (each(1..=7), each(1..=7))
  dots = List.filled(width, "o").join(" x ")
  crossings = List.filled(width, "x").join(" . ")
  picture = List.filled(height, dots).join("\n{crossings}\n")
  has_common_factor = any factor in 2..=7 { width % factor == 0 and height % factor == 0 }
  expect (loop_from_first_step(picture) is not none) == has_common_factor
}
