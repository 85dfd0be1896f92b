part of returns

// A line that has left a gap comes to another, or to the same one again, before it rounds the dot.
proof fn reaches_a_gap(figure: Figure, step: Step) {
  require figure.at(step.from) is not none
  claim figure.at(up_to_gap(figure, step).to) is not none
}

// Whether counting down from gap to gap gives the same verdicts as counting up the route's gaps.
spec fn counts_agree(figure: Figure, home: Point, steps: [Step], count: Int) -> Bool {
  require steps.size > 0

  (passed, has_returned) = (gaps_passed(figure, steps).size, steps[steps.size - 1].to == home)
  returns_after(figure, home, steps[0], count) == (has_returned and count == passed)
    and is_within_reach(figure, home, steps[0], count)
      == if has_returned { count == passed } else { count > passed }
}

// They agree at the route's end, and so at each step before that.
proof fn counts_agree_along(figure: Figure, home: Point, steps: [Step], count: Int) {
  require is_route(figure, home, steps) and figure.at(home) is not none
  require figure.at(up_to_gap(figure, steps[0]).to) is not none
  claim counts_agree(figure, home, steps, count)
  decreases steps.size

  (step, rest) = (steps[0], steps[1..])
  if rest.size == 0 { return }

  prove figure.after(step) == rest[0]
  if figure.at(step.to) is none {
    // A bend on the rim changes neither count.
    prove up_to_gap(figure, rest[0]) == up_to_gap(figure, step)
    prove gaps_passed(figure, steps).size == gaps_passed(figure, rest).size
    counts_agree_along(figure, home, rest, count)
  } else {
    // A gap adds one to the route's count, and takes one from the clue's.
    prove gaps_passed(figure, steps).size == gaps_passed(figure, rest).size + 1
    reaches_a_gap(figure, rest[0])
    counts_agree_along(figure, home, rest, count - 1)
  }
}
