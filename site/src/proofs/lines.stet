part of lines

// A line that's on a loop stays on it, whichever way it's going.
proof fn stays_on_loop(figure: Figure, ring: [Step], step: Step, next: Step) {
  require is_loop(figure, ring) and figure.after(step) == next and passes(ring, step)
  claim passes(ring, next)

  // With the loop, the next step is the loop's next. Against it, that's the loop's step before.
  if ring.find(step.reversed()) is some(i) {
    before = ring[if i > 0 { i - 1 } else { ring.size - 1 }]
    figure.runs_both_ways(before)
  }
}

// So a line is either all on a loop, or all off it.
proof fn is_all_on_or_off(figure: Figure, ring: [Step], line: [Step], i: Int) {
  require is_loop(figure, ring) and is_line(figure, line) and 0 <= i < line.size
  claim passes(ring, line[i]) == passes(ring, line[0])

  if i > 0 {
    is_all_on_or_off(figure, ring, line, i - 1)
    (step, next) = (line[i - 1], line[i])
    figure.runs_both_ways(step)

    // The line can't leave the loop. Nor can it join it, since followed backward it would leave.
    if passes(ring, step) { stays_on_loop(figure, ring, step, next) }
    if passes(ring, next) {
      stays_on_loop(figure, ring, next.reversed(), step.reversed())
    }
  }
}

// A line that passes one step of a loop passes nothing that's off that loop.
proof fn cannot_leave(figure: Figure, ring: [Step], line: [Step], outside: Step) {
  require is_loop(figure, ring) and is_line(figure, line) and not passes(ring, outside)
  claim not (passes(line, ring[0]) and passes(line, outside))

  prove every i in 0..line.size { passes(ring, line[i]) == passes(ring, line[0]) } by {
    is_all_on_or_off(figure, ring, line, i)
  }

  prove if passes(line, ring[0]) { passes(ring, line[0]) }
}

// A line that starts on a loop never meets an open gap, and passes nothing that the loop doesn't.
proof fn is_confined_to_loop(figure: Figure, ring: [Step], line: [Step]) {
  require is_loop(figure, ring) and is_line(figure, line) and passes(ring, line[0])
  claim figure.at(line[line.size - 1].to) != :open
  claim every step: Step {
    if passes(line, step) { passes(ring, step) }
  }

  prove every i in 0..line.size { passes(ring, line[i]) } by {
    is_all_on_or_off(figure, ring, line, i)
  }

  goes_on(figure, ring, line[line.size - 1])
}

// Neither end of a step on a loop is at an open gap.
proof fn goes_on(figure: Figure, ring: [Step], step: Step) {
  require is_loop(figure, ring) and passes(ring, step)
  claim figure.at(step.to) != :open

  if ring.find(step) is some(i) {
    prove figure.after(step) == ring[if i + 1 < ring.size { i + 1 } else { 0 }]
  }

  if ring.find(step.reversed()) is some(i) {
    figure.runs_both_ways(ring[if i > 0 { i - 1 } else { ring.size - 1 }])
  }
}

// A line that rings every dot would have to be both on a separate loop and off it.
proof fn separate_loop_is_fatal(figure: Figure, ring: [Step], later: Figure) {
  require is_loop(figure, ring) and later.extends(figure)
  require figure.shape.dots.has(ring[0].dot()) and not rings_every_dot(figure, ring)
  claim not is_one_line(later)

  prove every step: Step {
    if figure.after(step) is not none { later.after(step) == figure.after(step) }
  }

  // The loop passes no open gap, so it's still there however those are settled.
  prove is_loop(later, ring)
  prove every outside: Step {
    if figure.shape.dots.has(outside.dot()) and not passes(ring, outside) { not is_one_line(later) }
  } by {
    prove every line: List<Step> {
      if is_loop(later, line) { not rings_every_dot(later, line) }
    } by {
      cannot_leave(later, ring, line, outside)
    }
  }
}
