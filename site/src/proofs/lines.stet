part of lines

// A line is a whole strand if it's a loop, or if both of its ends are at open gaps.
pub proof fn ends_make_a_strand(figure: Figure, line: [Step]) {
  require is_line(figure, line)
  require is_loop(figure, line)
    or (figure.at(line[0].from) == :open and figure.at(line[line.size - 1].to) == :open)
  claim is_strand(figure, line)

  prove every step: Step {
    if passes(line, step) and figure.after(step) is some(next) { passes(line, next) }
  } by {
    // With the line, the next step is the line's next. Against it, that's the line's step before.
    if line.find(step) is some(i) {
      prove figure.after(step) == line[if i + 1 < line.size { i + 1 } else { 0 }]
    }

    if line.find(step.reversed()) is some(i) {
      figure.runs_both_ways(line[if i > 0 { i - 1 } else { line.size - 1 }])
    }
  }
}

// A line is either all on a strand, or all off it.
proof fn is_all_on_or_off(figure: Figure, strand: [Step], line: [Step], i: Int) {
  require is_strand(figure, strand) and is_line(figure, line) and 0 <= i < line.size
  claim passes(strand, line[i]) == passes(strand, line[0])

  if i > 0 {
    is_all_on_or_off(figure, strand, line, i - 1)
    (step, next) = (line[i - 1], line[i])

    // The line can't leave the strand. Nor can it join it, since followed backward it would leave.
    figure.runs_both_ways(step)
  }
}

// So a line that passes one step of a strand passes nothing that's off that strand.
pub proof fn cannot_leave(figure: Figure, strand: [Step], line: [Step], inside: Step) {
  require is_strand(figure, strand) and is_line(figure, line)
  require passes(strand, inside) and passes(line, inside)
  claim every step: Step {
    if passes(line, step) { passes(strand, step) }
  }

  prove every i in 0..line.size { passes(strand, line[i]) == passes(strand, line[0]) } by {
    is_all_on_or_off(figure, strand, line, i)
  }

  prove passes(strand, line[0])
}

pub spec fn is_connected_to_just(figure: Figure, step: Step, steps: [Step]) -> Bool {
  every other: Step {
    are_connected(figure, step, other) == passes(steps, other)
      and are_connected(figure, other, step) == passes(steps, other)
  }
}

// And a step on a strand is connected to just the steps of that strand.
pub proof fn strand_has_all_connected(figure: Figure, strand: [Step], inside: Step) {
  require is_strand(figure, strand) and passes(strand, inside)
  claim is_connected_to_just(figure, inside, strand)

  prove every line: List<Step> {
    if is_line(figure, line) and passes(line, inside) {
      every other: Step {
        if passes(line, other) { passes(strand, other) }
      }
    }
  } by {
    cannot_leave(figure, strand, line, inside)
  }
}

// A line that starts on a loop never meets an open gap, and passes nothing that the loop doesn't.
proof fn is_confined_to_loop(figure: Figure, ring: [Step], line: [Step]) {
  require is_loop(figure, ring) and is_line(figure, line) and passes(ring, line[0])
  claim figure.at(line[line.size - 1].to) != :open
  claim every step: Step {
    if passes(line, step) { passes(ring, step) }
  }

  ends_make_a_strand(figure, ring)
  cannot_leave(figure, ring, line, line[0])
  goes_on(figure, ring, line[line.size - 1])
}

// Neither end of a step on a loop is at an open gap.
proof fn goes_on(figure: Figure, ring: [Step], step: Step) {
  require is_loop(figure, ring) and passes(ring, step)
  claim figure.at(step.to) != :open

  if ring.find(step) is some(i) {
    prove figure.after(step) == ring[if i + 1 < ring.size { i + 1 } else { 0 }]
  }

  if ring.find(step.reversed()) is some(i) {
    figure.runs_both_ways(ring[if i > 0 { i - 1 } else { ring.size - 1 }])
  }
}

// A line that rings every dot would have to be both on a separate loop and off it.
proof fn separate_loop_is_fatal(figure: Figure, ring: [Step], later: Figure) {
  require is_loop(figure, ring) and later.extends(figure)
  require figure.shape.dots.has(ring[0].dot()) and not rings_every_dot(figure, ring)
  claim not is_one_line(later)

  prove every step: Step {
    if figure.after(step) is not none { later.after(step) == figure.after(step) }
  }

  // The loop passes no open gap, so it's still there however those are settled.
  prove is_loop(later, ring)

  ends_make_a_strand(later, ring)
  prove every outside: Step {
    if figure.shape.dots.has(outside.dot()) and not passes(ring, outside) { not is_one_line(later) }
  } by {
    prove every line: List<Step> {
      if is_loop(later, line) { not rings_every_dot(later, line) }
    } by {
      if passes(line, ring[0]) { cannot_leave(later, ring, line, ring[0]) }
    }
  }
}
