part of strands

// Whether a step's number is the place of its strand in the list, and none if that isn't there yet.
spec fn Numbering.gives_places_in(self, strands: [Line]) -> Bool {
  every step: Step {
    (if @of(step) is some(place) { 0 <= place < strands.size })
      and every place, strand in strands { passes(strand.steps, step) == (@of(step) == place) }
  }
}

spec fn Coloring.uses_only(self, colors: Set<Int>) -> Bool {
  every step: Step {
    if @of(step) is some(color) { colors.has(color) }
  }
}

spec fn Coloring.covers(self, strand: Line) -> Bool {
  every step: Step {
    if passes(strand.steps, step) { @of(step) is not none }
  }
}

// If a line shared any step with a strand that's been found, it would all be on that strand.
proof fn new_strand_is_apart(
  figure: Figure,
  found: [Line],
  places: Numbering,
  line: Line,
  step: Step,
) {
  require every strand in found { lines.is_strand(figure, strand.steps) }
  require places.gives_places_in(found)
  require lines.is_line(figure, line.steps) and passes(line.steps, step) and places.of(step) is none
  claim every other: Step {
    if passes(line.steps, other) { places.of(other) is none }
  }

  prove every other: Step {
    if passes(line.steps, other) { places.of(other) is none }
  } by {
    if places.of(other) is some(place) {
      lines.cannot_leave(figure, found[place].steps, line.steps, other)
    }
  }
}

proof fn loose_means_not_led_through(figure: Figure, strand: Line, step: Step) {
  require lines.is_strand(figure, strand.steps) and passes(strand.steps, step)
  claim is_loose(figure, strand) != is_led_through(figure, step)

  steps = strand.steps
  lines.strand_has_all_connected(figure, steps, step)
  if is_loose(figure, strand) {
    // Each step starts where the one before it ends.
    prove every i in 1..steps.size { figure.at(steps[i].from) is none | some(:open) }

    // If the first started at a settled gap, the strand would go on through that.
    if figure.after(steps[0].reversed()) is some(next) {
      prove passes(steps, next) and next != steps[0] and next.from == steps[0].from
    }

    prove figure.at(steps[0].from) is none | some(:open)
  }
}
