// The separate strands of an unfinished figure, and a color for each.
import ./figure { Figure }
import ./grid { Step, span }
import ./lines { Line, passes }
import ./palette

part proofs/strands

// A number for some of the steps, which is the same in either direction.
type Numbering { by_index: List<Int?> = List.filled(span * span, none) }
  where by_index.size == span * span

fn Numbering.of(self, step: Step) -> Int? { @by_index[step.index()] }

fn Numbering.set_along(edit self, steps: [Step], number: Int) {
  claim every step: Step {
    @of(step) == if passes(steps, step) { some(number) } else { old @of(step) }
  }

  for step in steps { @by_index[step.index()] = number }
}

// Each strand once, from end to end.
pub fn strands_of(figure: Figure) -> List<Line> {
  claim every strand in result {
    lines.is_strand(figure, strand.steps) and figure.shape.dots.has(strand.steps[0].dot())
  }

  claim every step: Step {
    if figure.shape.dots.has(step.dot()) {
      any strand in result { passes(strand.steps, step) }
    }
  }

  claim every step: Step {
    every i, strand in result {
      if passes(strand.steps, step) {
        every other in result[..i] { not passes(other.steps, step) }
      }
    }
  }

  var strands = List<Line>(), places = Numbering {}
  steps = figure.steps()
  for i, step in steps {
    invariant every strand in strands {
      lines.is_strand(figure, strand.steps) and figure.shape.dots.has(strand.steps[0].dot())
    }

    // `places` says which strand each step is on, so no step is on two.
    invariant places.gives_places_in(strands)
    invariant every done in steps[..i] { places.of(done) is not none }

    if places.of(step) is not none { continue }
    strand = lines.strand_through(figure, step)
    proof new_strand_is_apart(figure, strands, places, strand, step)
    places.set_along(strand.steps, strands.size)
    strands.push(strand)
  }

  prove every step: Step {
    if figure.shape.dots.has(step.dot()) {
      places.of(step) is some(place) and passes(strands[place].steps, step)
    }
  }

  strands
}

// Whether each separate loop of the figure passes at least one of these steps.
pub spec fn touches_every_loop(figure: Figure, steps: [Step]) -> Bool {
  every ring: List<Step> {
    if lines.is_separate_loop(figure, ring) and figure.shape.dots.has(ring[0].dot()) {
      any step in steps { passes(ring, step) }
    }
  }
}

// One step of each strand.
pub fn first_steps(figure: Figure) -> List<Step> {
  claim touches_every_loop(figure, result)

  strands = strands_of(figure)
  firsts = strands.map(strand => strand.steps[0])
  prove every ring: List<Step> {
    if lines.is_separate_loop(figure, ring) and figure.shape.dots.has(ring[0].dot()) {
      any step in firsts { passes(ring, step) }
    }
  } by {
    if strands.find_where(strand => passes(strand.steps, ring[0])) is some(i) {
      lines.ends_make_a_strand(figure, ring)
      lines.cannot_leave(figure, ring, strands[i].steps, ring[0])
      prove passes(ring, firsts[i])
    }
  }

  firsts
}

// The strands that have closed, and left the rest of the figure out.
pub fn separate_loops(figure: Figure) -> List<List<Step>> {
  claim every found in result { lines.is_separate_loop(figure, found) }
  claim every ring: List<Step> {
    if lines.is_separate_loop(figure, ring) and figure.shape.dots.has(ring[0].dot()) {
      any found in result { passes(ring, found[0]) }
    }
  }

  first_steps(figure).filter_map(step => lines.separate_loop(figure, step))
}

// A strand is loose until it has been led through a gap.
fn is_loose(figure: Figure, strand: Line) -> Bool {
  strand.steps.all(step => figure.at(step.to) is none | some(:open))
}

// Whether this step is connected to one that ends at a settled gap.
pub spec fn is_led_through(figure: Figure, step: Step) -> Bool {
  any other: Step {
    lines.are_connected(figure, step, other) and figure.at(other.to) is some(:crossing | :turns)
  }
}

// The strands that aren't loose, with the longest first.
fn strands_to_color(figure: Figure) -> List<Line> {
  claim result.size == colors_needed(figure)
  claim every strand in result {
    lines.is_strand(figure, strand.steps) and not is_loose(figure, strand)
  }

  claim every step: Step {
    if figure.shape.dots.has(step.dot()) and is_led_through(figure, step) {
      any strand in result { passes(strand.steps, step) }
    }
  }

  all = strands_of(figure)
  prove every step: Step {
    every strand in all {
      if passes(strand.steps, step) { is_loose(figure, strand) != is_led_through(figure, step) }
    }
  } by {
    loose_means_not_led_through(figure, strand, step)
  }

  all.filter(strand => not is_loose(figure, strand)).sorted_by(strand => -strand.steps.size)
}

pub fn count_colored(figure: Figure) -> Int { strands_to_color(figure).size }

// A number for each strand's color. No two strands have the same one, and a loose strand has none.
pub type Coloring { numbers: Numbering = Numbering {} }

pub fn Coloring.new() -> Coloring { Coloring {} }

pub fn Coloring.of(self, step: Step) -> Int? { @numbers.of(step) }

// The rule that strands are colored by connection.
pub spec fn Coloring.is_true_of(self, figure: Figure) -> Bool {
  @follows_connections(figure) and every step: Step {
    if figure.shape.dots.has(step.dot()) { (@of(step) is not none) == is_led_through(figure, step) }
  }
}

// Whether each step that has a color shares it with just the steps that it's connected to.
spec fn Coloring.follows_connections(self, figure: Figure) -> Bool {
  every step: Step {
    if @of(step) is some(color) {
      is_led_through(figure, step) and every other: Step {
        (@of(other) == color) == lines.are_connected(figure, step, other)
      }
    }
  }
}

// Later colors are more alike, so one that isn't clear is only for a figure that needs that many.
pub spec fn Coloring.is_clear_on(self, figure: Figure) -> Bool {
  every step: Step {
    if @of(step) is some(color) {
      0 <= color < max(palette.clear_colors, colors_needed(figure))
    }
  }
}

spec fn colors_needed(figure: Figure) -> Int {
  strands_of(figure).count(strand => not is_loose(figure, strand))
}

// Colors a figure that has just changed. So that the eye can follow a strand from move to move, it
// keeps the color that most of it had, and when one is cut in two, the longer part does. It only
// gives up a color that was for a more crowded figure.
pub fn Coloring.carried_to(self, figure: Figure) -> Coloring {
  claim result.is_true_of(figure)
  claim result.is_clear_on(figure)

  strands = strands_to_color(figure)
  limit = max(palette.clear_colors, strands.size)
  var next = Coloring {}, taken = Set<Int>(), newcomers = List<Line>()
  for i, strand in strands {
    // Each strand is painted whole, in a color that no other has.
    invariant next.follows_connections(figure) and next.uses_only(taken)
    invariant every waiting in newcomers { strands.has(waiting) }
    invariant taken.size + newcomers.size == i and every color in taken { 0 <= color < limit }

    had = strand.steps
      .filter_map(step => @of(step))
      .filter(color => 0 <= color < limit and not taken.has(color))
    match had.max_by(color => had.count(other => other == color)) {
      some(color) => next.paint(figure, strand, color, edit taken)
      none => newcomers.push(strand)
    }
  }

  for i, strand in newcomers {
    invariant next.follows_connections(figure) and next.uses_only(taken)
    invariant every done in strands { newcomers[i..].has(done) or next.covers(done) }
    invariant taken.size + newcomers.size - i == strands.size
    invariant every color in taken { 0 <= color < limit }

    next.paint(figure, strand, lowest_free(taken), edit taken)
  }

  next
}

fn lowest_free(taken: Set<Int>) -> Int {
  claim 0 <= result <= taken.size and not taken.has(result)

  var color = 0
  while taken.has(color) { color += 1 }

  // Every lower color is taken, so there are at least that many.
  proof pigeonhole(range_list(0, color), lower => lower, taken.keys())
  color
}

fn Coloring.paint(edit self, figure: Figure, strand: Line, color: Int, edit taken: Set<Int>) {
  proved require lines.is_strand(figure, strand.steps) and not is_loose(figure, strand)
  proved require @follows_connections(figure) and @uses_only(taken) and not taken.has(color)
  claim @follows_connections(figure) and @uses_only(taken) and @covers(strand)
  claim every step: Step {
    if old @of(step) is not none { @of(step) is not none }
  }

  prove every step: Step {
    if passes(strand.steps, step) {
      is_led_through(figure, step) and lines.is_connected_to_just(figure, step, strand.steps)
    }
  } by {
    loose_means_not_led_through(figure, strand, step)
    lines.strand_has_all_connected(figure, strand.steps, step)
  }

  taken.add(color)
  @numbers.set_along(strand.steps, color)
}
