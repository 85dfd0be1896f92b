// A label at each end of a colored strand, for a player who can't tell the colors apart. The
// second switch shows them.
import ./grid { Step }
import ./lines
import ./session { Session }
import ./strands

// I looks like a number, and O, Q and X like the marks. Pairs are of narrow consonants, which take
// little room, and aren't read aloud as words.
const single_letters = "ABCDEFGHJKLMNPRSTUVWYZ"
const paired_letters = "CFHJKLPTZ"

// The label that goes with each color's number.
const by_color: List<Text> = spell_out()

fn spell_out() -> List<Text> {
  var all = single_letters.chars.map(letter => "{letter}")
  for first in paired_letters.chars {
    for second in paired_letters.chars { all.push("{first}{second}") }
  }

  all
}

// `leaving` starts at the open gap where the strand stops.
pub data End { leaving: Step, label: Text }

pub fn ends(session: Session) -> List<End> {
  spec figure = session.attempt.figure

  // There's a label just where a strand that isn't loose meets an open gap.
  claim every step: Step {
    (any end in result { end.leaving == step })
      == (figure.at(step.from) == :open and strands.is_led_through(figure, step))
  }

  // Two ends have the same label exactly when one strand joins them.
  claim every one in result {
    every other in result {
      (one.label == other.label) == lines.are_connected(figure, one.leaving, other.leaving)
    }
  }

  // So a label changes only when its strand's color does.
  claim every end in result {
    session.coloring.of(end.leaving) is some(color) and end.label == by_color[color]
  }

  // Every step from a gap goes round one of its two dots, so the coloring covers it.
  prove every step: Step {
    if figure.at(step.from) == :open { figure.shape.dots.has(step.dot()) }
  }

  prove every i, label in by_color {
    every j, other in by_color { (label == other) == (i == j) }
  }

  gaps = session.attempt.figure.open_gaps()
  steps = gaps.flat_map(gap => grid.steps_from(gap))
  prove every step: Step { steps.has(step) == (figure.at(step.from) == :open) } by {
    prove gaps.has(step.from) == (figure.at(step.from) == :open)
    prove grid.steps_from(step.from).has(step)
  }

  steps.filter_map(leaving => End { leaving, label: by_color[try session.coloring.of(leaving)] })
}
