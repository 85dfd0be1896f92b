import ./figure { Mark }
import ./model
import ./palette
import ./samples { blank_attempt, pongal }
import ./session { Command }

test "every color has a label of its own, of one or two letters" {
  expect by_color.size >= palette.strand_colors.size and Set.of(by_color).size == by_color.size
  for label in by_color {
    expect 1 <= label.size <= 2 and label.bytes.all(letter => letter is 'A'..='Z')
  }
}

type Press = mark(u8, Mark) | undo | redo | clear
type Presses = List<Press> where it.size <= 8

test "after any presses on Pongal, the labels pair off the ends of the model's strands" (
  marks: [Mark; 76],
  presses: Presses,
) {
  var attempt = blank_attempt(pongal)
  gaps = attempt.kolam.answer.shape.gaps
  for i, gap in gaps { attempt.set(gap, marks[i]) }

  var session = Session(attempt)
  for press in presses {
    session.run(match press {
      :mark(gap, mark) => Command.mark(gaps[gap % gaps.size], mark)
      :undo => :undo
      :redo => :redo
      :clear => :clear
    })
  }

  figure = session.attempt.figure
  (found, quarters, steps) = (ends(session), model.quarters(figure), figure.steps())
  var by_strand = Map<Int, List<Text>>()
  for end in found {
    place = steps.find_where(step => step.index() == end.leaving.index()) else panic("no such step")
    expect figure.at(end.leaving.from) == :open
    by_strand.get_or_insert(quarters[place].strand, []).push(end.label)
  }

  for quarter in quarters {
    expect by_strand.has(quarter.strand) == (quarter.is_led_through and quarter.has_open_end)
  }

  expect by_strand.all((_, pair) => pair.size == 2 and pair[0] == pair[1])
  expect Set.of(found.map(end => end.label)).size == by_strand.size
}
