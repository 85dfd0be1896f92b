// Draws the labels at the strands' ends, over the rest of the board.
import ./curves { Vector, unit }
import ./grid { Step }
import ./labels { End }
import ./puzzle { Puzzle }
import ./rotation { Rotation }

// A label sits on its strand's tip. If a marked crossing's arrow is there, it moves in toward the
// gap, where it just fits between the arrow, the dots' discs and the gap's other labels. It's
// wider than it's tall, and stays upright, so that place depends on how the board lies.
fn position(puzzle: Puzzle, leaving: Step, rotation: Rotation) -> Vector {
  meets_arrow = puzzle.return_clues.any(clue => clue.leaving == leaving.reversed())
  moved_in = if rotation.quarters % 2 == 0 { (14.75, 10.6) } else { (10.6, 14.75) }
  (across, down) = if meets_arrow { moved_in } else { (23.0, 23.0) }
  heading = leaving.heading()
  Vector {
    x: F64(leaving.from.x * unit) + across * F64(heading.across),
    y: F64(leaving.from.y * unit) + down * F64(heading.down),
  }
}

pub view LabelLayer(puzzle: Puzzle, ends: [End], rotation: Rotation) {
  <g class="labels" aria-hidden="true">
    for end in ends key (end.leaving.from.index(), end.leaving.index()) {
      at = position(puzzle, end.leaving, rotation)
      <g class="label" transform="translate({at.x} {at.y})">
        if end.label.size == 1 {
          <rect x="-11.5" y="-10.5" width="23" height="21" rx="7"/>
          <text>{end.label}</text>
        } else {
          // Two letters are fitted to their background, whatever the device's font.
          <rect x="-14.5" y="-10.5" width="29" height="21" rx="7"/>
          <text textLength="25" lengthAdjust="spacingAndGlyphs">{end.label}</text>
        }
      </g>
    }
  </g>
}
