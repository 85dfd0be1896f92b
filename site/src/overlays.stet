// What's drawn on the board to explain it.
import ./curves
import ./figure { Figure }
import ./grid { Step }
import ./returns { ReturnClue }

// A red glow, which goes under the strands.
pub view LoopGlow(figure: Figure, steps: [Step]) {
  <path class="loop" d={curves.path(figure, steps)}/>
}

// A pale glow along the line from a marked crossing, which also goes under the strands.
pub view RouteGlow(figure: Figure, clue: ReturnClue) {
  <path class="route" d={curves.path(figure, returns.route(figure, clue.leaving).steps)}/>
}

// Numbers the gaps that the line passes from a marked crossing.
pub view RouteNumbers(figure: Figure, clue: ReturnClue) {
  for i, step in returns.route(figure, clue.leaving).passed key i {
    at = curves.label_position(figure, step)
    <g class="tally" class.over={i >= clue.count} transform="translate({at.x} {at.y})">
      <circle r="11.5"/>
      <text>"{i + 1}"</text>
    </g>
  }
}
