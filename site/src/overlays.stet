// What's drawn on the board to explain it.
import ./curves { placed_at }
import ./figure { Figure }
import ./grid { Point, Step }
import ./hints { Hint }
import ./logic { Deduction, Move }
import ./returns { ReturnClue }

// A red glow, which goes under the strands.
pub view LoopGlow(figure: Figure, steps: [Step]) {
  <path class="loop" d={curves.path(figure, steps)}/>
}

// A pale glow along the line from a marked crossing, which also goes under the strands.
pub view RouteGlow(figure: Figure, clue: ReturnClue) {
  <path class="route" d={curves.path(figure, returns.route(figure, clue.leaving).steps)}/>
}

// Numbers the gaps that the line passes from a marked crossing.
pub view RouteNumbers(figure: Figure, clue: ReturnClue) {
  for i, step in returns.route(figure, clue.leaving).passed key i {
    at = curves.tally_position(figure, step)
    <g class="tally" class.over={i >= clue.count} transform="translate({at.x} {at.y})">
      <circle r="11.5"/>
      <text>"{i + 1}"</text>
    </g>
  }
}

// Each pencil mark lies on a square, since flags and hints are round. The guess's is solid white,
// so its strands get a dark edge there. These go under everything else, and hide nothing.
pub view PencilSquares(figure: Figure, pencil: [Point]) {
  for i, gap in pencil key gap.index() {
    <path
      class="pencil"
      class.guess={i == 0}
      d="M -20 -20 h 40 v 40 h -40 Z"
      transform={placed_at(gap)}
    />
  }
  if pencil.first() is some(guess) {
    <path class="guess-edge" d={curves.gap_path(figure, guess)}/>
  }
}

// A dotted sketch of a move that hasn't been made.
view Sketch(figure: Figure, move: Move, is_ruled_out: Bool) {
  <path
    class="sketch"
    class.ruled-out={is_ruled_out}
    d={curves.gap_path(figure.having(move.gap, move.choice), move.gap)}
  />
}

pub view Flag(figure: Figure, move: Move) {
  <circle class="flag" r="25" transform={placed_at(move.gap)}/>
  <Sketch figure={figure} move={move} is_ruled_out={true}/>
}

// The part of a hint that goes under the strands.
pub view HintGlow(deduction: Deduction) {
  match deduction.fault {
    :separate_loop(steps) => <LoopGlow figure={deduction.supposed} steps={steps}/>
    :too_many_crossings(clue) | :too_few_crossings(clue) => <ClueGlow point={clue.dot}/>
    :wrong_return(clue) => {
      <RouteGlow figure={deduction.supposed} clue={clue}/>
      <ClueGlow point={clue.gap()}/>
    }
  }
}

view ClueGlow(point: Point) {
  <circle class="clue-glow" r="27" transform={placed_at(point)}/>
}

// The part of a hint that goes over them.
pub view HintMarks(figure: Figure, hint: Hint) {
  <circle class="ring" key={hint.gap().index()} r="32" transform={placed_at(hint.gap())}/>
  if hint is :deduction(found) {
    <Sketch figure={figure} move={found.tried} is_ruled_out={true}/>
    for move in found.forced key move.gap.index() {
      <Sketch figure={figure} move={move} is_ruled_out={false}/>
    }
  }
}
