// The strands, the dots and the clues, to be drawn inside an <svg>.
import ./curves { disc_radius, placed_at }
import ./figure { Figure }
import ./grid { Dot }
import ./palette
import ./puzzle { DotClue, Puzzle, count_beside }
import ./returns { ReturnClue }
import ./rotation { Rotation }
import ./strands { Coloring }

// A screen reader comes to the dots in the order that they're seen.
pub view Pieces(
  puzzle: Puzzle,
  figure: Figure,
  coloring: Coloring,
  rotation: Rotation = Rotation {},
) {
  <Strands figure={figure} coloring={coloring}/>
  for dot in rotation.in_order(figure.shape.dots) key dot.index() {
    <DotMark dot={dot} clue={puzzle.clue_on(dot)} figure={figure}/>
  }
  for clue in puzzle.return_clues key clue.gap().index() {
    <ReturnMark clue={clue} figure={figure}/>
  }
}

// Each step is a path of its own, so that it can glide to its new shape and color.
view Strands(figure: Figure, coloring: Coloring) {
  <g class="strands">
    for step in figure.steps() key step.index() {
      color = coloring.of(step)
      <path
        d={curves.path(figure, [step])}
        class.loose={color is none}
        stroke="{palette.strand_colors[color else 0]}"
      />
    }
  </g>
}

view DotMark(dot: Dot, clue: DotClue?, figure: Figure) {
  <g class="dot" transform={placed_at(dot)}>
    <circle class="flour" r="6.5"/>
    if clue is some(shown) {
      is_broken = shown.fault(figure) is not none
      <g
        class="clue"
        class.broken={is_broken}
        class.met={not is_broken and count_beside(figure, dot, :open) == 0}
      >
        <circle r={disc_radius}/>
        <text>"{shown.crossings}"</text>
      </g>
    }
  </g>
}

view ReturnMark(clue: ReturnClue, figure: Figure) {
  live is_broken = not clue.is_possible(figure, 0)
  live has_returned = returns.route(figure, clue.leaving).has_returned

  <g
    class="clue return"
    class.broken={@is_broken}
    class.met={@has_returned and not @is_broken}
    transform={placed_at(clue.gap())}
  >
    <path
      class="arrow"
      d="M 39 0 L 21 -11 L 21 11 Z"
      transform="rotate({clue.leaving.heading().degrees})"
    />
    <circle r={disc_radius}/>
    <text>"{clue.count}"</text>
  </g>
}
