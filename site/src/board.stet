// The board, in layers from the floor up.
import ./curves { unit }
import ./drawing { Tracing }
import ./figure { Figure }
import ./flags
import ./gaps { Gaps }
import ./label_layer { LabelLayer }
import ./labels
import ./overlays { Flag, HintGlow, HintMarks, LoopGlow, PencilSquares, RouteGlow, RouteNumbers }
import ./pieces { Pieces }
import ./session { Command, Session }
import ./strands

// A small figure gets a wider margin, so that it isn't blown up to fill the window.
fn view_box(figure: Figure) -> Text {
  (width, height) = curves.extent(figure)
  margin = if max(width, height) < 8 * unit { 40 } else { 6 }
  "{-margin} {-margin} {width + 2 * margin} {height + 2 * margin}"
}

// A finished figure is traced again whenever `tracings` changes.
pub view Board(
  session: Session,
  shows_flags: Bool,
  shows_labels: Bool,
  tracings: Int,
  on.command: Command,
) {
  live figure = session.attempt.figure
  live is_solved = session.attempt.is_solved()
  live flagged = if shows_flags { flags.flagged_moves(@figure) } else { [] }
  live ends = if shows_labels { labels.ends(session) } else { [] }
  live counted = if @is_solved { none } else { session.counted }

  <svg
    class="board"
    class.solved={@is_solved}
    style.--quarters={session.rotation.quarters}
    viewBox={view_box(@figure)}
    role="group"
    aria-label="Kolam"
  >
    <PencilSquares figure={@figure} pencil={session.attempt.pencil()}/>
    if @counted is some(clue) { <RouteGlow figure={@figure} clue={clue}/> }
    for steps in strands.separate_loops(@figure) key steps[0].index() {
      <LoopGlow figure={@figure} steps={steps}/>
    }
    if session.hint is some(:deduction(found)) { <HintGlow deduction={found}/> }
    <Pieces
      puzzle={session.attempt.kolam.puzzle}
      figure={@figure}
      coloring={session.coloring}
      rotation={session.rotation}
    />
    if @counted is some(clue) { <RouteNumbers figure={@figure} clue={clue}/> }
    if session.hint is some(hint) {
      <HintMarks figure={@figure} hint={hint}/>
    } else {
      for move in @flagged key (move.gap.index(), move.choice) {
        <Flag figure={@figure} move={move}/>
      }
    }
    if @is_solved {
      <Tracing key={tracings} answer={@figure}/>
    } else {
      <Gaps
        attempt={session.attempt}
        flagged={@flagged}
        ends={@ends}
        rotation={session.rotation}
        on.command={on.command(value)}
      />
      if shows_labels {
        <LabelLayer puzzle={session.attempt.kolam.puzzle} ends={@ends} rotation={session.rotation}/>
      }
    }
  </svg>
}
