// The board: the dots and their clues, and the strands between them.
import ./curves { placed_at, unit }
import ./drawing { Tracing }
import ./figure { Figure }
import ./gaps { Gaps }
import ./grid { Dot }
import ./overlays { HintGlow, HintMarks, LoopGlow, RouteGlow, RouteNumbers, TrapFlag }
import ./puzzle { DotClue, count_beside }
import ./returns { ReturnClue }
import ./session { Command, Session }
import ./strands { Coloring }
import ./traps

// A small figure gets a wider margin, so that it isn't blown up to fill the window.
fn view_box(figure: Figure) -> Text {
  (width, height) = curves.extent(figure)
  margin = if max(width, height) < 8 * unit { 40 } else { 6 }
  "{-margin} {-margin} {width + 2 * margin} {height + 2 * margin}"
}

// A finished figure is traced again whenever `tracings` changes.
pub view Board(session: Session, shows_traps: Bool, tracings: Int, on.command: Command) {
  live puzzle = session.attempt.kolam.puzzle
  live figure = session.attempt.figure
  live is_solved = session.attempt.is_solved()
  live flagged = if shows_traps { traps.loop_traps(@figure) } else { [] }
  live counted = if @is_solved { none } else { session.counted }

  <svg
    class="board"
    class.solved={@is_solved}
    viewBox={view_box(@figure)}
    role="group"
    aria-label="Kolam"
  >
    if @counted is some(clue) { <RouteGlow figure={@figure} clue={clue}/> }
    for steps in strands.separate_loops(@figure) key steps[0].index() {
      <LoopGlow figure={@figure} steps={steps}/>
    }
    if session.hint is some(:deduction(found)) { <HintGlow figure={@figure} deduction={found}/> }
    <Strands figure={@figure} coloring={session.coloring}/>
    for dot in @figure.shape.dots key dot.index() {
      <DotMark dot={dot} clue={@puzzle.clue_on(dot)} figure={@figure}/>
    }
    for clue in @puzzle.return_clues key clue.gap().index() {
      <ReturnMark clue={clue} figure={@figure}/>
    }
    if @counted is some(clue) { <RouteNumbers figure={@figure} clue={clue}/> }
    if session.hint is some(hint) {
      <HintMarks figure={@figure} hint={hint}/>
    } else {
      for trap in @flagged key (trap.gap.index(), trap.choice) {
        <TrapFlag figure={@figure} trap={trap}/>
      }
    }
    if @is_solved {
      <Tracing key={tracings} answer={@figure}/>
    } else {
      <Gaps attempt={session.attempt} traps={@flagged} on.command={on.command(value)}/>
    }
  </svg>
}

// Each step is a path of its own, so that it can glide to its new shape and color.
view Strands(figure: Figure, coloring: Coloring) {
  <g class="strands">
    for step in figure.steps() key step.index() {
      color = coloring.of(step)
      <path
        d={curves.path(figure, [step])}
        class.loose={color is none}
        stroke="oklch({lightness(color else 0)}% 0.15 {hue(color else 0)})"
      />
    }
  </g>
}

// Hues go round by the golden angle from turmeric yellow, which keeps any few of them far apart.
// Those that do come close differ in lightness.
fn hue(color: Int) -> Int { (88 + color * 137) % 360 }

fn lightness(color: Int) -> Int { [85, 78, 72][color % 3] }

view DotMark(dot: Dot, clue: DotClue?, figure: Figure) {
  <g class="dot" transform={placed_at(dot)}>
    <circle class="flour" r="6.5"/>
    if clue is some(shown) {
      is_broken = shown.fault(figure) is not none
      <g
        class="clue"
        class.broken={is_broken}
        class.met={not is_broken and count_beside(figure, dot, :open) == 0}
      >
        <circle r="17"/>
        <text>"{shown.crossings}"</text>
      </g>
    }
  </g>
}

view ReturnMark(clue: ReturnClue, figure: Figure) {
  live is_broken = not clue.is_possible(figure, 0)
  live has_returned = returns.route(figure, clue.leaving).has_returned

  <g
    class="clue return"
    class.broken={@is_broken}
    class.met={@has_returned and not @is_broken}
    transform={placed_at(clue.gap())}
  >
    <path
      class="arrow"
      d="M 37 0 L 19 -11 L 19 11 Z"
      transform="rotate({clue.leaving.heading().degrees})"
    />
    <circle r="17"/>
    <text>"{clue.count}"</text>
  </g>
}
