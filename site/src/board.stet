// The board: the dots and their clues, the strands, and a button for each gap.
import ./attempt { Attempt }
import ./cursor { Arrow }
import ./curves { unit }
import ./drawing { Tracing }
import ./figure { Figure, Mark }
import ./grid { Dot, Point }
import ./puzzle { DotClue, count_beside }
import ./returns { ReturnClue }
import ./session { Session }
import ./strands { Coloring }
import ./words

// A small figure gets a wider margin, so that it isn't blown up to fill the window.
fn view_box(figure: Figure) -> Text {
  (width, height) = curves.extent(figure)
  margin = if max(width, height) < 8 * unit { 40 } else { 6 }
  "{-margin} {-margin} {width + 2 * margin} {height + 2 * margin}"
}

table next_mark(mark: Mark) -> Mark {
  :open     => :crossing
  :crossing => :turns
  :turns    => :open
}

table arrow_for(key: Str) -> Arrow? {
  "ArrowLeft"  => :left
  "ArrowRight" => :right
  "ArrowUp"    => :up
  "ArrowDown"  => :down
  else         => none
}

table mark_for(key: Str, mark: Mark) -> Mark? {
  "Enter" or " "          | _ => next_mark(mark)
  "x" or "X"              | _ => :crossing
  "o" or "O"              | _ => :turns
  "Backspace" or "Delete" | _ => :open
  _                       | _ => none
}

fn placed_at(point: Point) -> Text { "translate({point.x * unit} {point.y * unit})" }

// A finished figure is traced again whenever `tracings` changes.
pub view Board(session: Session, tracings: Int, on.mark: (Point, Mark)) {
  live puzzle = session.attempt.kolam.puzzle
  live figure = session.attempt.figure
  live is_solved = session.attempt.is_solved()

  <svg
    class="board"
    class.solved={@is_solved}
    viewBox={view_box(@figure)}
    role="group"
    aria-label="Kolam"
  >
    <Strands figure={@figure} coloring={session.coloring}/>
    for dot in @figure.shape.dots key dot.index() {
      <DotMark
        dot={dot}
        clue={@puzzle.dot_clues.first_where(clue => clue.dot == dot)}
        figure={@figure}
      />
    }
    for clue in @puzzle.return_clues key clue.gap().index() {
      <ReturnMark clue={clue} figure={@figure}/>
    }
    if @is_solved {
      <Tracing key={tracings} answer={@figure}/>
    } else {
      <Gaps attempt={session.attempt} on.mark={on.mark(value)}/>
    }
  </svg>
}

// Each step is a path of its own, so that it can glide to its new shape and color.
view Strands(figure: Figure, coloring: Coloring) {
  <g class="strands">
    for step in figure.steps() key step.index() {
      color = coloring.of(step)
      <path
        d={curves.path(figure, [step])}
        class.loose={color is none}
        stroke="oklch({lightness(color else 0)}% 0.15 {hue(color else 0)})"
      />
    }
  </g>
}

// Hues go round by the golden angle from turmeric yellow, which keeps any few of them far apart.
// Those that do come close differ in lightness.
fn hue(color: Int) -> Int { (88 + color * 137) % 360 }

fn lightness(color: Int) -> Int { [85, 78, 72][color % 3] }

view DotMark(dot: Dot, clue: DotClue?, figure: Figure) {
  <g class="dot" transform={placed_at(dot)}>
    <circle class="flour" r="6.5"/>
    if clue is some(shown) {
      is_broken = shown.fault(figure) is not none
      <g
        class="clue"
        class.broken={is_broken}
        class.met={not is_broken and count_beside(figure, dot, :open) == 0}
      >
        <circle r="17"/>
        <text>"{shown.crossings}"</text>
      </g>
    }
  </g>
}

view ReturnMark(clue: ReturnClue, figure: Figure) {
  live is_broken = not clue.is_possible(figure, 0)
  live has_returned = returns.route(figure, clue.leaving).has_returned

  <g
    class="clue return"
    class.broken={@is_broken}
    class.met={@has_returned and not @is_broken}
    transform={placed_at(clue.gap())}
  >
    <path
      class="arrow"
      d="M 37 0 L 19 -11 L 19 11 Z"
      transform="rotate({clue.leaving.heading().degrees})"
    />
    <circle r="17"/>
    <text>"{clue.count}"</text>
  </g>
}

// Tab stops at just one gap, and the arrow keys move from there.
view Gaps(attempt: Attempt, on.mark: (Point, Mark)) {
  var tab_stop = attempt.figure.shape.gaps[0]

  fn press(event: KeyEvent, gap: Point, mark: Mark) {
    if event.ctrl or event.meta or event.alt { return }
    if arrow_for(event.key) is some(arrow) {
      next = cursor.moved(attempt.figure.shape.gaps, gap, arrow)
      Window.focus("gap-{next.x}-{next.y}")
    } else {
      on.mark((gap, mark_for(event.key, mark) else return))
    }

    event.prevent_default()
  }

  for gap in attempt.figure.shape.gaps key gap.index() {
    mark = attempt.figure.at(gap) else continue
    <g
      id="gap-{gap.x}-{gap.y}"
      class="gap"
      class.open={mark == :open}
      transform={placed_at(gap)}
      role="button"
      tabindex={if gap == @tab_stop { 0 } else { -1 }}
      aria-label={words.gap_label(attempt.kolam.puzzle, gap, mark)}
      on.focus={@tab_stop = gap}
      on.click={on.mark((gap, next_mark(mark)))}
      on.contextmenu.prevent={on.mark((gap, next_mark(next_mark(mark))))}
      on.keydown={press(event, gap, mark)}
    >
      <path class="target" d="M 0 -50 L 50 0 L 0 50 L -50 0 Z"/>
      <circle class="halo" r="24"/>
      <path class="seed" d="M 0 -7 L 7 0 L 0 7 L -7 0 Z"/>
    </g>
  }
}
