// A button for each gap, which lies over the board.
import ./attempt { Attempt }
import ./cursor { Arrow }
import ./curves { disc_radius, placed_at }
import ./figure { Mark }
import ./grid { Point }
import ./labels { End }
import ./logic { Move }
import ./rotation { Rotation }
import ./session { Command }
import ./words

table next_mark(mark: Mark) -> Mark {
  :open     => :crossing
  :crossing => :turns
  :turns    => :open
}

table arrow_for(key: Str) -> Arrow? {
  "ArrowLeft"  => :left
  "ArrowRight" => :right
  "ArrowUp"    => :up
  "ArrowDown"  => :down
  else         => none
}

table mark_for(key: Str, mark: Mark) -> Mark? {
  "Enter" or " "          | _ => next_mark(mark)
  "x" or "X"              | _ => :crossing
  "o" or "O"              | _ => :turns
  "Backspace" or "Delete" | _ => :open
  _                       | _ => none
}

pub fn focus(gap: Point) { Window.focus("gap-{gap.x}-{gap.y}") }

// Tab stops at just one gap, and the arrow keys move from there.
pub view Gaps(
  attempt: Attempt,
  flagged: [Move],
  ends: [End],
  rotation: Rotation,
  on.command: Command,
) {
  var last_focused: Point? = none

  live gaps = rotation.in_order(attempt.figure.shape.gaps)
  live tab_stop = @last_focused else @gaps[0]

  // A marked crossing can't be changed, so pressing it counts along its line instead.
  fn choose(gap: Point, mark: Mark) {
    match attempt.kolam.puzzle.clue_in(gap) {
      some(clue) => on.command(:count_along(clue))
      none => on.command(:mark(gap, mark))
    }
  }

  fn press(event: KeyEvent, gap: Point, mark: Mark) {
    if event.ctrl or event.meta or event.alt { return }
    if arrow_for(event.key) is some(arrow) {
      focus(cursor.moved(@gaps, gap, arrow, rotation))
    } else {
      chosen = mark_for(event.key, mark) else return
      if not event.repeat { choose(gap, chosen) }
    }

    event.prevent_default()
  }

  for gap in @gaps key gap.index() {
    mark = attempt.figure.at(gap) else panic("not a gap")
    <g
      id="gap-{gap.x}-{gap.y}"
      class="gap"
      class.open={mark == :open}
      transform={placed_at(gap)}
      role="button"
      tabindex={if gap == @tab_stop { 0 } else { -1 }}
      aria-label={words.full_gap_name(attempt, gap, mark, flagged, ends, rotation)}
      on.focus={@last_focused = gap}
      on.click={choose(gap, next_mark(mark))}
      on.contextmenu.prevent={choose(gap, next_mark(next_mark(mark)))}
      on.keydown={press(event, gap, mark)}
    >
      <path class="target" d="M 0 -50 L 50 0 L 0 50 L -50 0 Z"/>
      // The ring that shows the focus has to clear a pencil mark's square.
      <circle class="halo" r={if attempt.pencil().has(gap) { 29 } else { 24 }}/>
      <path class="seed" d="M 0 -7 L 7 0 L 0 7 L -7 0 Z"/>
    </g>
  }

  // The gaps' targets meet at the dots, so each dot has a shield that takes the tap and does
  // nothing. It doesn't even let the focus leave a gap, or the browser's menu open.
  for dot in attempt.figure.shape.dots key dot.index() {
    <circle
      class="shield"
      r={disc_radius}
      transform={placed_at(dot)}
      on.mousedown={event.prevent_default()}
      on.contextmenu={event.prevent_default()}
    />
  }
}
