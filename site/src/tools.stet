// The two rows of buttons beside the board. `Session.is_off` says which of them are off.
import icons { Icon }
import page
import ./focus
import ./session { Command, Session }

// On a finished kolam, Hint spreads over Rotate's place, so that Undo and Redo stay in theirs.
pub view Tools(session: Session, on.command: Command) {
  live is_solved = session.attempt.is_solved()

  <div class="tools">
    <button
      class="primary"
      class.wide={@is_solved}
      disabled={session.is_off(:hint)}
      on.click={on.command(:hint)}
    >
      <Icon name={icons.lightbulb}/>
      match session.hint {
        none => "Hint"
        some(:mistake(_)) => "Open it"
        some(:deduction(_)) => "Settle it"
      }
    </button>
    if not @is_solved {
      // A gap keeps the focus, even when this is pressed with a pointer.
      <button
        on.mousedown={if focus.is_on(".gap") { event.prevent_default() }}
        on.click={
          on.command(:rotate)
          keep_scroll()
        }
      >
        <Icon name={icons.rotate_cw_square}/>
        "Rotate"
      </button>
    }
    <button disabled={session.is_off(:undo)} on.click={on.command(:undo)}>
      <Icon name={icons.undo_2}/>
      "Undo"
    </button>
    <button disabled={session.is_off(:redo)} on.click={on.command(:redo)}>
      <Icon name={icons.redo_2}/>
      "Redo"
    </button>
    <button disabled={session.is_off(:clear)} on.click={on.command(:clear)}>
      <Icon name={icons.eraser}/>
      "Clear"
    </button>
  </div>
}

// Rotating puts the gaps in a new order, and the browser then scrolls to the one with the focus. A
// second tap on Rotate could land on the board.
fn keep_scroll() {
  whole = page.rect("html") else panic("there's no page")
  Window.scroll("html", 0, (-whole.y).round().to_int() else panic("not a number"))
}

// Pencil stays in its place, so that a double click on it, or on an ending, doesn't hit another.
// It's only marked as off, since a disabled button couldn't take the focus.
pub view TrialTools(session: Session, on.command: Command) {
  <div class="tools trial">
    <button
      id="pencil"
      aria-disabled={session.is_off(:start_trial)}
      on.click={on.command(:start_trial)}
    >
      <Icon name={icons.pencil}/>
      "Pencil"
    </button>
    if session.attempt.trial is not none {
      <button on.click={on.command(:end_trial(:keep))}><Icon name={icons.check}/>"Keep"</button>
      <button on.click={on.command(:end_trial(:rub_out))}><Icon name={icons.x}/>"Rub out"</button>
      <button
        disabled={session.is_off(:end_trial(:rule_out))}
        on.click={on.command(:end_trial(:rule_out))}
      >
        <Icon name={icons.ban}/>
        "Rule out the guess"
      </button>
    } else {
      <small class="muted">"Try an idea, and then keep it or rub it out."</small>
    }
  </div>
}
