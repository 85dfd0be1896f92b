// The screen on which one kolam is played.
import icons { Icon }
import page
import storage
import widgets/shortcuts
import ./board { Board }
import ./finished { Finished }
import ./focus
import ./game { saved_game }
import ./picks { Pick }
import ./places
import ./rules_panel { RulesPanel }
import ./session { Command, Session }
import ./status { SaveNotice, Status }

const keys: List<shortcuts.Command<Command>> = [
  shortcuts.Command { id: Command.hint, label: "Show a hint, or follow it", keys: "h" },
  shortcuts.Command { id: Command.undo, label: "Undo", keys: "mod+z" },
  shortcuts.Command { id: Command.redo, label: "Redo", keys: "mod+shift+z" },
  shortcuts.Command { id: Command.start_trial, label: "Pencil", keys: "p" },
  shortcuts.Command { id: Command.end_trial(:keep), label: "Keep", keys: "k" },
  shortcuts.Command { id: Command.end_trial(:rub_out), label: "Rub out", keys: "r" },
  shortcuts.Command { id: Command.end_trial(:rule_out), label: "Rule out the guess", keys: "g" },
  shortcuts.Command { id: Command.rotate, label: "Rotate", keys: "q" },
]

live shows_flags = storage.slot("kolam-shows-traps", false)
live shows_labels = storage.slot("kolam-shows-labels", false)

pub view Play(pick: Pick) {
  var tracings = 0
  var listener = shortcuts.Listener()

  live game = saved_game(pick)
  live is_solved = @game.session.attempt.is_solved()

  // A key that's held isn't a second press, or one hint would run on to the answer.
  fn press(event: KeyEvent) {
    command = @listener.press(event, keys) else return
    if not event.repeat or command is :undo | :redo { @game.run(command) }
  }

  <title>"{places.title(pick)} · One Line Around the Dots"</title>
  <main class="play" class.teaching={pick.lesson() is not none} on.keydown={press(event)}>
    <header>
      <a class="button ghost icon" href={places.home} aria-label="All kolam">
        <Icon name={icons.arrow_left}/>
      </a>
      <hgroup>
        <p>{places.caption(pick)}</p>
        <h1>{places.title(pick)}</h1>
      </hgroup>
    </header>
    <div class="floor" class.dawn={@is_solved}>
      <Board
        session={@game.session}
        shows_flags={@shows_flags.value}
        shows_labels={@shows_labels.value}
        tracings={@tracings}
        on.command={@game.run(value)}
      />
    </div>
    <aside>
      <Tools session={@game.session} on.command={@game.run(value)}/>
      if not @is_solved {
        <TrialTools session={@game.session} on.command={@game.run(value)}/>
      }
      <SaveNotice/>
      if @is_solved {
        <Finished pick={pick} answer={@game.session.attempt.figure} on.trace={@tracings += 1}/>
      } else {
        <div class="words">
          if pick.lesson() is some(lesson) { <p class="lesson">{lesson}</p> }
          <Status session={@game.session}/>
        </div>
        <label>
          <input
            type="checkbox"
            role="switch"
            checked={@shows_flags.value}
            on.change={@shows_flags.set(checked)}
          />
          "Flag choices that would close a loop"
        </label>
        if @shows_flags.value {
          <small class="muted">"In a red gap, the dotted choice is the one to avoid."</small>
        }
        <label>
          <input
            type="checkbox"
            role="switch"
            checked={@shows_labels.value}
            on.change={@shows_labels.set(checked)}
          />
          "Letter the ends of each strand"
        </label>
        <RulesPanel keys={keys}/>
      }
    </aside>
  </main>
}

// Rotating puts the gaps in a new order, and the browser then scrolls to the one with the focus. A
// second tap on Rotate could land on the board.
fn keep_scroll() {
  whole = page.rect("html") else panic("there's no page")
  Window.scroll("html", 0, (-whole.y).round().to_int() else panic("not a number"))
}

// On a finished kolam, Hint spreads over Rotate's place, so that Undo and Redo stay in theirs.
view Tools(session: Session, on.command: Command) {
  live is_solved = session.attempt.is_solved()

  <div class="tools">
    <button
      class="primary"
      class.wide={@is_solved}
      disabled={session.is_off(:hint)}
      on.click={on.command(:hint)}
    >
      <Icon name={icons.lightbulb}/>
      match session.hint {
        none => "Hint"
        some(:mistake(_)) => "Open it"
        some(:deduction(_)) => "Settle it"
      }
    </button>
    if not @is_solved {
      // A gap keeps the focus, even when this is pressed with a pointer.
      <button
        on.mousedown={if focus.is_on(".gap") { event.prevent_default() }}
        on.click={
          on.command(:rotate)
          keep_scroll()
        }
      >
        <Icon name={icons.rotate_cw_square}/>
        "Rotate"
      </button>
    }
    <button disabled={session.is_off(:undo)} on.click={on.command(:undo)}>
      <Icon name={icons.undo_2}/>
      "Undo"
    </button>
    <button disabled={session.is_off(:redo)} on.click={on.command(:redo)}>
      <Icon name={icons.redo_2}/>
      "Redo"
    </button>
    <button disabled={session.is_off(:clear)} on.click={on.command(:clear)}>
      <Icon name={icons.eraser}/>
      "Clear"
    </button>
  </div>
}

// Pencil stays in its place, so that a double click on it, or on an ending, doesn't hit another.
view TrialTools(session: Session, on.command: Command) {
  live is_on = session.attempt.trial is not none

  <div class="tools trial">
    <button
      id="pencil"
      aria-disabled={session.is_off(:start_trial)}
      on.click={on.command(:start_trial)}
    >
      <Icon name={icons.pencil}/>
      "Pencil"
    </button>
    if @is_on {
      <button on.click={on.command(:end_trial(:keep))}><Icon name={icons.check}/>"Keep"</button>
      <button on.click={on.command(:end_trial(:rub_out))}><Icon name={icons.x}/>"Rub out"</button>
      <button
        disabled={session.is_off(:end_trial(:rule_out))}
        on.click={on.command(:end_trial(:rule_out))}
      >
        <Icon name={icons.ban}/>
        "Rule out the guess"
      </button>
    } else {
      <small class="muted">"Try an idea, and then keep it or rub it out."</small>
    }
  </div>
}
