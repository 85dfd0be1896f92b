// The keys for the commands. Those that move between gaps and settle them are in gaps.stet.
import widgets/shortcuts
import ./session { Command }

pub const all: List<shortcuts.Command<Command>> = [
  shortcuts.Command { id: Command.hint, label: "Show a hint, or follow it", keys: "h" },
  shortcuts.Command { id: Command.undo, label: "Undo", keys: "mod+z" },
  shortcuts.Command { id: Command.redo, label: "Redo", keys: "mod+shift+z" },
  shortcuts.Command { id: Command.start_trial, label: "Pencil", keys: "p" },
  shortcuts.Command { id: Command.end_trial(:keep), label: "Keep", keys: "k" },
  shortcuts.Command { id: Command.end_trial(:rub_out), label: "Rub out", keys: "r" },
  shortcuts.Command { id: Command.end_trial(:rule_out), label: "Rule out the guess", keys: "g" },
  shortcuts.Command { id: Command.rotate, label: "Rotate", keys: "q" },
]

pub helper keyboard(on.command: Command) {
  var listener = shortcuts.Listener()

  // A key that's held isn't a second press, or one hint would run on to the answer.
  pub fn press(event: KeyEvent) {
    command = @listener.press(event, all) else return
    if not event.repeat or command is :undo | :redo { on.command(command) }
  }
}
