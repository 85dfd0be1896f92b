// The two switches beside the board, which the browser remembers for every kolam.
import storage

// Flags were once called traps, and the key has to stay as it is in players' browsers.
live flags_slot = storage.slot("kolam-shows-traps", false)
live labels_slot = storage.slot("kolam-shows-labels", false)

pub live shows_flags = @flags_slot.value
pub live shows_labels = @labels_slot.value

pub view Switches() {
  <Switch is_on={@shows_flags} on.flip={@flags_slot.set(value)}>
    "Flag choices that would close a loop"
  </Switch>
  if @shows_flags {
    <small class="muted">"In a red gap, the dotted choice is the one to avoid."</small>
  }
  <Switch is_on={@shows_labels} on.flip={@labels_slot.set(value)}>
    "Letter the ends of each strand"
  </Switch>
}

view Switch(is_on: Bool, children: view(), on.flip: Bool) {
  <label>
    <input type="checkbox" role="switch" checked={is_on} on.change={on.flip(checked)}/>
    children()
  </label>
}
