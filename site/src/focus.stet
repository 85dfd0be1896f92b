// Where the focus goes when a change to the board takes away the element that had it.
import page
import ./attempt { Attempt }
import ./gaps
import ./rotation { Rotation }

pub fn follow_change(before: Attempt, after: Attempt, rotation: Rotation) {
  if before.is_solved() {
    pass_to_reopened_gap(before, after, rotation)
  } else if before.trial != after.trial and not after.is_solved() and is_on(".tools button") {
    pass_to_pencil()
  }
}

pub fn is_on(selector: Str) -> Bool { Window.find(selector, "").any(found => found.1) }

// A trial's buttons come and go, and it turns others off. Pencil is there before and after.
action pass_to_pencil() {
  restart if running

  await next_draw()
  if not is_on(".tools button:enabled") { Window.focus("pencil") }
}

// A finished kolam's panel has the focus, and goes when the kolam is opened again. The first gap
// that has changed then takes it.
fn pass_to_reopened_gap(before: Attempt, after: Attempt, rotation: Rotation) {
  in_order = rotation.in_order(after.figure.shape.gaps)
  changed = in_order.first_where(gap => after.figure.at(gap) != before.figure.at(gap))
  if changed is some(gap) { gaps.focus(gap) }
}
