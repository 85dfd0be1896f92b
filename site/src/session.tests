import ./figure { Figure }
import ./samples { blank_attempt, jasmine, pinwheel }

type Press =
  | mark(u8, Mark)
  | count_along(u8)
  | hint
  | hint_twice
  | undo
  | redo
  | clear
  | start_trial
  | end_trial(Ending)
  | rotate

fn commands_for(press: Press, attempt: Attempt) -> List<Command> {
  (gaps, clues) = (attempt.figure.shape.gaps, attempt.kolam.puzzle.return_clues)
  match press {
    :mark(gap, mark) => [:mark(gaps[gap % gaps.size], mark)]
    :count_along(clue) => [:count_along(clues[clue % clues.size])]
    :hint => [:hint]
    :hint_twice => [:hint, :hint]
    :undo => [:undo]
    :redo => [:redo]
    :clear => [:clear]
    :start_trial => [:start_trial]
    :end_trial(ending) => [:end_trial(ending)]
    :rotate => [:rotate]
  }
}

// The claims say what the other commands do to the board.
test "Undo and Redo step through a plain list of the boards so far" (presses: List<Press>) {
  start = blank_attempt(pinwheel)
  var session = Session(start)
  var boards: List<Attempt> = [start], at = 0
  for command in presses.flat_map(press => commands_for(press, start)) {
    session.run(command)
    match command {
      :undo => at = max(at - 1, 0)
      :redo => at = min(at + 1, boards.size - 1)
      else => if session.attempt != boards[at] {
        boards.truncate(at + 1)
        boards.push(session.attempt)
        at += 1
      }
    }

    expect session.attempt == boards[at] and session.attempt.kolam == start.kolam
    expect (session.is_off(:undo), session.is_off(:redo)) == (at == 0, at == boards.size - 1)
  }
}

// A model of trials, from their rules in README.md. Each pencil mark has the time when it was made,
// and any other mark is ink.
data Sheet { marks: Figure, made_at: Map<Point, Int> = Map(), is_on_trial: Bool = false }

fn Sheet.oldest_first(self) -> List<Point> {
  @made_at.keys().sorted_by(gap => @made_at.get(gap) else 0)
}

fn Sheet.write(edit self, start: Attempt, gap: Point, mark: Mark, now: Int) {
  is_ink = @marks.at(gap) != :open and not @made_at.has(gap)
  if @marks == start.kolam.answer or start.figure.at(gap) != :open { return }
  if @is_on_trial and is_ink { return }
  @marks.set(gap, mark)
  if @is_on_trial { _ = @made_at.get_or_insert(gap, now) }
  if mark == :open { _ = @made_at.swap_remove(gap) }
  if @marks == start.kolam.answer { self = Sheet { marks: @marks } }
}

fn Sheet.after(self, start: Attempt, command: Command, hint: Hint?, now: Int) -> Sheet {
  var next = copy self
  match command {
    :mark(gap, mark) => next.write(start, gap, mark, now)
    :hint => if hint is some(shown) { next.write(start, shown.gap(), shown.mark(), now) }
    :clear => if not @is_on_trial { next.marks = copy start.figure }
    :start_trial => if @marks != start.kolam.answer {
      next.is_on_trial = true
      if hint is some(:deduction(found)) {
        next.write(start, found.tried.gap, found.tried.choice, now)
      }
    }
    :end_trial(:keep) => next = Sheet { marks: @marks }
    :end_trial(ending) => {
      next = Sheet { marks: @marks }
      for gap, _ in @made_at { next.marks.set(gap, :open) }

      if ending == :rule_out {
        guess = @oldest_first().first() else return self
        next.marks.set(guess, if @marks.at(guess) == :turns { :crossing } else { :turns })
      }
    }
    :count_along(_) | :undo | :redo | :rotate => {}
  }

  next
}

test "trials go as they do in a model that dates each pencil mark" (presses: [Press; 60]) {
  // With most of the gaps settled, the answer is often completed.
  start = blank_attempt(pinwheel)
  var session = Session(start)
  for _ in 0..2 * each(0, 6) { session.run(:hint) }

  session = Session(session.attempt)
  var sheets: List<Sheet> = [Sheet { marks: session.attempt.figure }], at = 0
  for now, command in presses.flat_map(press => commands_for(press, start)) {
    next = sheets[at].after(start, command, session.hint, now)
    if next != sheets[at] { (sheets, at) = (sheets[..at + 1] + [next], at + 1) }
    if command == :undo { at = max(at - 1, 0) }
    if command == :redo { at = min(at + 1, sheets.size - 1) }

    session.run(command)
    (attempt, sheet) = (session.attempt, sheets[at])
    expect attempt.figure == sheet.marks and attempt.pencil() == sheet.oldest_first()
    expect (attempt.trial is not none) == sheet.is_on_trial
    if sheet.is_on_trial { expect session.hint is none }
  }
}

test "a command that's ignored leaves the hint on show" {
  var session = Session(blank_attempt(jasmine))
  session.run(:hint)
  session.run(:end_trial(each(Ending.all)))
  expect session.hint is not none and session.is_off(:undo)
}

test "play goes just as it would without Rotate, and nothing else moves the board" (
  presses: [Press; 60],
) {
  start = blank_attempt(pinwheel)
  var plain = Session(start)
  for _ in 0..2 * each(0, 6) { plain.run(:hint) }

  var rotated = copy plain, quarters = 0
  for command in presses.flat_map(press => commands_for(press, start)) {
    rotated.run(command)
    if command != :rotate { plain.run(command) }
    if command == :rotate and plain.attempt.figure != start.kolam.answer { quarters += 1 }
    expect rotated.rotation.quarters == quarters
    expect (rotated.attempt, rotated.coloring, rotated.hint, rotated.counted, rotated.refused)
      == (plain.attempt, plain.coloring, plain.hint, plain.counted, plain.refused)
  }
}
