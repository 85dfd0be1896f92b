// How the kolam stands, in figures and in a sentence.
import ./progress
import ./session { Session }
import ./strands
import ./words

pub view Status(session: Session) {
  live figure = session.attempt.figure
  live open_gaps = @figure.open_gaps().size
  live puzzle = session.attempt.kolam.puzzle
  live fault = session.attempt.fault()

  <section
    class="status-card"
    class.trouble={@fault is not none}
    class.hinting={session.hint is not none}
  >
    <dl>
      <div><dt>"Open gaps"</dt><dd>"{@open_gaps}"</dd></div>
      <div><dt>"Strands"</dt><dd>"{strands.count_colored(@figure)}"</dd></div>
    </dl>
    <div class="message" role="status">
      if session.hint is some(hint) {
        <p class="sr-only">"{words.gap_name(@puzzle, hint.gap(), session.rotation)}."</p>
        <p class="hint">{words.hint(hint)}</p>
      } else if @fault is none and session.counted is none and session.refused is none {
        <p class="muted">{words.advice(session.attempt)}</p>
      } else {
        if session.refused is some(gap) {
          <p class="sr-only">"{words.gap_name(@puzzle, gap, session.rotation)}."</p>
          <p>"That mark is in ink, so it can’t be changed until the trial ends."</p>
        }
        if @fault is some(found) { <p>{words.fault(found, @figure)}</p> }
        if session.counted is some(clue) { <p>{words.route(clue, @figure)}</p> }
      }
    </div>
  </section>
}

pub view SaveNotice() {
  loss = progress.loss() else return

  <p class="alert" role="alert">
    match loss {
      :total => "Your saved progress couldn’t be read, but you can still play."
      :partial => "Some of your saved progress couldn’t be read, but the rest is here."
    }
  </p>
}
