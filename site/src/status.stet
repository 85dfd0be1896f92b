// How the kolam stands, in figures and in a sentence.
import ./session { Session }
import ./strands
import ./words

pub view Status(session: Session) {
  live figure = session.attempt.figure
  live open_gaps = @figure.open_gaps().size
  live fault = session.attempt.fault()

  <section class="status-card" class.trouble={@fault is not none}>
    <dl>
      <div><dt>"Open gaps"</dt><dd>"{@open_gaps}"</dd></div>
      <div><dt>"Strands"</dt><dd>"{strands.strands_of(@figure).size}"</dd></div>
    </dl>
    <div class="message" role="status">
      if @fault is some(found) { <p>{words.fault(found, @figure)}</p> }
      if session.counted is some(clue) {
        <p>{words.route(clue, @figure)}</p>
      } else if @fault is none {
        <p class="muted">"Settle every gap, so that the strands join into one closed line."</p>
      }
    </div>
  </section>
}
