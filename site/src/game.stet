// A session that's kept in step with the browser: it opens with the saved work, saves each change,
// and follows any other tab that plays the same kolam.
import ./focus
import ./picks { Pick }
import ./progress
import ./session { Command, Session }
import ./work { Work }

pub helper saved_game(pick: Pick) {
  pub var session = Session(progress.work_on(pick).resume(Frozen.of(pick.kolam())))

  live saved = progress.work_on(pick).on_board()

  task follow_other_tabs {
    restart on @saved

    is_ours = @saved == Work.of(@session.attempt).on_board()
    if not is_ours and not @saved.ink.is_empty() {
      before = @session.attempt
      @session.follow(@saved.resume(before.kolam))
      focus.follow_change(before, @session.attempt, @session.rotation)
    }
  }

  pub fn run(command: Command) {
    before = @session.attempt
    @session.run(command)
    focus.follow_change(before, @session.attempt, @session.rotation)
    if @session.attempt != before { progress.record(pick, Work.of(@session.attempt)) }
  }
}
