// Telling a launch's story. `print` writes to standard error, `record` adds a step to the launch's
// entry, and `close` adds the last step, which ends the launch.
part of launch

fn Guard.print(self, message: Str) {
  io.print_error(
    "jobguard: {@request.place.name} #{@number}: {printf.replace_control_chars(message)}"
  )
}

fn Guard.record_step(self, step: Str) {
  var turn = store.take_turn_for(@request.place, @id())
  turn.state.ledger.note(@number, step)
  turn.commit()
}

fn Guard.record_and_print(self, step: Str) {
  @record_step(step)
  @print(step)
}

// Closes a launch that has no ending to give. It does nothing if the launch is no longer on record.
fn Guard.close_early(edit self, step: Str) {
  var turn = @take_turn() catch NotOnRecord(_) { return }
  turn.state.ledger.close(@number, :cut_short, step)
  turn.commit()
}

fn Guard.close_and_print(edit self, step: Str) {
  @close_early(step)
  @print(step)
}

// If this can't be saved either, the next turn finds that the guard is gone, and closes the launch.
fn Guard.close_after_failure(edit self, problem: Str) {
  @close_early("its guard failed: {problem}") catch _ {}
}
