// Drives the freezer's clock from the real one. Each second is saved as a change of its own, so
// the freezer stands still while the server is down or can't save, and then carries on.
import tasks
import server/rules
import ./scheduler
import ./state { database }

// The freezer's seconds in each real one, if the disk keeps up.
pub type Speed = Int where 1 <= it <= 1_000

// Runs until it's canceled.
pub fn run(speed: Speed) {
  var is_stalled = false
  while tasks.sleep(1s / speed) is :woke {
    if scheduler.is_at_rest(database.state()) { continue }
    database.change(rules.no_caller(), (state, _) => scheduler.tick(edit state)) catch e {
      if tasks.is_canceled() { return }
      if not is_stalled { Log.line("the freezer is paused until it can save: {e}") }
      is_stalled = true
      continue
    }

    is_stalled = false
  }
}
