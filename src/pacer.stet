// Drives the freezer's clock from the real one. Each second is saved as a change of its own, so
// the freezer stands still while the server is down or can't save, and then carries on.
import tasks
import server/listener
import server/rules
import ./scheduler
import ./state { database }

// The freezer's seconds in each real one, if the disk keeps up.
pub type Speed = Int where 1 <= it <= 1_000

// A second that starts late doesn't put off the ones after it, unless it's later than this. So the
// clock keeps its speed, but doesn't rush to make up for a hold-up while callers wait at the hatch.
const max_lag = 10ms

// Runs until it's canceled, or the server is told to stop. The server may then wait seconds for its
// open connections, while nobody can connect to collect a tray.
pub fn run(speed: Speed) {
  var due = Clock.monotonic(), is_stalled = false
  loop {
    now = Clock.monotonic()
    due = max(due + 1s / speed, now - max_lag)
    if tasks.sleep(max(due - now, 0s)) is not :woke or listener.is_stopping() { return }

    if scheduler.is_at_rest(database.state()) { continue }
    database.change(rules.no_caller(), (state, _) => scheduler.tick(edit state)) catch e {
      if tasks.is_canceled() { return }
      if not is_stalled { Log.line("the freezer is paused until it can save: {e}") }
      is_stalled = true
      continue
    }

    is_stalled = false
  }
}
