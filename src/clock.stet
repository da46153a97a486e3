// Moves the simulated clock along with the real one.
import tasks
import ./saving

// Simulated seconds for each real one. At 0, only ADVANCE moves the clock.
pub type Speed = Int where 0 <= it <= 3_600

// Runs until it's canceled. While steps can't be saved, the simulation stands still.
pub fn run(speed: Speed) {
  if speed == 0 { return }

  // Each step is due a second after the last was due, so the time spent saving doesn't add up.
  // But none is due in the past, so a longer holdup isn't made up afterward.
  var due = Clock.monotonic(), is_stalled = false
  loop {
    now = Clock.monotonic()
    due = max(due + 1s, now)
    if tasks.sleep(due - now) is not :woke { return }
    saving.change(state => state.advance(speed)) catch e {
      if tasks.is_canceled() { return }
      if not is_stalled { Log.line("the clock is stopped until it can be saved: {e}") }
      is_stalled = true
      continue
    }

    is_stalled = false
  }
}
