// The requests that change something. Each edits a draft of the State, which is discarded if the
// request is refused.
import ./protocol { Command }
import ./state { State }

// Returns the reply.
pub fn run(edit state: State, command: Command) -> Text {
  match command {
    :open_door => state.operate(washer => washer.open_door())
    :close_door => state.operate(washer => washer.close_door())
    :load(garment) => state.operate(washer => washer.load(garment))
    :unload => state.operate(washer => washer.unload())
    :set_condition(part, condition) =>
      state.operate(washer => washer.set_condition(part, condition))
    :set_power(is_on) => state.operate(washer => washer.set_power(is_on))
    :cancel => state.operate(washer => washer.cancel())
    :release => state.release()
    :start(order) => return "OK {state.start(order)}"
    :advance(seconds) => {
      state.advance(seconds)
      return "OK {state.washer.now}"
    }
  }

  "OK"
}
