// The requests that change something. Each edits a draft of the State, which is discarded if the
// request is refused.
import ./protocol { Command }
import ./state { State }

// Returns the reply.
pub fn run(edit state: State, command: Command) -> Text {
  match command {
    :open_door => state.washer.open_door()
    :close_door => state.washer.close_door()
    :load(garment) => state.washer.load(garment)
    :unload => state.washer.unload()
    :set_condition(part, condition) => state.washer.set_condition(part, condition)
    :set_power(is_on) => state.washer.set_power(is_on)
    :cancel => state.washer.cancel()
    :start(order) => return "OK {state.start(order)}"
    :advance(seconds) => {
      state.advance(seconds)
      return "OK {state.washer.now}"
    }
  }

  "OK"
}
