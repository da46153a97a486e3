// The requests that change something. Each edits a draft of the State, which is discarded if the
// request is refused.
import ./protocol { Command }
import ./state { State }

// Returns the reply.
pub fn run(edit state: State, command: Command) -> Text {
  match command {
    :open_door => state.hardware.open_door()
    :close_door => state.hardware.close_door()
    :load(garment) => state.hardware.load(garment)
    :unload => state.hardware.unload()
  }

  "OK"
}
