// The requests that change something. Each edits a draft of the State, which is discarded if the
// request is refused.
import ./laundry { Laundry }
import ./protocol { Command }
import ./state { State }

// Returns the reply.
pub fn run(edit state: State, command: Command) -> Text {
  match command {
    :load(garment) => state.laundry.add(garment)
    :unload => state.laundry = Laundry.empty()
  }

  "OK"
}
