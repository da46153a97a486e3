// The requests that only read, and the JSON that they reply with.
import json { Json }
import ./laundry { Garment }
import ./protocol { Query }
import ./state { State }

data DrumReply { garments: List<Garment> }

DrumReply is Json { writes_null = true }

// Returns the reply.
pub fn run(state: State, query: Query) -> Text {
  body = match query {
    :drum => json.encode(DrumReply { garments: state.laundry.garments })
  }

  "OK {body}"
}
