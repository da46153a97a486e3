// The requests that only read, and the JSON that they reply with.
import json { Json }
import ./laundry { degrees_per_sector, Laundry }
import ./protocol { Query }
import ./state { State }

data GarmentReply { name: Text, grams: Int, absorbency: Int, clings_at_degrees: Int? }
data DrumReply { garments: List<GarmentReply> }

GarmentReply is Json { writes_null = true }
DrumReply is Json

// Returns the reply.
pub fn run(state: State, query: Query) -> Text {
  body = match query {
    :drum => json.encode(describe_drum(state.hardware.laundry))
  }

  "OK {body}"
}

fn describe_drum(laundry: Laundry) -> DrumReply {
  garments = laundry.items.map(item => GarmentReply {
    name: item.garment.name,
    grams: item.garment.grams,
    absorbency: item.garment.absorbency,
    clings_at_degrees: item.sector.map(sector => sector * degrees_per_sector),
  })

  DrumReply { garments }
}
