// What can be added up over a history, for the claims that say what it comes to. Only claims use
// this.
import ./events { Change, Event }
import ./schedule { Reason }
import ./washer { Usage }

// Each is of one cycle. Its water and its energy are the meters at its end, less those at its
// start.
pub spec type Tally = starts | ends | delay(Reason) | water | energy

pub spec fn Tally.of_meters(self, meters: Usage) -> Int {
  match self {
    :water => meters.water_ml
    :energy => meters.energy_joules
    :starts | :ends | :delay(_) => 0
  }
}

pub spec fn Tally.of_start(self, meters: Usage) -> Int {
  if self is :starts { 1 } else { -@of_meters(meters) }
}

pub spec fn Tally.of_end(self, meters: Usage) -> Int {
  if self is :ends { 1 } else { @of_meters(meters) }
}

// What one change adds to this tally of the cycle `id`.
pub spec fn Tally.of_change(self, id: Int, change: Change, meters: Usage) -> Int {
  match change {
    :started(cycle, _, _, _) if cycle == id => @of_start(meters)
    :ended(cycle, _) if cycle == id => @of_end(meters)
    :delay(cycle, reason, seconds, _) if cycle == id and self == :delay(reason) => seconds
    else => 0
  }
}

pub spec fn Tally.of_changes(self, id: Int, changes: [Change], meters: Usage) -> Int {
  changes.sum(change => @of_change(id, change, meters))
}

pub spec fn Tally.of_event(self, id: Int, event: Event?) -> Int {
  if event is some(told) { @of_change(id, told.change, told.meters) } else { 0 }
}
