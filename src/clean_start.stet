// How a cycle comes to start clean and cold, whatever earlier cycles left in the tub. Their heat is
// cleared, their standing water is pumped out, and only then does its own detergent go in. Washer's
// claims say what that comes to.
//
// What an earlier cycle left is cleared as the next one starts, and not as it ends, so that this
// also covers a washer that an earlier build saved hot or with dry detergent in it.
import ./cycle { Cycle }
import ./hardware { Hardware, Sensors }
import ./program { Stage, StandingMl }
import ./schedule { Schedule }
import ./tub { tap_millicelsius }
import ./washer { Order }

// Readies the tub for this order, and returns its cycle.
pub fn begin(edit hardware: Hardware, order: Order) -> Cycle {
  hardware.cool()
  cycle = Cycle.new(order.program, hardware.sensors())
  add_detergent_if_due(edit hardware, order, cycle.schedule)
  cycle
}

// Between cycles the tub already reads as cold, since no cycle will get its heat.
pub fn idle_sensors(hardware: Hardware) -> Sensors {
  Sensors { ..hardware.sensors(), millicelsius: tap_millicelsius }
}

// The stages that lead up to a wash or a rinse. Standing water goes first, or the laundry would
// soak it up. `spin` wets nothing, so it has neither stage.
pub fn opening_stages(standing_ml: StandingMl) -> List<Stage> {
  if standing_ml > 0 { [:pump_out, :sense] } else { [:sense] }
}

// Call this as a cycle starts, and after each second that it has had with power. It's inline so
// that the proof that it can't overflow has its caller's facts.
pub inline fn add_detergent_if_due(edit hardware: Hardware, order: Order, schedule: Schedule) {
  if not is_detergent_due(schedule) { return }
  hardware.discard_dry_detergent()
  hardware.add_detergent(order.detergent_ml)
}

// It goes in as sensing begins, so that none is pumped out. `spin` never senses, and takes it at
// once.
fn is_detergent_due(schedule: Schedule) -> Bool {
  schedule.stage is :sense and schedule.spent == 0
    or schedule.recipe.program is :spin and schedule.elapsed == 0
}
