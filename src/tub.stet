// The water in the machine, with the heat and the detergent that it carries. Both are mixed evenly
// through all of it, so a laundry load that holds more water also holds on to more soap.
import bytes { Bytes }
import ./counters { max_amount }

pub const tap_millicelsius = 15_000

// It takes this much to warm a liter of water by one degree.
pub const joules_per_liter_degree = 4_186

pub type Amount = Int where it >= 0

pub type Tub {
  pub readonly level_ml: Amount = 0,     // Free water, which the pump can reach.
  pub readonly soaked_ml: Amount = 0,    // Water that the laundry holds.
  pub readonly metered_ml: Amount = 0,   // All that has ever come from the tap.
  pub readonly gone_ml: Amount = 0,      // All that has been pumped out, or left in wet laundry.
  pub readonly heat_joules: Amount = 0,  // Counted from the temperature of the tap.
  pub readonly soap_microliters: Amount = 0,
}
  // The water meter is honest: it shows the water that's here, plus the water that has left.
  claim @metered_ml - @gone_ml == @level_ml + @soaked_ml

pub Tub is Bytes

pub fn Tub.empty() -> Tub { Tub {} }

pub fn Tub.has_room_to_count(self) -> Bool {
  @metered_ml < max_amount and @heat_joules < max_amount and @soap_microliters < max_amount
}

fn Tub.water_ml(self) -> Amount { @level_ml + @soaked_ml }

pub fn Tub.millicelsius(self) -> Int {
  if @water_ml() == 0 { return tap_millicelsius }
  tap_millicelsius + @heat_joules * 1_000_000 / (@water_ml() * joules_per_liter_degree)
}

// Parts per million of detergent in the water.
pub fn Tub.suds_ppm(self) -> Int {
  if @water_ml() == 0 { 0 } else { @soap_microliters * 1_000 / @water_ml() }
}

pub fn Tub.fill(edit self, ml: Amount) {
  @level_ml += ml
  @metered_ml += ml
}

pub fn Tub.heat(edit self, joules: Amount) { @heat_joules += joules }

pub fn Tub.cool(edit self) { @heat_joules = 0 }

pub inline fn Tub.add_detergent(edit self, ml: Amount) { @soap_microliters += ml * 1_000 }

// Detergent that's in water stays with that water.
pub fn Tub.discard_dry_detergent(edit self) {
  if @water_ml() == 0 { @soap_microliters = 0 }
}

// Lets the laundry take up as much as `max_ml`, until it holds `capacity_ml`.
pub fn Tub.soak(edit self, max_ml: Amount, capacity_ml: Int) {
  if @soaked_ml >= capacity_ml { return }
  ml = min(max_ml, min(@level_ml, capacity_ml - @soaked_ml))
  @level_ml -= ml
  @soaked_ml += ml
}

// Wrings as much as `max_ml` out of the laundry, until it holds only `kept_ml`.
pub fn Tub.wring(edit self, max_ml: Amount, kept_ml: Amount) {
  if @soaked_ml <= kept_ml { return }
  ml = min(max_ml, @soaked_ml - kept_ml)
  @soaked_ml -= ml
  @level_ml += ml
}

pub fn Tub.pump(edit self, max_ml: Amount) {
  ml = min(max_ml, @level_ml)
  @lose_share(ml)
  @level_ml -= ml
  @gone_ml += ml
}

// Laundry that's taken out takes its water along.
pub fn Tub.remove_laundry(edit self) {
  @lose_share(@soaked_ml)
  @gone_ml += @soaked_ml
  @soaked_ml = 0
}

// Removes the heat and the soap that are in this much of the water.
fn Tub.lose_share(edit self, ml: Amount) {
  require ml <= @water_ml()

  if ml == 0 { return }
  @heat_joules -= @heat_joules * ml / @water_ml()
  @soap_microliters -= @soap_microliters * ml / @water_ml()
}
