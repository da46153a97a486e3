// The machine's body: its door, drum, valves and meters. A controller only sees it through Sensors
// and drives it through Outputs. The interlocks are here, so they hold whatever a controller asks.
import bytes { Bytes }
import ./counters { max_count }
import ./laundry { Garment, Laundry }
import ./refusal { Refusal }
import ./speed { allowed_rpm, clinging_rpm, max_rpm, Rpm, tumbling_rpm }
import ./tub { Amount, Tub }

// Any more free water than this would spill out of an open door.
pub const sill_ml = 4_000

pub const inlet_ml_per_second = 200
pub const pump_ml_per_second = 300
pub const heater_watts = 2_000
const valve_watts = 8
const pump_watts = 40

// Laundry soaks faster than the inlet runs, so the level only rises once the laundry is saturated.
pub const soak_ml_per_second = 250
const wring_ml_per_second = 120

pub const motor_rpm_per_second = 20
const coasting_rpm_per_second = 10

// With power, the drum stops within this time from any speed.
pub const braking_seconds = max_rpm / motor_rpm_per_second

pub type Door = open | closed | locked

// A caller can damage these parts, to see how their app copes.
pub type Part = inlet | pump | heater

pub table Condition | percent: Amount {
  ok                | 100
  weak              | 50
  dead              | 0
}

pub data Parts { inlet: Condition = :ok, pump: Condition = :ok, heater: Condition = :ok }

pub fn Parts.condition(self, part: Part) -> Condition {
  match part {
    :inlet => @inlet
    :pump => @pump
    :heater => @heater
  }
}

// What a part that's rated at `full` delivers.
fn Condition.scale(self, full: Amount) -> Amount { full * @percent / 100 }

pub data Outputs { rpm: Rpm = 0, inlet: Bool = false, pump: Bool = false, heater: Bool = false }

// There's no scale here, so a controller can't know what the laundry weighs.
pub data Sensors {
  level_ml: Amount,
  metered_ml: Amount,
  gone_ml: Amount,  // All that has been pumped out, or was still unseen when the drum was unloaded.
  millicelsius: Int,
  suds_ppm: Int,
  imbalance_grams: Int,
}

pub type Hardware {
  pub readonly has_power: Bool = true,
  pub readonly door: Door = :open,
  pub readonly rpm: Rpm = 0,
  pub readonly imbalance_grams: Int = 0,  // This is 0 while the laundry is loose.
  pub readonly laundry: Laundry = Laundry.empty(),
  pub readonly tub: Tub = Tub.empty(),
  pub readonly metered_joules: Amount = 0,
  pub readonly parts: Parts = Parts {},
  times_clung: Int = 0,  // This seeds each arrangement of the laundry, so that a run repeats.
}
  // **The door** is locked whenever the drum is turning or the water is above the sill.
  claim @door is :locked or (@rpm == 0 and @tub.level_ml <= sill_ml)
  // **The speed** is never more than the measured imbalance allows.
  claim @rpm <= allowed_rpm(@imbalance_grams)
  // Only what clings is measured, so no garment may be loose in a spin.
  claim if @rpm >= clinging_rpm { @laundry.is_clinging() } else { @laundry.is_loose() }
  claim @tub.soaked_ml <= @laundry.capacity_ml()
  // Only time changes the speed or what a turning drum holds, so the measurement can't go stale.
  claim every method except [run_second] {
    @rpm == old @rpm
      and @imbalance_grams == old @imbalance_grams
      and (@rpm == 0 or (@laundry == old @laundry and @tub.soaked_ml == old @tub.soaked_ml))
  }

pub Hardware is Bytes

pub fn Hardware.new() -> Hardware { Hardware {} }

pub fn Hardware.sensors(self) -> Sensors {
  Sensors {
    level_ml: @tub.level_ml,
    metered_ml: @tub.metered_ml,
    gone_ml: @tub.gone_ml,
    millicelsius: @tub.millicelsius(),
    suds_ppm: @tub.suds_ppm(),
    imbalance_grams: @imbalance_grams,
  }
}

pub fn Hardware.has_room_to_count(self) -> Bool {
  @tub.has_room_to_count() and @metered_joules < max_count and @times_clung < max_count
}

// ## The door

pub fn Hardware.open_door(edit self) {
  claim succeeds == (old @door is not :locked)

  if @door is :locked { fail Refusal.door_locked }
  @door = :open
}

pub fn Hardware.close_door(edit self) {
  if @door is :open { @door = :closed }
}

pub fn Hardware.lock_door(edit self) {
  if not @has_power { fail Refusal.no_power }
  if @door is :open { fail Refusal.door_open }
  @door = :locked
}

// The latch needs power to move, so a power cut leaves it as it was.
pub fn Hardware.unlock_door_if_safe(edit self) {
  // With power, the door isn't kept locked once it's safe.
  claim if @has_power and @rpm == 0 and @tub.level_ml <= sill_ml { @door is not :locked }
  claim if not @has_power { @door == old @door }

  if @door is :locked and @has_power and @is_safe_to_open() { @door = :closed }
}

// The cord moves the latch when there's no power to, but it's held by the same interlock.
pub fn Hardware.release_door(edit self) {
  if @door is not :locked { return }
  if @has_power or not @is_safe_to_open() { fail Refusal.door_locked }
  @door = :closed
}

fn Hardware.is_safe_to_open(self) -> Bool { @rpm == 0 and @tub.level_ml <= sill_ml }

pub fn Hardware.load(edit self, take garment: Garment) {
  @check_door_is_open()
  @laundry.add(garment)
}

pub fn Hardware.unload(edit self) {
  @check_door_is_open()
  @laundry = Laundry.empty()
  @tub.remove_laundry()
}

fn Hardware.check_door_is_open(self) {
  match @door {
    :open => {}
    :closed => fail Refusal.door_closed
    :locked => fail Refusal.door_locked
  }
}

// ## Running

pub inline fn Hardware.add_detergent(edit self, ml: Amount) { @tub.add_detergent(ml) }

pub fn Hardware.discard_dry_detergent(edit self) { @tub.discard_dry_detergent() }

pub fn Hardware.cool(edit self) { @tub.cool() }

pub fn Hardware.set_power(edit self, is_on: Bool) { @has_power = is_on }

pub fn Hardware.set_condition(edit self, part: Part, condition: Condition) {
  match part {
    :inlet => @parts.inlet = condition
    :pump => @parts.pump = condition
    :heater => @parts.heater = condition
  }
}

// Lets one second pass. The outputs only take effect with the power on and the door locked.
pub fn Hardware.run_second(edit self, requested: Outputs) {
  proved require @has_room_to_count()
  claim never panics
  claim terminates

  // The measurement that limits the speed is of the laundry as it is now, and is never stale.
  claim @imbalance_grams == @laundry.imbalance_grams(@tub.soaked_ml)

  outputs = if @has_power and @door is :locked { requested } else { Outputs {} }
  rpm = next_rpm(@rpm, outputs.rpm, @has_power)
  if rpm < clinging_rpm {
    @laundry.fall()
  } else if @rpm < clinging_rpm {
    @laundry.cling(@tub.soaked_ml, seed: @times_clung)
    @times_clung += 1
  }

  @metered_joules += watts(outputs, @parts, rpm)
  move_water(edit @tub, outputs, @parts, rpm, @laundry.capacity_ml())

  // Wringing can make an even load uneven, so the imbalance is measured every second. A spring
  // brake, which needs no power, then holds the drum to the limit.
  @imbalance_grams = @laundry.imbalance_grams(@tub.soaked_ml)
  @rpm = min(rpm, allowed_rpm(@imbalance_grams))
}

fn next_rpm(rpm: Rpm, target: Rpm, has_power: Bool) -> Rpm {
  if target >= rpm { return min(target, rpm + motor_rpm_per_second) }
  max(target, rpm - if has_power { motor_rpm_per_second } else { coasting_rpm_per_second })
}

// A blocked pump draws as much as one that works, but a failing heater only draws what it delivers.
fn watts(outputs: Outputs, parts: Parts, rpm: Rpm) -> Amount {
  var total = 0
  if outputs.rpm > 0 { total += 60 + rpm / 4 }
  if outputs.inlet { total += valve_watts }
  if outputs.pump { total += pump_watts }
  if outputs.heater { total += parts.heater.scale(heater_watts) }
  total
}

fn move_water(edit tub: Tub, outputs: Outputs, parts: Parts, rpm: Rpm, capacity_ml: Amount) {
  if outputs.inlet { tub.fill(parts.inlet.scale(inlet_ml_per_second)) }
  if outputs.heater { tub.heat(parts.heater.scale(heater_watts)) }
  if outputs.rpm == tumbling_rpm and rpm < clinging_rpm {
    tub.soak(soak_ml_per_second, capacity_ml)
  }

  if rpm > clinging_rpm {
    tub.wring(wring_ml_per_second, capacity_ml * kept_percent(rpm) / 100)
  }

  if outputs.pump { tub.pump(parts.pump.scale(pump_ml_per_second)) }
}

// How much of its capacity the laundry keeps: about half at 600 rpm, and a quarter at 1,400.
fn kept_percent(rpm: Rpm) -> Amount { 60_000 / (500 + rpm * 4 / 3) }
