// The whole machine: its body, the cycle that's running in it, and the simulated clock.
import bytes { Bytes }
import json { Json }
import ./clean_start
import ./counters { max_count }
import ./cycle { Cycle, max_cycle_seconds }
import ./hardware {
  braking_seconds, Condition, Hardware, motor_rpm_per_second, Outputs, Part, Sensors, sill_ml,
  soak_ml_per_second,
}
import ./laundry { Garment }
import ./name { Name }
import ./program { Program, sensing_level_ml, Stage }
import ./refusal { Refusal }
import ./schedule { Seconds }
import ./speed { tumbling_rpm }

// This is all that the drawer holds.
pub type DetergentMl = Int where 0 <= it <= 500

pub data Order { roommate: Name, program: Program, detergent_ml: DetergentMl }

pub data Usage is Json { water_ml: Int = 0, energy_joules: Int = 0 }

pub fn Usage.plus(self, more: Usage) -> Usage {
  Usage { water_ml: @water_ml + more.water_ml, energy_joules: @energy_joules + more.energy_joules }
}

fn Usage.minus(self, less: Usage) -> Usage {
  Usage { water_ml: @water_ml - less.water_ml, energy_joules: @energy_joules - less.energy_joules }
}

// One roommate's turn at the machine. Once its cycle is over, it's their receipt.
pub data Run { id: Int, order: Order, started_at: Seconds, cycle: Cycle, used: Usage = Usage {} }

pub type Washer {
  pub readonly now: Seconds = 0,
  pub readonly hardware: Hardware = Hardware.new(),
  pub readonly run: Run? = none,
  pub readonly charged: Usage = Usage {},  // The total of the receipts that it has returned.
  pub readonly runs_started: Int = 0,
  pub readonly waited: Seconds = 0,  // By the running cycle, in a power cut that isn't over.
}
  // **The meters** show exactly what's on the receipts, plus what the running cycle has used.
  claim @hardware.tub.metered_ml - @charged.water_ml == (@run?.used.water_ml else 0)
  claim @hardware.metered_joules - @charged.energy_joules == (@run?.used.energy_joules else 0)
  // Nobody is ever owed water or energy.
  claim 0 <= @charged.water_ml <= @hardware.tub.metered_ml
  claim 0 <= @charged.energy_joules <= @hardware.metered_joules
  // **A running cycle** always has time left, and is short of the limit. Its clock is the washer's,
  // and its door is locked.
  claim if @run is some(run) {
    run.id == @runs_started
      and run.cycle.schedule.left > 0
      and run.cycle.powered_seconds < max_cycle_seconds
      and run.started_at == @now - run.cycle.schedule.elapsed
      and @hardware.door is :locked
  }
  claim if @run is some(run) { run.cycle.is_on_track() and keeps_pace(@hardware, run.cycle) }
  // **Between cycles** the drum is still, and the door is only locked to hold back water.
  claim if @run is none {
    @hardware.rpm == 0 and (@hardware.door is :locked) == (@hardware.tub.level_ml > sill_ml)
  }
  // Nothing hands a running cycle to someone else, rewrites its quote or winds back its count.
  claim every method {
    if old @run is some(before) and @run is some(after) {
      after.id == before.id
        and after.order == before.order
        and after.started_at == before.started_at
        and after.cycle.schedule.quoted == before.cycle.schedule.quoted
        and after.cycle.powered_seconds >= before.cycle.powered_seconds
    }
  }
  // **A cycle starts cold,** so no earlier one warms it.
  claim every method {
    if old @run is none and @run is not none { @hardware.tub.heat_joules == 0 }
  }
  // **A wash starts clean.** Its laundry meets no water that was left standing, and unless it's
  // still wet from before, no detergent but its own.
  claim every method {
    if @run is some(run) and @is_sensing() and not (old self).is_sensing() {
      spec tub = @hardware.tub
      tub.level_ml == 0
        and (tub.soaked_ml > 0 or tub.soap_microliters == run.order.detergent_ml * 1_000)
    }
  }
  // Each of these five claims what it does to a cycle, and nothing else touches one.
  claim every method except [start, cancel, set_power, release, tick] {
    identical(@run, old @run) and @hardware.has_power == old @hardware.has_power
  }

pub Washer is Bytes

spec fn Washer.is_sensing(self) -> Bool { @run is some(run) and run.cycle.schedule.stage is :sense }

// The body is where the controller supposes it to be.
spec fn keeps_pace(hardware: Hardware, cycle: Cycle) -> Bool {
  match cycle.schedule.stage {
    :pump_out => hardware.rpm == 0
    :sense => hardware.rpm <= tumbling_rpm and has_soaked_for(hardware, cycle.schedule.spent)
    :stop => hardware.rpm <= max(braking_seconds - cycle.schedule.spent, 0) * motor_rpm_per_second
    else => true
  }
}

// If the level stands, the laundry is saturated, or has been soaking at full speed all this time.
spec fn has_soaked_for(hardware: Hardware, seconds: Int) -> Bool {
  hardware.tub.level_ml < sensing_level_ml
    or hardware.tub.soaked_ml == hardware.laundry.capacity_ml()
    or hardware.tub.soaked_ml >= seconds * soak_ml_per_second
}

pub fn Washer.new() -> Washer { Washer {} }

pub fn Washer.meters(self) -> Usage { read_meters(@hardware) }

fn read_meters(hardware: Hardware) -> Usage {
  Usage { water_ml: hardware.tub.metered_ml, energy_joules: hardware.metered_joules }
}

pub fn Washer.sensors(self) -> Sensors {
  if @run is none { clean_start.idle_sensors(@hardware) } else { @hardware.sensors() }
}

pub fn Washer.open_door(edit self) { @hardware.open_door() }

pub fn Washer.close_door(edit self) { @hardware.close_door() }

pub fn Washer.load(edit self, take garment: Garment) { @hardware.load(garment) }

pub fn Washer.unload(edit self) { @hardware.unload() }

pub fn Washer.set_condition(edit self, part: Part, condition: Condition) {
  @hardware.set_condition(part, condition)
}

// Returns the new run's id.
pub fn Washer.start(edit self, take order: Order) -> Int {
  claim succeeds == (old @run is none and @hardware.has_power and old @hardware.door is not :open)
  claim if succeeds {
    @run is some(run)
      and run.id == result
      and run.order == old order
      and run.cycle.schedule.delays.is_empty()
      and run.cycle.outcome is :finished
      and run.cycle.load_grams is none
      and run.cycle.schedule.stage
        == if run.order.program is :spin {
          Stage.drain
        } else if old @hardware.tub.level_ml > 0 {
          Stage.pump_out
        } else {
          Stage.sense
        }
  } else {
    identical(self, old self)
  }

  // A cycle has its own detergent, and an earlier one's only if there's water to have carried it.
  // Its own is held back while that's pumped out.
  claim if succeeds and @run is some(run) {
    spec before = old @hardware.tub
    spec carried = if before.level_ml + before.soaked_ml > 0 { before.soap_microliters } else { 0 }
    spec own_ml = if run.cycle.schedule.stage is :pump_out { 0 } else { run.order.detergent_ml }
    @hardware.tub.soap_microliters == carried + own_ml * 1_000
  }

  if @run is not none { fail Refusal.busy }
  @hardware.lock_door()
  cycle = clean_start.begin(edit @hardware, order)
  @runs_started += 1
  @run = Run { id: @runs_started, order, started_at: @now, cycle }
  @runs_started
}

pub fn Washer.cancel(edit self) {
  claim succeeds == (@hardware.has_power and @run is not none)
  claim if old @run is some(before) {
    @run is some(after)
      and if succeeds {
        after.cycle.follows_cancel_of(before.cycle)
      } else {
        identical(after, before)
      }
  }

  if not @hardware.has_power { fail Refusal.no_power }
  edit run = @run else fail Refusal.not_running
  run.cycle.cancel(@hardware.sensors())
}

pub fn Washer.set_power(edit self, is_on: Bool) {
  claim @hardware.has_power == is_on

  // It's only a cut if the power was on.
  claim if old @run is some(before) {
    @run is some(after)
      and if old @hardware.has_power and not is_on {
        after.cycle.follows_cut_in(before.cycle)
      } else {
        identical(after, before)
      }
  }

  is_cut = @hardware.has_power and not is_on
  @hardware.set_power(is_on)
  if is_on { @waited = 0 }
  if edit @run is some(run) {
    if is_cut { run.cycle.lose_power(@hardware.sensors()) }
  }
}

// Unlocks the door by hand in a power cut, and returns the run if that ended one.
pub fn Washer.release(edit self) -> Run? {
  // In a power cut it always works once it's safe. It takes no time, water or energy.
  claim succeeds
    == (old @hardware.door is not :locked
      or not old @hardware.has_power
        and old @hardware.rpm == 0
        and old @hardware.tub.level_ml <= 4_000)
  claim if fails or old @hardware.door is not :locked {
    identical(self, old self)
  } else {
    @hardware.door is :closed and @run is none
  }

  claim @now == old @now and @meters() == (old self).meters()
  claim @hardware.has_power == old @hardware.has_power
    and identical(@hardware.tub, old @hardware.tub)

  // A cycle that was running ends now, as it stood.
  claim if succeeds { @has_settled(old self, result) }
  claim if succeeds and old @run is some(run) {
    result is some(receipt)
      and receipt.used == run.used
      and receipt.cycle.follows_release_of(run.cycle)
  }

  @hardware.release_door()
  if edit @run is some(run) { run.cycle.release() }
  settle(edit @run, edit @charged, edit @waited)
}

// Lets one second pass, and returns the run if that ended it.
pub fn Washer.tick(edit self) -> Run? {
  // A step that panicked or hung would do so again each time, with the door still locked.
  claim never panics except [counters.are_full]
  claim terminates
  claim @has_settled(old self, result)

  // Every second with power counts toward the cycle's limit.
  claim if old @run is some(before) {
    (result else @run) is some(after)
      and after.cycle.powered_seconds
        == before.cycle.powered_seconds + if old @hardware.has_power { 1 } else { 0 }
      and after.cycle.schedule.quoted == before.cycle.schedule.quoted
  }

  // No delay moves and no fault is named without cause, and no such cause is ignored.
  claim if old @run is some(before) and (result else @run) is some(after) {
    has_cause(before.cycle, after.cycle, @hardware.has_power, @hardware.sensors())
  }

  // The load is judged by the laundry that's in the drum, however wet it was at the start.
  claim if old @run is some(before) and (result else @run) is some(after) {
    senses_truly(before.cycle, after.cycle, @hardware.laundry.capacity_ml())
  }

  // The laundry is handed back, drained, after every cycle that doesn't say why it can't be.
  claim if result is some(receipt) and receipt.cycle.outcome is not :faulted(:drain_failed) {
    @hardware.door is :closed and @hardware.tub.level_ml == 0
  }

  if max(@now, @waited) >= max_count or not @hardware.has_room_to_count() { counters.are_full() }
  @now += 1
  if edit @run is some(run) {
    if not @hardware.has_power { @waited += 1 }
    run_second(edit @hardware, edit run)
    if run.cycle.schedule.remaining() > 0 { return none }
  } else {
    @hardware.run_second(Outputs {})
  }

  @hardware.unlock_door_if_safe()
  settle(edit @run, edit @charged, edit @waited)
}

// Every cycle ends here, however it ended. This takes the run, if there is one, charges it, and
// returns it as a receipt. It's given fields, since Washer's claims don't hold until it's done.
inline fn settle(edit run: Run?, edit charged: Usage, edit waited: Seconds) -> Run? {
  receipt = try run.take()
  charged = charged.plus(receipt.used)
  waited = 0
  receipt
}

// What each method that may end a cycle claims. Nothing is charged without a receipt, which goes to
// whoever started the cycle. That ends with no time remaining, at the time that was quoted plus the
// listed delays.
spec fn Washer.has_settled(self, before: Washer, ended: Run?) -> Bool {
  receipt = ended else return @charged == before.charged
  spec schedule = receipt.cycle.schedule
  @run is none
    and before.run is some(run)
    and receipt.id == run.id
    and receipt.order == run.order
    and receipt.started_at == run.started_at
    and schedule.quoted == run.cycle.schedule.quoted
    and @charged.water_ml == before.charged.water_ml + receipt.used.water_ml
    and @charged.energy_joules == before.charged.energy_joules + receipt.used.energy_joules
    and schedule.remaining() == 0
    and @now == receipt.started_at + schedule.quoted + schedule.delays.values().sum()
}

spec fn has_cause(before: Cycle, after: Cycle, has_power: Bool, sensors: Sensors) -> Bool {
  opaque
  if has_power { return before.may_lead_to(after, sensors) }
  after.outcome == before.outcome
    and after.extra_rinses == before.extra_rinses
    and after.schedule.has_added(before.schedule, :power_cut, 1)
}

// A cycle only gets past sensing with laundry that holds up to 30 liters, and is then fitted to
// just what that holds. No such laundry is called overloaded.
spec fn senses_truly(before: Cycle, after: Cycle, capacity_ml: Int) -> Bool {
  if before.schedule.stage is not :sense { return after.has_load_of(before) }
  if after.outcome is :faulted(:overloaded) { return capacity_ml > 30_000 }
  after.schedule.stage is :sense
    or after.outcome is :faulted(:fill_failed)
    or capacity_ml <= 30_000
      and after.schedule.recipe.soaked_ml == capacity_ml
      and after.load_grams is some(grams)
      and grams == capacity_ml / 2
}

fn run_second(edit hardware: Hardware, edit run: Run) {
  proved require run.cycle.is_on_track() and run.cycle.schedule.left > 0
  proved require hardware.door is :locked and keeps_pace(hardware, run.cycle)
  proved require hardware.has_room_to_count() and run.cycle.schedule.elapsed < max_count
  proved require 0 <= run.used.water_ml <= hardware.tub.metered_ml
  proved require 0 <= run.used.energy_joules <= hardware.metered_joules
  claim never panics except [counters.are_full]
  claim run.used.water_ml >= old run.used.water_ml
    and run.used.energy_joules >= old run.used.energy_joules
  claim run.cycle.is_on_track() and keeps_pace(hardware, run.cycle)
  claim has_cause(old run.cycle, run.cycle, hardware.has_power, hardware.sensors())
  claim senses_truly(old run.cycle, run.cycle, hardware.laundry.capacity_ml())
  claim run.used.water_ml - old run.used.water_ml
    == hardware.tub.metered_ml - old hardware.tub.metered_ml
  claim run.used.energy_joules - old run.used.energy_joules
    == hardware.metered_joules - old hardware.metered_joules
  claim run.cycle.powered_seconds
    == old run.cycle.powered_seconds + if hardware.has_power { 1 } else { 0 }
  claim run.cycle.schedule.elapsed == old run.cycle.schedule.elapsed + 1
  claim run.cycle.schedule.quoted == old run.cycle.schedule.quoted
  claim if run.cycle.schedule.left == 0 {
    run.cycle.schedule.upcoming.is_empty()
      and hardware.has_power
      and hardware.rpm == 0
      and (hardware.tub.level_ml == 0 or run.cycle.outcome is :faulted(:drain_failed))
  }

  before = read_meters(hardware)
  hardware.run_second(run.cycle.outputs(hardware.sensors()))
  prove if hardware.has_power and run.cycle.schedule.stage is :sense {
    has_soaked_for(hardware, run.cycle.schedule.spent + 1)
  }

  run.used = run.used.plus(read_meters(hardware).minus(before))
  if not hardware.has_power { return run.cycle.wait_for_power() }
  run.cycle.review(hardware.sensors())
  clean_start.add_detergent_if_due(edit hardware, run.order, run.cycle.schedule)
}
