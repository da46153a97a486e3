// What has to have happened for a cycle to change a delay or name a fault, and what it has to do
// when it does happen. Only claims use this. It has README.md's numbers written out, and calls none
// of the controller's decisions, so that a slip in one of those can't be in both.
import ./cycle { Fault, Outcome }
import ./hardware { Sensors }
import ./program { Recipe, Stage }
import ./schedule { Reason }
import ./speed { allowed_rpm, Rpm }

// What a cycle tells its roommate that it has decided.
pub spec data Report {
  outcome: Outcome,
  delays: Map<Reason, Int>,
  retumbles: Int,
  extra_rinses: Int,
  spin_rpm: Rpm?,
}

spec fn Report.delay(self, reason: Reason) -> Int { @delays.get(reason) else 0 }

// How things stand at the end of a second with power, before the controller reacts.
pub spec data Situation {
  stage: Stage,
  is_time_up: Bool,
  is_last_rinse: Bool,
  recipe: Recipe,
  soaked_ml: Int,  // Whichever cycle put it there.
  sensors: Sensors,
  before: Report,
}

pub spec fn Situation.allows(self, after: Report) -> Bool {
  opaque
  @explains(after) and @is_answered_by(after)
}

// ## Nothing is done without cause

spec fn Situation.explains(self, after: Report) -> Bool {
  (after.outcome == @before.outcome or after.outcome is :faulted(fault) and @shows(fault))
    and @counts_rinses(after)
    and every reason: Reason {
      spec seconds = after.delay(reason) - @before.delay(reason)
      seconds == 0
        or if seconds > 0 { @may_add(reason) } else { @may_give_back(reason) }
        or reason is :stopped_early and after.outcome != @before.outcome
    }
}

// An extra rinse is counted just when time is added for one.
spec fn Situation.counts_rinses(self, after: Report) -> Bool {
  spec is_added = after.delay(:extra_rinse) > @before.delay(:extra_rinse)
  after.extra_rinses == @before.extra_rinses + if is_added { 1 } else { 0 }
}

spec fn Situation.may_add(self, reason: Reason) -> Bool {
  match reason {
    :load_size => @stage is :sense and not @is_underfilled() and @soaked_ml > 8_000
    :retumble | :slow_spin => @is_time_up and @is_lopsided()
    :extra_rinse => @is_time_up and @is_sudsy()
    :slow_fill => @is_time_up and @is_underfilled()
    :slow_heat => @is_time_up and @is_cold()
    :slow_drain => @is_time_up and @is_undrained()
    :power_cut | :stopped_early => false
  }
}

spec fn Situation.may_give_back(self, reason: Reason) -> Bool {
  match reason {
    :load_size => @stage is :sense and not @is_underfilled() and @soaked_ml < 8_000
    // A balance that's done over after a power cut can turn out better.
    :slow_spin => @is_time_up and @stage is :balance and not @is_lopsided()
    :slow_fill => @stage is :sense | :fill | :refill and not @is_underfilled()
    :slow_heat => @stage is :heat and not @is_cold()
    :slow_drain => @stage is :pump_out | :drain | :stop and not @is_undrained()
    :retumble | :extra_rinse | :power_cut | :stopped_early => false
  }
}

spec fn Situation.shows(self, fault: Fault) -> Bool {
  match fault {
    :overloaded => @stage is :sense and @soaked_ml > 30_000
    :unbalanced => not (0 <= @sensors.imbalance_grams <= 3_000)
      and (@stage is :spin or @stage is :balance and @is_time_up and @before.retumbles == 6)
    :too_sudsy => @is_time_up and @is_sudsy() and @before.extra_rinses == 2
    :fill_failed => @is_time_up and @is_underfilled()
    :heat_failed => @is_time_up and @is_cold()
    :drain_failed => @is_time_up and @is_undrained()
    :power_unsteady => false
  }
}

// ## No cause is ignored

spec fn Situation.is_answered_by(self, after: Report) -> Bool {
  if @shows(:overloaded) { return after.outcome is :faulted(:overloaded) }
  if @shows(:unbalanced) { return after.outcome is :faulted(:unbalanced) }
  if @shows(:too_sudsy) { return after.outcome is :faulted(:too_sudsy) }
  if not @is_time_up { return true }
  if @is_underfilled() { return @extends_or_fails(after, :slow_fill, :fill_failed) }
  if @is_cold() { return @extends_or_fails(after, :slow_heat, :heat_failed) }
  if @is_undrained() { return @extends_or_fails(after, :slow_drain, :drain_failed) }
  if @is_sudsy() { return after.extra_rinses == @before.extra_rinses + 1 }
  @stage is not :balance or @retumbles_or_spins(after)
}

spec fn Situation.extends_or_fails(self, after: Report, reason: Reason, fault: Fault) -> Bool {
  after.delay(reason) > @before.delay(reason) or after.outcome == :faulted(fault)
}

spec fn Situation.retumbles_or_spins(self, after: Report) -> Bool {
  spec allowed = allowed_rpm(@sensors.imbalance_grams)
  if @is_lopsided() and (@before.retumbles < 3 or allowed < 600) {
    return after.retumbles == @before.retumbles + 1
  }

  after.retumbles == @before.retumbles
    and after.spin_rpm == min(allowed, @recipe.program.rpm)
    and after.delay(:slow_spin) == if @is_lopsided() { 120 } else { 0 }
}

// ## What the sensors show

spec fn Situation.is_lopsided(self) -> Bool {
  @stage is :balance and allowed_rpm(@sensors.imbalance_grams) < @recipe.program.rpm
}

spec fn Situation.is_sudsy(self) -> Bool { @is_last_rinse and @sensors.suds_ppm > 500 }

pub spec fn Situation.is_job_undone(self) -> Bool {
  @is_underfilled() or @is_cold() or @is_undrained()
}

spec fn Situation.is_underfilled(self) -> Bool {
  @stage is :sense and @sensors.level_ml < 5_000
    or @stage is :fill and @sensors.level_ml < @recipe.wash_level_ml()
    or @stage is :refill and @sensors.level_ml < @recipe.rinse_level_ml()
}

spec fn Situation.is_cold(self) -> Bool {
  @stage is :heat and @sensors.millicelsius < @recipe.program.celsius * 1_000
}

spec fn Situation.is_undrained(self) -> Bool {
  @stage is :pump_out | :drain | :stop and @sensors.level_ml > 0
}
