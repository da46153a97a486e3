// What has to have happened for a cycle to change a delay or name a fault. Only claims use this.
// It has README.md's numbers written out, and calls none of the controller's decisions, so that a
// slip in one of those can't be in both.
import ./cycle { Cycle, Fault }
import ./hardware { Sensors }
import ./program { Recipe, Stage }
import ./schedule { Reason }
import ./speed { allowed_rpm }

// How things stand at the end of a second with power, before the controller reacts.
pub spec data Situation {
  stage: Stage,
  is_time_up: Bool,
  recipe: Recipe,
  retumbles: Int,
  extra_rinses: Int,
  soaked_ml: Int,  // Since the cycle began.
  sensors: Sensors,
}

// Whether there was cause for each delay that moved, and for any new fault.
pub spec fn Situation.explains(self, before: Cycle, after: Cycle) -> Bool {
  (after.outcome == before.outcome or after.outcome is :faulted(fault) and @shows(fault))
    and every reason: Reason {
      spec seconds = after.schedule.delay(reason) - before.schedule.delay(reason)
      seconds == 0
        or if seconds > 0 { @may_add(reason) } else { @may_give_back(reason) }
        or reason is :stopped_early and after.outcome != before.outcome
    }
}

spec fn Situation.may_add(self, reason: Reason) -> Bool {
  match reason {
    :load_size => @stage is :sense and not @is_underfilled() and @soaked_ml > 8_000
    :retumble | :slow_spin => @is_time_up and @is_lopsided()
    :extra_rinse => @is_time_up and @is_sudsy()
    :slow_fill => @is_time_up and @is_underfilled()
    :slow_heat => @is_time_up and @is_cold()
    :slow_drain => @is_time_up and @is_undrained()
    :power_cut | :stopped_early => false
  }
}

spec fn Situation.may_give_back(self, reason: Reason) -> Bool {
  match reason {
    :load_size => @stage is :sense and not @is_underfilled() and @soaked_ml < 8_000
    // A balance that's done over after a power cut can turn out better.
    :slow_spin => @is_time_up and @stage is :balance and not @is_lopsided()
    :slow_fill => @stage is :sense | :fill | :refill and not @is_underfilled()
    :slow_heat => @stage is :heat and not @is_cold()
    :slow_drain => @stage is :drain | :stop and not @is_undrained()
    :retumble | :extra_rinse | :power_cut | :stopped_early => false
  }
}

spec fn Situation.shows(self, fault: Fault) -> Bool {
  match fault {
    :overloaded => @stage is :sense and @soaked_ml > 30_000
    :unbalanced => not (0 <= @sensors.imbalance_grams <= 3_000)
      and (@stage is :spin or @stage is :balance and @is_time_up and @retumbles == 6)
    :too_sudsy => @is_time_up and @is_sudsy() and @extra_rinses == 2
    :fill_failed => @is_time_up and @is_underfilled()
    :heat_failed => @is_time_up and @is_cold()
    :drain_failed => @is_time_up and @is_undrained()
    :power_unsteady => false
  }
}

spec fn Situation.is_lopsided(self) -> Bool {
  @stage is :balance and allowed_rpm(@sensors.imbalance_grams) < @recipe.program.rpm
}

spec fn Situation.is_sudsy(self) -> Bool { @stage is :rinse and @sensors.suds_ppm > 500 }

spec fn Situation.is_underfilled(self) -> Bool {
  @stage is :sense and @sensors.level_ml < 5_000
    or @stage is :fill and @sensors.level_ml < @recipe.wash_level_ml()
    or @stage is :refill and @sensors.level_ml < @recipe.rinse_level_ml()
}

spec fn Situation.is_cold(self) -> Bool {
  @stage is :heat and @sensors.millicelsius < @recipe.program.celsius * 1_000
}

spec fn Situation.is_undrained(self) -> Bool { @stage is :drain | :stop and @sensors.level_ml > 0 }
