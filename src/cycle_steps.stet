// The terms that cycle.stet's claims use, for what holds between its steps and partway through one.
part of cycle

// This holds between one step and the next, and until the controller reacts to a second.
pub spec fn Cycle.is_on_track(self) -> Bool {
  @schedule.is_in_order()
    and (@outcome is :finished or @schedule.stage is :stop)
    and (@schedule.stage is not :pump_out
      or @load_grams is none and @schedule.upcoming[0] is :sense)
    and (@schedule.stage is not :sense or @load_grams is none and @lasts_at_least(sensing_seconds))
    and (@schedule.stage is not :spin or @spin_rpm is not none)
    and (@schedule.stage is not :stop or @lasts_at_least(braking_seconds))
    and @checkpoint.spent <= @schedule.spent
}

// Sensing is never cut so short that the laundry could still be soaking when it ends, nor the last
// stage so short that the drum could still be turning.
spec fn Cycle.lasts_at_least(self, seconds: Int) -> Bool {
  @schedule.spent + @schedule.left >= seconds
    and (@checkpoint.spent == 0 or @checkpoint.spent >= seconds)
}

// This holds once it has reacted: if the stage is over, the next one is ready to begin.
spec fn Cycle.has_decided(self) -> Bool {
  if @schedule.left > 0 or @schedule.upcoming.is_empty() { return @is_on_track() }
  @schedule.is_rest_in_order()
    and (@outcome is :finished or @schedule.upcoming[0] is :stop)
    and (@schedule.upcoming[0] is not :sense or @load_grams is none)
    and (@schedule.upcoming[0] is not :spin or @spin_rpm is not none)
}

// Whether a second with power, which ends with these sensors, may lead to `after`.
pub spec fn Cycle.may_lead_to(self, after: Cycle, sensors: Sensors) -> Bool {
  @situation(sensors, is_time_up: @schedule.left == 1).allows(after.report())
}

// The same for just the reaction, which comes after the second has been spent, and before the next
// stage begins.
spec fn Cycle.may_react_with(self, after: Cycle, sensors: Sensors) -> Bool {
  @situation(sensors, is_time_up: @schedule.left == 0).allows(after.report())
    and after.has_decided()
    and after.has_sensed(self, sensors, after.schedule.left == 0, @schedule.spent)
    and after.schedule.stage == @schedule.stage
    and after.schedule.spent == @schedule.spent
    and after.schedule.elapsed == @schedule.elapsed
    and if after.schedule.stage is :stop and after.schedule.left == 0 {
      sensors.level_ml == 0 or after.outcome is :faulted(:drain_failed)
    }
}

// A cancel skips to the last stage, unless that has begun.
pub spec fn Cycle.follows_cancel_of(self, before: Cycle) -> Bool {
  if before.schedule.stage is :stop { return identical(self, before) }
  @has_just_stopped(before, :canceled)
}

// A power cut in the balance or the spin starts over from a new balance, and the fourth such cut
// stops the cycle. Any other stage just waits.
pub spec fn Cycle.follows_cut_in(self, before: Cycle) -> Bool {
  if before.schedule.stage is not :balance | :spin { return identical(self, before) }
  if before.restarts == 3 { return @has_just_stopped(before, :faulted(:power_unsteady)) }
  @restarts == before.restarts + 1
    and @schedule.stage is :balance
    and @schedule.left == 30
    and @has_only_moved(before, :power_cut)
}

// A release takes off all the time that was left. It's a cancel, unless a fault was already named.
pub spec fn Cycle.follows_release_of(self, before: Cycle) -> Bool {
  @outcome == (if before.outcome is :faulted(_) { before.outcome } else { :canceled })
    and @schedule.remaining() == 0
    and @schedule.has_added(before.schedule, :stopped_early, -before.schedule.remaining())
    and @has_only_moved(before, :stopped_early)
}

spec fn Cycle.has_just_stopped(self, before: Cycle, outcome: Outcome) -> Bool {
  @outcome == outcome
    and @schedule.stage is :stop
    and @schedule.spent == 0
    and @has_only_moved(before, :stopped_early)
}

spec fn Cycle.has_only_moved(self, before: Cycle, reason: Reason) -> Bool {
  @extra_rinses == before.extra_rinses and @has_load_of(before) and every other: Reason {
    other == reason or @schedule.delay(other) == before.schedule.delay(other)
  }
}

// The load is only set as sensing ends, from the water that's unseen once the level stands.
spec fn Cycle.has_sensed(self, before: Cycle, sensors: Sensors, is_over: Bool, spent: Int) -> Bool {
  if before.schedule.stage is not :sense { return @has_load_of(before) }
  spec soaked_ml = exact_soaked_ml(sensors)
  if @outcome is :faulted(:overloaded) { return soaked_ml > max_soaked_ml }
  not is_over
    or @outcome is :faulted(:fill_failed)
    or spent >= sensing_seconds
      and sensors.level_ml >= sensing_level_ml
      and @schedule.recipe.soaked_ml == soaked_ml
      and @load_grams is some(grams)
      and grams == soaked_ml / 2
}

pub spec fn Cycle.has_load_of(self, before: Cycle) -> Bool {
  @load_grams == before.load_grams
    and @schedule.recipe.soaked_ml == before.schedule.recipe.soaked_ml
}

// These readings are ones that the controller's arithmetic can take.
spec fn can_read(sensors: Sensors) -> Bool {
  sensors.metered_ml <= 2 * max_amount
    and exact_soaked_ml(sensors) >= 0
    and sensors.millicelsius >= 0
}

spec fn Cycle.is_overloaded(self, sensors: Sensors) -> Bool {
  @schedule.stage is :sense and exact_soaked_ml(sensors) > max_soaked_ml
}

spec fn exact_soaked_ml(sensors: Sensors) -> Int {
  sensors.metered_ml - sensors.gone_ml - sensors.level_ml
}

spec fn Cycle.situation(self, sensors: Sensors, is_time_up: Bool) -> Situation {
  Situation {
    stage: @schedule.stage,
    is_time_up,
    is_last_rinse: @schedule.stage is :rinse and not @schedule.upcoming.has(:rinse),
    recipe: @schedule.recipe,
    soaked_ml: exact_soaked_ml(sensors),
    sensors,
    before: @report(),
  }
}

spec fn Cycle.report(self) -> Report {
  Report {
    outcome: @outcome,
    delays: @schedule.delays,
    retumbles: @retumbles,
    extra_rinses: @extra_rinses,
    spin_rpm: @spin_rpm,
  }
}
