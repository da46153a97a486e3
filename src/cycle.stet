// The controller for one cycle. Each second it chooses its outputs, and then reviews what the
// sensors show. It never sees the laundry itself.
part cycle_steps

import bytes { Bytes }
import ./balance
import ./causes { Report, Situation }
import ./counters { max_amount, max_count }
import ./hardware { braking_seconds, Outputs, Sensors }
import ./program {
  average_soaked_ml, max_soaked_ml, Program, Recipe, sensing_level_ml, sensing_seconds, SoakedMl,
  Stage, StandingMl,
}
import ./schedule { Reason, Schedule, Seconds }
import ./speed { allowed_rpm, clinging_rpm, Rpm, tumbling_rpm }

// The load is inferred by supposing that it holds twice its own weight in water.
const typical_absorbency = 200

const max_clean_suds_ppm = 500
const max_extra_rinses = 2
const max_restarts = 3

pub const max_cycle_seconds = 7 * 3_600

pub type Retumbles = Int where 0 <= it <= balance.max_retumbles
pub type ExtraRinses = Int where 0 <= it <= max_extra_rinses
type Restarts = Int where 0 <= it <= max_restarts

pub type Fault =
  | overloaded      // The laundry soaked up more water than the machine can handle.
  | unbalanced      // No spin was safe.
  | too_sudsy       // The last extra rinse still had suds in it.
  | power_unsteady  // Power cuts kept interrupting the spin.
  | fill_failed     // Each of these three made no progress, or ran out of time.
  | heat_failed
  | drain_failed

pub type Outcome = finished | canceled | faulted(Fault)

// A job that depends on a part, and so may be late or never get done.
table Job  | delay: Reason | fault: Fault {
  filling  | :slow_fill    | :fill_failed
  heating  | :slow_heat    | :heat_failed
  draining | :slow_drain   | :drain_failed
}

// When the stage began or was last extended, and the furthest that its job has been from done
// since then.
data Checkpoint { spent: Seconds = 0, gap: Int = 0 }

pub type Cycle {
  pub readonly schedule: Schedule,
  pub readonly outcome: Outcome = :finished,  // How it will end, unless something more goes wrong.
  pub readonly load_grams: Int? = none,       // As inferred. It's none until it's sensed.
  pub readonly spin_rpm: Rpm? = none,         // It's none until a speed is chosen.
  pub readonly retumbles: Retumbles = 0,
  pub readonly extra_rinses: ExtraRinses = 0,
  pub readonly powered_seconds: Seconds = 0,
  restarts: Restarts = 0,
  checkpoint: Checkpoint = Checkpoint {},
}
  // **It ends.** Even if every stage runs as long as it may, and every retry that's left is used,
  // the cycle is over within the limit.
  claim @powered_seconds
      + (@schedule.stage.max_seconds - @schedule.spent)
      + @schedule.upcoming.sum(stage => stage.max_seconds)
      + (balance.max_retumbles - @retumbles) * (
        Stage.retumble.max_seconds + Stage.balance.max_seconds
      )
      + (max_extra_rinses - @extra_rinses) * (
        Stage.drain.max_seconds + Stage.refill.max_seconds + Stage.rinse.max_seconds
      )
      + (max_restarts - @restarts) * (Stage.balance.max_seconds + Stage.spin.max_seconds)
      + (if @outcome is :finished { Stage.stop.max_seconds } else { 0 })
    <= max_cycle_seconds
  // **Each delay matches what the cycle did.**
  claim @schedule.delay(:retumble) == 75 * @retumbles
  claim @schedule.delay(:extra_rinse).sign() == @extra_rinses.sign()
  claim if @schedule.recipe.is_spin_slowed {
    @schedule.delay(:slow_spin) == 120
      and @spin_rpm is some(rpm)
      and rpm < @schedule.recipe.program.rpm
  } else {
    @schedule.delay(:slow_spin) == 0
  }
  claim @schedule.delay(:load_size) <= 0 or @schedule.recipe.soaked_ml > average_soaked_ml
  claim @schedule.delay(:load_size) >= 0 or @schedule.recipe.soaked_ml < average_soaked_ml
  claim @load_grams is not none or @schedule.recipe.soaked_ml == average_soaked_ml
  claim @schedule.delay(:stopped_early) == 0 or @outcome is not :finished
  // The time without power is all listed. Any more than that is spinning that was done over.
  claim 0
    <= @schedule.delay(:power_cut) - (@schedule.elapsed - @powered_seconds)
    <= @restarts * (Stage.balance.max_seconds + Stage.spin.max_seconds)
  // So a stage that's started over never has less time than it had left.
  claim if @schedule.stage is :balance | :spin {
    @schedule.left <= @schedule.recipe.seconds(@schedule.stage)
  }
  claim every method { @schedule.quoted == old @schedule.quoted }
  // Only a power cut counts toward `power_unsteady`.
  claim every method except [lose_power] { @restarts == old @restarts }

pub Cycle is Bytes { removed = ["unseen_at_start_ml"] }

pub fn Cycle.new(program: Program, sensors: Sensors) -> Cycle {
  claim result.is_on_track() and result.outcome is :finished and result.schedule.delays.is_empty()
  claim result.restarts == 0

  var cycle = Cycle { schedule: Schedule.new(program, StandingMl(sensors.level_ml)) }
  cycle.take_checkpoint(sensors)
  cycle
}

// Water that came in, hasn't left and doesn't show in the level is in the laundry, whichever cycle
// put it there. Like the other small helpers here, this is inline so that the proof that it can't
// overflow has its caller's facts.
inline fn unseen_ml(sensors: Sensors) -> Int {
  sensors.metered_ml - sensors.gone_ml - sensors.level_ml
}

pub fn Cycle.outputs(self, sensors: Sensors) -> Outputs {
  proved require @is_on_track()
  claim never panics

  recipe = @schedule.recipe
  match @schedule.stage {
    :sense => Outputs { rpm: tumbling_rpm, inlet: sensors.level_ml < sensing_level_ml }
    :fill => Outputs { rpm: tumbling_rpm, inlet: sensors.level_ml < recipe.wash_level_ml() }
    :refill => Outputs { rpm: tumbling_rpm, inlet: sensors.level_ml < recipe.rinse_level_ml() }
    :heat => Outputs { rpm: tumbling_rpm, heater: sensors.millicelsius < recipe.millicelsius() }
    :wash | :rinse | :retumble => Outputs { rpm: tumbling_rpm }
    :balance => Outputs { rpm: clinging_rpm }
    :spin => Outputs { rpm: @spin_rpm else panic("a balance comes before a spin"), pump: true }
    :pump_out | :drain | :stop => Outputs { pump: true }
  }
}

// Accounts for a second that has just been run. The cycle is over once no time remains.
pub fn Cycle.review(edit self, sensors: Sensors) {
  proved require @is_on_track() and @schedule.left > 0
  proved require can_read(sensors) and @schedule.elapsed < max_count
  claim never panics except [counters.are_full]
  claim @is_on_track()
  claim (old self).may_lead_to(self, sensors)
  claim @has_sensed(old self, sensors, @schedule.stage is not :sense, old @schedule.spent + 1)
  claim @powered_seconds == old @powered_seconds + 1
  claim @schedule.elapsed == old @schedule.elapsed + 1
  claim if @schedule.stage == old @schedule.stage and @schedule.stage is :sense | :stop {
    @schedule.spent == old @schedule.spent + 1
  } else {
    @schedule.stage is not :sense | :stop or @schedule.spent == 0
  }

  // Sensing only begins with the tub empty, and pumping out leads nowhere else unless it fails.
  claim if old @schedule.stage is :pump_out {
    @schedule.stage is :pump_out
      or @schedule.stage is :sense and sensors.level_ml == 0
      or @outcome is :faulted(:drain_failed)
  } else {
    @schedule.stage is not :pump_out
      and (@schedule.stage is not :sense or old @schedule.stage is :sense)
  }

  // It only ends from the last stage, and with the water gone unless it says that it isn't.
  claim if @schedule.left == 0 {
    old @schedule.stage is :stop
      and @schedule.upcoming.is_empty()
      and (sensors.level_ml == 0 or @outcome is :faulted(:drain_failed))
  }

  @schedule.spend_second()
  @powered_seconds += 1
  @react(sensors)
  @move_on_if_due(sensors)
}

fn Cycle.react(edit self, sensors: Sensors) {
  proved require @is_on_track() and @checkpoint.spent < @schedule.spent
  proved require can_read(sensors)
  claim never panics except [counters.are_full]
  claim (old self).may_react_with(self, sensors)

  if @schedule.stage is :sense and unseen_ml(sensors) > max_soaked_ml {
    @stop_early(:faulted(:overloaded))
  } else if @schedule.stage is :spin {
    @follow_imbalance(sensors)
  } else if @shortfall(sensors) is some((job, gap)) {
    @follow_job(job, gap, sensors)
  } else if @schedule.left == 0 {
    @complete_stage(sensors)
  }
}

inline fn Cycle.move_on_if_due(edit self, sensors: Sensors) {
  proved require @has_decided()
  claim @is_on_track() and identical(@report(), (old self).report())
  claim @schedule.elapsed == old @schedule.elapsed and @has_load_of(old self)
  claim if old @schedule.left > 0 or old @schedule.upcoming.is_empty() {
    identical(self, old self)
  } else {
    @schedule.left > 0 and @schedule.spent == 0 and @schedule.stage == old @schedule.upcoming[0]
  }

  if @schedule.left > 0 or @schedule.upcoming.is_empty() { return }
  @schedule.begin_next_stage()
  @take_checkpoint(sensors)
}

// ## Interruptions

// In the last stage it's too late to cancel, since there's nothing left to skip.
pub fn Cycle.cancel(edit self, sensors: Sensors) {
  proved require @is_on_track() and @schedule.left > 0
  claim @is_on_track() and @follows_cancel_of(old self)

  if @schedule.stage is :stop { return }
  @stop_early(:canceled)
  @move_on_if_due(sensors)
}

// Most stages just wait for the power. But a coasting drum drops its laundry, so a spin has to
// start over from a new measurement.
pub fn Cycle.lose_power(edit self, sensors: Sensors) {
  proved require @is_on_track() and @schedule.left > 0
  claim @is_on_track() and @follows_cut_in(old self)

  if @schedule.stage is not :balance | :spin { return }
  if @restarts >= max_restarts {
    @stop_early(:faulted(:power_unsteady))
  } else {
    @restarts += 1
    @schedule.end_stage(:power_cut)
    @schedule.insert(
      :power_cut,
      if @schedule.stage is :spin { [:balance, :spin] } else { [:balance] },
    )
  }

  @move_on_if_due(sensors)
}

pub fn Cycle.wait_for_power(edit self) {
  proved require @schedule.elapsed < max_count
  claim never panics except [counters.are_full]

  @schedule.lose_second(:power_cut)
}

// Ends it at once, without the last stage. So unlike a cancel, this always skips something.
pub fn Cycle.release(edit self) {
  claim @follows_release_of(old self)

  if @outcome is :finished { @outcome = :canceled }
  @schedule.end_stage(:stopped_early)
  @schedule.drop_upcoming(:stopped_early)
}

// ## Filling, heating and draining

// The job that this stage has to get done, if it has one, and how far it is from that.
inline fn Cycle.shortfall(self, sensors: Sensors) -> (Job, Int)? {
  recipe = @schedule.recipe
  match @schedule.stage {
    // There's no telling how much more the laundry will take, so suppose the most.
    :sense if sensors.level_ml < sensing_level_ml =>
      (:filling, sensing_level_ml - sensors.level_ml + max_soaked_ml - unseen_ml(sensors))
    :sense => (:filling, 0)
    :fill => (:filling, recipe.wash_level_ml() - sensors.level_ml)
    :refill => (:filling, recipe.rinse_level_ml() - sensors.level_ml)
    :heat => (:heating, recipe.millicelsius() - sensors.millicelsius)
    :pump_out | :drain | :stop => (:draining, sensors.level_ml)
    :wash | :rinse | :balance | :retumble | :spin => none
  }
}

inline fn Cycle.take_checkpoint(edit self, sensors: Sensors) {
  @checkpoint = Checkpoint { spent: @schedule.spent, gap: @shortfall(sensors)?.1 else 0 }
}

fn Cycle.follow_job(edit self, job: Job, gap: Int, sensors: Sensors) {
  proved require @is_on_track() and not @is_overloaded(sensors)
  proved require @shortfall(sensors) == some((job, gap)) and @checkpoint.spent < @schedule.spent
  proved require can_read(sensors)
  claim never panics except [counters.are_full]
  claim (old self).may_react_with(self, sensors)

  // A job can lose ground, as when a braking drum wrings more water out. So its progress is counted
  // from its worst.
  @checkpoint.gap = max(@checkpoint.gap, gap)

  // A stage that was extended ends as soon as its job is done, and gives back the rest.
  is_overtime = @checkpoint.spent > 0
  if gap <= 0 and is_overtime { @schedule.end_stage(job.delay) }
  if @schedule.left > 0 { return }
  if gap <= 0 { return @complete_stage(sensors) }

  // Rather than show a time that stands still, work out a new one from the pace so far.
  if gap >= @checkpoint.gap or @schedule.slack() == 0 { return @stop_early(:faulted(job.fault)) }
  progress = @checkpoint.gap - gap
  needed = (gap * (@schedule.spent - @checkpoint.spent)).ceil_div(progress)
  @schedule.extend_stage(job.delay, min(needed, @schedule.slack()))
  @take_checkpoint(sensors)
}

// ## Decisions

fn Cycle.complete_stage(edit self, sensors: Sensors) {
  proved require @is_on_track() and not @is_overloaded(sensors)
  proved require @schedule.left == 0 and @schedule.stage is not :spin
  proved require not @situation(sensors, is_time_up: true).is_job_undone()
  proved require can_read(sensors)
  claim never panics except [counters.are_full]
  claim (old self).may_react_with(self, sensors)

  match @schedule.stage {
    :sense => @fit_to_load(sensors)
    :rinse => if not @schedule.upcoming.has(:rinse) { @check_suds(sensors) }
    :balance => @choose_spin(sensors)
    :pump_out | :fill | :heat | :wash | :drain | :refill | :retumble | :spin | :stop => {}
  }
}

fn Cycle.fit_to_load(edit self, sensors: Sensors) {
  proved require @is_on_track() and not @is_overloaded(sensors)
  proved require @schedule.stage is :sense and @schedule.left == 0
  proved require sensors.level_ml >= sensing_level_ml
  proved require can_read(sensors)
  claim never panics except [counters.are_full]
  claim (old self).may_react_with(self, sensors)

  soaked_ml = SoakedMl(unseen_ml(sensors))
  @load_grams = soaked_ml * 100 / typical_absorbency
  recipe = Recipe { ..@schedule.recipe, soaked_ml }
  proof {
    if soaked_ml <= average_soaked_ml {
      program.heavier_is_no_quicker(recipe, @schedule.recipe, @schedule.upcoming)
    }

    if soaked_ml >= average_soaked_ml {
      program.heavier_is_no_quicker(@schedule.recipe, recipe, @schedule.upcoming)
    }
  }

  @schedule.change_recipe(:load_size, recipe)
}

fn Cycle.check_suds(edit self, sensors: Sensors) {
  proved require @is_on_track() and @schedule.stage is :rinse and @schedule.left == 0
  proved require not @schedule.upcoming.has(:rinse)
  claim (old self).may_react_with(self, sensors)

  if sensors.suds_ppm <= max_clean_suds_ppm { return }
  if @extra_rinses >= max_extra_rinses { return @stop_early(:faulted(:too_sudsy)) }
  @extra_rinses += 1
  @schedule.insert(:extra_rinse, [:drain, :refill, :rinse])
}

fn Cycle.choose_spin(edit self, sensors: Sensors) {
  proved require @is_on_track() and @schedule.stage is :balance and @schedule.left == 0
  claim (old self).may_react_with(self, sensors)

  prove @schedule.upcoming == [:spin, :stop]
  wanted = @schedule.recipe.program.rpm
  match balance.decide(sensors.imbalance_grams, wanted, @retumbles) {
    :spin(rpm) => {
      @spin_rpm = rpm
      @schedule.change_recipe(:slow_spin, Recipe {
        ..@schedule.recipe,
        is_spin_slowed: rpm < wanted,
      })
    }
    :retumble => {
      @retumbles += 1
      @schedule.insert(:retumble, [:retumble, :balance])
    }
    :give_up => @stop_early(:faulted(:unbalanced))
  }
}

// Garments dry at different rates, so a spin can get worse as it goes. It's then slowed for good.
fn Cycle.follow_imbalance(edit self, sensors: Sensors) {
  proved require @is_on_track() and @schedule.stage is :spin
  claim (old self).may_react_with(self, sensors)

  allowed = allowed_rpm(sensors.imbalance_grams)
  if allowed == clinging_rpm {
    @stop_early(:faulted(:unbalanced))
  } else if @spin_rpm is some(rpm) and rpm > allowed {
    @spin_rpm = allowed
  }
}

// Skips to the last stage, which leaves the machine as safe to open as it can. If that stage
// fails too, its fault is the one that's reported, since it explains why the door is still locked.
fn Cycle.stop_early(edit self, outcome: Outcome) {
  proved require outcome is not :finished
  claim every reason: Reason {
    reason is :stopped_early or @schedule.delay(reason) == (old @schedule).delay(reason)
  }

  if @outcome is :finished and @schedule.stage is not :stop {
    @schedule.end_stage(:stopped_early)
    @schedule.drop_upcoming(:stopped_early)
    @schedule.insert(:stopped_early, [:stop])
  }

  @outcome = outcome
}
