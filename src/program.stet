// The programs on the dial, and how long each stage should take a healthy machine.
part old_saves

import bytes { Bytes }
import ./clean_start
import ./hardware { heater_watts, inlet_ml_per_second, pump_ml_per_second }
import ./laundry { max_capacity_ml }
import ./speed { Rpm }
import ./tub { Amount, joules_per_liter_degree, tap_millicelsius }

pub table Program | celsius: Int | wash_seconds: Int | rpm: Rpm | spin_seconds: Int {
  quick           | 30           | 480               | 1_000    | 240
  cotton          | 40           | 1_800             | 1_400    | 480
  hot             | 60           | 2_400             | 1_400    | 480
  delicate        | 30           | 900               | 600      | 240
  rinse           | 15           | 0                 | 1_000    | 300
  spin            | 15           | 0                 | 1_400    | 300
}

// No stage may run for longer than its `max_seconds`, however slow a part is.
pub table Stage | max_seconds: Int {
  pump_out      | 600  // Empties the tub of what earlier cycles left, with the drum still.
  sense         | 900  // Wets the laundry until it takes no more, to learn the load.
  fill          | 600
  heat          | 7_200
  wash          | 3_600
  drain         | 600
  refill        | 600
  rinse         | 180
  balance       | 30  // Turns just fast enough to measure the imbalance.
  retumble      | 45
  spin          | 600
  stop          | 600  // Brakes and pumps out. Every cycle ends with it, however it went.
}

// Whether this stage may have so many others after it. The last three are always the balance, the
// spin and the stop, though a cycle that stops early skips to the last.
pub spec fn Stage.may_precede(self, count: Int) -> Bool {
  (self is :balance) == (count == 2)
    and (self is :spin) == (count == 1)
    and (self is :stop) == (count == 0)
}

// Every stage that a cycle is planned to run, if it starts with this much water standing.
pub fn Program.stages(self, standing_ml: StandingMl) -> List<Stage> {
  opening = clean_start.opening_stages(standing_ml)
  match self {
    :quick | :cotton | :hot | :delicate => opening + [
      :fill,
      :heat,
      :wash,
      :drain,
      :refill,
      :rinse,
      :drain,
      :refill,
      :rinse,
      :drain,
      :balance,
      :spin,
      :stop,
    ]
    :rinse => opening + [:refill, :rinse, :drain, :balance, :spin, :stop]
    :spin => [:drain, :balance, :spin, :stop]
  }
}

// Sensing is done once the level stands this high.
pub const sensing_level_ml = 5_000

// This is long enough for the heaviest load to soak, even if the level stands from the start.
pub const sensing_seconds = 180

// Laundry that soaks up more than this is too heavy to wash.
pub const max_soaked_ml = 30_000
pub type SoakedMl = Int where 0 <= it <= max_soaked_ml

pub const average_soaked_ml = 8_000

// The tub is never fuller than when a spin has wrung out the wettest load, with the pump dead.
pub type StandingMl = Int where 0 <= it <= max_capacity_ml * 3 / 4

// The inlet is shut a second late at worst, so a level can be this much over its mark.
const overshoot_ml = inlet_ml_per_second

// A program, fitted to a load and to the water that earlier cycles left standing.
pub data Recipe {
  program: Program,
  soaked_ml: SoakedMl = average_soaked_ml,  // Until it's sensed, this is a guess.
  is_spin_slowed: Bool = false,
  leftover: Leftover = Leftover {},
}

pub fn Recipe.new(program: Program, standing_ml: StandingMl) -> Recipe {
  Recipe { program, leftover: Leftover.new(standing_ml) }
}

pub fn Recipe.wash_level_ml(self) -> Int { wash_level_for(@soaked_ml) }

fn wash_level_for(soaked_ml: Amount) -> Int { 6_000 + soaked_ml / 4 }

pub fn Recipe.rinse_level_ml(self) -> Int { 12_000 + @soaked_ml / 2 }

pub fn Recipe.millicelsius(self) -> Int { @program.celsius * 1_000 }

pub fn Recipe.seconds(self, stage: Stage) -> Int {
  claim 1 <= result <= stage.max_seconds

  if @has_old_plan() { @old_plan_seconds(stage) } else { @planned_seconds(stage) }
}

// The time for leftover water doesn't depend on the load that's sensed, so all of it is in the
// quote, and none in `load_size`.
fn Recipe.planned_seconds(self, stage: Stage) -> Int {
  match stage {
    :pump_out => max(1, draining_seconds(@leftover.standing_ml))
    :sense => sensing_seconds
    :fill => (@wash_level_ml() - sensing_level_ml).ceil_div(inlet_ml_per_second)
    :heat => @heating_seconds(@wash_level_ml() + overshoot_ml + @soaked_ml)
    // The heaviest load is washed half as long again as an empty drum.
    :wash =>
      max(1, @program.wash_seconds + @program.wash_seconds * @soaked_ml / (2 * max_soaked_ml))
    // Only `spin` comes to a drain with the leftover water still standing.
    :drain => max(
      draining_seconds(@rinse_level_ml() + overshoot_ml),
      if @program is :spin { draining_seconds(@leftover.standing_ml) } else { 0 },
    )
    :refill => @rinse_level_ml().ceil_div(inlet_ml_per_second)
    :rinse | :balance | :retumble => stage.max_seconds
    :spin => @program.spin_seconds + if @is_spin_slowed { 120 } else { 0 }
    // A cancel can skip to this with all the leftover water still standing.
    :stop => max(100, draining_seconds(@leftover.standing_ml))
  }
}

fn Recipe.heating_seconds(self, water_ml: Int) -> Int {
  rise = @millicelsius() - tap_millicelsius
  1 + water_ml * rise * joules_per_liter_degree / (heater_watts * 1_000_000)
}

fn draining_seconds(level_ml: Int) -> Int { level_ml.ceil_div(pump_ml_per_second) }

// No stage is quicker for a heavier load.
pub proof fn heavier_is_no_quicker(light: Recipe, heavy: Recipe, stages: [Stage]) {
  require light.program == heavy.program, light.is_spin_slowed == heavy.is_spin_slowed
  require light.leftover == heavy.leftover, light.soaked_ml <= heavy.soaked_ml

  claim stages.sum(stage => light.seconds(stage)) <= stages.sum(stage => heavy.seconds(stage))
}
