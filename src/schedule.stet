// The stages that a cycle has left, and its finish time. Every method that moves the finish time
// has to be given a reason.
import bytes { Bytes }
import ./counters { max_count }
import ./program { Program, Recipe, Stage, StandingMl }

pub type Reason =
  | load_size  // The load isn't the average one. This is negative for a light load.
  | retumble
  | slow_spin  // A slower spin runs for longer.
  | extra_rinse
  | slow_fill
  | slow_heat
  | slow_drain
  | power_cut
  | stopped_early  // The rest was dropped, for a fault, a cancel or a release.

pub type Seconds = Int where it >= 0

pub type Schedule {
  pub readonly recipe: Recipe,
  pub readonly stage: Stage,
  pub readonly spent: Seconds = 0,  // In this stage.
  pub readonly left: Seconds,       // In this stage.
  pub readonly upcoming: List<Stage>,
  pub readonly quoted: Int,           // How long the whole cycle was to take, when it started.
  pub readonly elapsed: Seconds = 0,  // Since it started.
  pub readonly delays: Map<Reason, Int> = Map(),
}
  // **The finish time** is always the one that was quoted, plus the delays that are listed.
  claim @elapsed + @left + @upcoming.sum(stage => @recipe.seconds(stage))
    == @quoted + @delays.values().sum()
  claim @left <= @stage.max_seconds - @spent
  claim every method { @quoted == old @quoted }

pub Schedule is Bytes

// Every stage is in its place, and nothing but pumping out ever comes before sensing.
pub spec fn Schedule.is_in_order(self) -> Bool {
  @stage.may_precede(@upcoming.size) and @is_rest_in_order()
}

pub spec fn Schedule.is_rest_in_order(self) -> Bool {
  every i in 0..@upcoming.size {
    @upcoming[i] is not :pump_out
      and (@upcoming[i] is not :sense or i == 0 and @stage is :pump_out)
      and @upcoming[i].may_precede(@upcoming.size - 1 - i)
  }
}

pub fn Schedule.new(program: Program, standing_ml: StandingMl = 0) -> Schedule {
  claim result.is_in_order()
  claim result.stage.max_seconds + result.upcoming.sum(stage => stage.max_seconds) <= 5 * 3_600

  recipe = Recipe.new(program, standing_ml)
  var upcoming = program.stages(standing_ml)
  quoted = upcoming.sum(stage => recipe.seconds(stage))
  first = upcoming.remove(0)
  Schedule { recipe, stage: first, left: recipe.seconds(first), upcoming, quoted }
}

pub fn Schedule.remaining(self) -> Int {
  claim result >= @left

  @left + total_seconds(@recipe, @upcoming)
}

// The seconds that are listed under this reason.
pub fn Schedule.delay(self, reason: Reason) -> Int { @delays.get(reason) else 0 }

fn total_seconds(recipe: Recipe, stages: [Stage]) -> Int {
  stages.sum(stage => recipe.seconds(stage))
}

// How much longer than planned this stage may still be made.
pub fn Schedule.slack(self) -> Seconds { @stage.max_seconds - @spent - @left }

// ## Keeping to the plan

pub fn Schedule.spend_second(edit self) {
  require @left > 0
  proved require @elapsed < max_count
  claim never panics

  @left -= 1
  @spent += 1
  @elapsed += 1
}

pub fn Schedule.begin_next_stage(edit self) {
  require @left == 0, @upcoming.size > 0

  @stage = @upcoming.remove(0)
  @spent = 0
  @left = @recipe.seconds(@stage)
}

// ## Departing from it

// Since `before`, so many seconds were added under this reason, and none under any other.
pub spec fn Schedule.has_added(self, before: Schedule, reason: Reason, seconds: Int) -> Bool {
  every each: Reason {
    @delay(each) == before.delay(each) + if each == reason { seconds } else { 0 }
  }
}

// A second passes, and the cycle gets no further.
pub fn Schedule.lose_second(edit self, reason: Reason) {
  proved require @elapsed < max_count
  claim never panics except [counters.are_full]
  claim @has_added(old self, reason, 1)

  @elapsed += 1
  add_delay(edit @delays, reason, 1)
}

pub fn Schedule.extend_stage(edit self, reason: Reason, seconds: Seconds) {
  require seconds <= @slack()
  claim @has_added(old self, reason, seconds)

  @left += seconds
  add_delay(edit @delays, reason, seconds)
}

pub fn Schedule.end_stage(edit self, reason: Reason) {
  claim @has_added(old self, reason, -(old @left))

  add_delay(edit @delays, reason, -@left)
  @left = 0
}

// Adds stages that run right after this one.
pub fn Schedule.insert(edit self, reason: Reason, take stages: List<Stage>) {
  claim @has_added(old self, reason, @remaining() - (old self).remaining())

  add_delay(edit @delays, reason, total_seconds(@recipe, stages))
  @upcoming = stages + @upcoming
}

pub fn Schedule.drop_upcoming(edit self, reason: Reason) {
  claim @has_added(old self, reason, @remaining() - (old self).remaining())

  add_delay(edit @delays, reason, -total_seconds(@recipe, @upcoming))
  @upcoming = []
}

// The new recipe applies from the next stage.
pub fn Schedule.change_recipe(edit self, reason: Reason, recipe: Recipe) {
  claim @has_added(old self, reason, @remaining() - (old self).remaining())

  change = total_seconds(recipe, @upcoming) - total_seconds(@recipe, @upcoming)
  add_delay(edit @delays, reason, change)
  @recipe = recipe
}

fn add_delay(edit delays: Map<Reason, Int>, reason: Reason, seconds: Int) {
  delays[reason] = (delays.get(reason) else 0).checked_add(seconds) else counters.are_full()
}
