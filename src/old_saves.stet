// What a recipe keeps only so that old saves still open, and their cycles end when they were quoted
// to. Before there was `pump_out`, a cycle washed in the water that was standing, and had time to
// heat it. That's the old plan, and no new cycle gets it.
part of program

// This is how a recipe's standing water is saved. Its defaults are what an old save lacks, so they
// can't change. Build one with `Leftover.new`.
pub type Leftover {
  standing_ml: StandingMl = 0,
  is_drained_first: Bool = false,  // Only the old plan doesn't drain it.
  old_plan_soaked_ml: Amount = 0,  // What the laundry held at the start.
}

pub Leftover is Bytes { old_plan_soaked_ml as "soaked_ml" }

fn Leftover.new(standing_ml: StandingMl) -> Leftover {
  Leftover { standing_ml, is_drained_first: true }
}

fn Recipe.has_old_plan(self) -> Bool { not @leftover.is_drained_first }

// It's today's plan, with more time to heat whatever can stand above the wash level.
fn Recipe.old_plan_seconds(self, stage: Stage) -> Int {
  if stage is not :heat { return @planned_seconds(stage) }

  // The load holds at least what it did at the start, so its wash level is at least this.
  lowest_level_ml = wash_level_for(@leftover.old_plan_soaked_ml) + overshoot_ml
  surplus_ml = @leftover.standing_ml - lowest_level_ml
  @planned_seconds(stage) + if surplus_ml > 0 { @heating_seconds(surplus_ml) } else { 0 }
}
