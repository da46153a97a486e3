// Runs what's left with no more changes, and returns the stages in the order that they ran.
fn Schedule.run_out(edit self) -> List<Stage> {
  var stages: List<Stage> = [@stage]
  loop {
    while @left > 0 { @spend_second() }
    if @upcoming.is_empty() { return stages }
    @begin_next_stage()
    stages.push(@stage)
  }
}

test "a program that's left alone takes as long as was quoted" {
  chosen = each(Program.all)
  standing_ml = each(0, 2_000)
  var schedule = Schedule.new(chosen, standing_ml)
  expect schedule.remaining() == schedule.quoted
  expect schedule.run_out() == chosen.stages(standing_ml)
  expect schedule.elapsed == schedule.quoted and schedule.delays.is_empty()
}

test "each change is listed under its reason" {
  var schedule = Schedule.new(:spin)
  expect schedule.quoted == 54 + 30 + 300 + 100

  schedule.lose_second(:power_cut)
  schedule.extend_stage(:slow_drain, 20)
  schedule.insert(:retumble, [:balance, :retumble])
  schedule.change_recipe(:slow_spin, Recipe { ..schedule.recipe, is_spin_slowed: true })
  expect schedule.run_out() == [:drain, :balance, :retumble, :balance, :spin, :stop]
  expect schedule.delays
    == Map.of_pairs([(:power_cut, 1), (:slow_drain, 20), (:retumble, 75), (:slow_spin, 120)])
  expect schedule.elapsed == 484 + 216
}

test "dropping the rest brings the finish forward to now" {
  var schedule = Schedule.new(:spin)
  schedule.spend_second()
  schedule.end_stage(:stopped_early)
  schedule.drop_upcoming(:stopped_early)
  expect schedule.remaining() == 0 and schedule.delays.get(:stopped_early) == -483
}
