// What an app is told. The events of a command or a second are found by comparing the washer with a
// snapshot from just before it, so whatever changes nothing makes none.
import ./counters
import ./cycle { Fault, Outcome }
import ./hardware { Condition, Door, Part, Parts }
import ./laundry { Garment }
import ./name { Name }
import ./program { Program, Stage }
import ./schedule { Reason, Seconds }
import ./tallies { Tally }
import ./washer { Run, Usage, Washer }

pub data Event { at: Seconds, meters: Usage, change: Change }

pub type Change =
  | power(has_power: Bool)
  | part(part: Part, condition: Condition)
  | loaded(garment: Garment)
  | unloaded(garments: Int)
  | started(cycle: Int, roommate: Name, program: Program, finish_at: Int)
  | canceled(cycle: Int)
  | fault(cycle: Int, fault: Fault)
  | delay(cycle: Int, reason: Reason, seconds: Int, finish_at: Int)
  | stage(cycle: Int, stage: Stage)
  | ended(cycle: Int, outcome: Outcome)
  | door(door: Door)

// One is taken for every second, so it holds nothing that has to be allocated.
pub data Snapshot { has_power: Bool, parts: Parts, garments: Size, door: Door, cycle: Progress? }

// A cycle as it has been told. Its `delays` are in the order of `Reason.all`.
pub data Progress { outcome: Outcome, stage: Stage, delays: [Int; 9] }

fn Progress.delay(self, reason: Reason) -> Int { @delays[Int(reason)] }

const reasons_by_name: List<Reason> = Reason.all.sorted_by(reason => reason.name)

pub fn Snapshot.of(washer: Washer) -> Snapshot {
  hardware = washer.hardware
  Snapshot {
    has_power: hardware.has_power,
    parts: hardware.parts,
    garments: hardware.laundry.items.size,
    door: hardware.door,
    cycle: washer.run.map(run => Progress.of(run, washer.waited)),
  }
}

// The seconds that it has waited for power are left out, so they show as one delay when that's
// back, or when the cycle is released.
fn Progress.of(run: Run, waited: Seconds) -> Progress {
  claim every reason: Reason { result.delay(reason) == told_delay(run, waited, reason) }

  schedule = run.cycle.schedule
  var delays = [0; 9]
  for reason, seconds in schedule.delays {
    invariant every each: Reason {
      delays[Int(each)] == if _rest.has(each) { 0 } else { schedule.delay(each) }
    }

    delays[Int(reason)] = seconds
  }

  delays[Int(Reason.power_cut)] = counters.subtract(schedule.delay(:power_cut), waited)
  Progress { outcome: run.cycle.outcome, stage: schedule.stage, delays }
}

pub spec fn told_delay(run: Run, waited: Int, reason: Reason) -> Int {
  run.cycle.schedule.delay(reason) - if reason is :power_cut { waited } else { 0 }
}

// What one command or one second has changed, in the order that it's told. `ended` is the cycle
// that it ended, which the washer no longer has.
pub fn changes_since(before: Snapshot, washer: Washer, ended: Run?) -> List<Change> {
  claim every tally: Tally, id: Int {
    tally.of_changes(id, result, washer.meters()) == before.owed(tally, id, washer, ended)
  }

  hardware = washer.hardware
  var changes = List<Change>()
  if hardware.has_power != before.has_power { changes.push(:power(hardware.has_power)) }
  for part in Part.all {
    invariant every tally: Tally, id: Int { tally.of_changes(id, changes, washer.meters()) == 0 }

    condition = hardware.parts.condition(part)
    if condition != before.parts.condition(part) { changes.push(:part(part, condition)) }
  }

  items = hardware.laundry.items
  if items.size > before.garments { changes.push(:loaded(items[before.garments].garment)) }
  if items.size < before.garments { changes.push(:unloaded(before.garments - items.size)) }
  if (ended else washer.run) is some(run) {
    add_progress(edit changes, before.cycle, run, washer.waited)
  }

  if ended is some(run) { changes.push(:ended(run.id, run.cycle.outcome)) }
  if hardware.door != before.door { changes.push(:door(hardware.door)) }
  changes
}

// What the events since this snapshot have to add to a tally of the cycle `id`.
pub spec fn Snapshot.owed(self, tally: Tally, id: Int, washer: Washer, ended: Run?) -> Int {
  spec latest = ended else washer.run
  run = latest else return 0
  if run.id != id { return 0 }
  owed_progress(tally, @cycle, run, washer.waited, washer.meters())
    + if ended is none { 0 } else { tally.of_end(washer.meters()) }
}

spec fn owed_progress(
  tally: Tally,
  earlier: Progress?,
  run: Run,
  waited: Int,
  meters: Usage,
) -> Int {
  before = earlier else return tally.of_start(meters)
  if tally is :delay(reason) { told_delay(run, waited, reason) - before.delay(reason) } else { 0 }
}

fn add_progress(edit changes: List<Change>, earlier: Progress?, run: Run, waited: Seconds) {
  claim every tally: Tally, id: Int, meters: Usage {
    tally.of_changes(id, changes, meters)
      == tally.of_changes(id, old changes, meters)
        + if id == run.id { owed_progress(tally, earlier, run, waited, meters) } else { 0 }
  }

  after = Progress.of(run, waited)
  quoted_finish_at = counters.add(run.started_at, run.cycle.schedule.quoted)
  before = earlier else {
    changes.push(:started(run.id, run.order.roommate, run.order.program, quoted_finish_at))
    return changes.push(:stage(run.id, after.stage))
  }

  if after == before { return }  // Most seconds end here.
  if after.outcome != before.outcome {
    if after.outcome is :canceled { changes.push(:canceled(run.id)) }
    if after.outcome is :faulted(fault) { changes.push(:fault(run.id, fault)) }
  }

  add_delays(edit changes, run.id, quoted_finish_at, before, after)
  if after.stage != before.stage { changes.push(:stage(run.id, after.stage)) }
}

fn add_delays(
  edit changes: List<Change>,
  cycle: Int,
  quoted_finish_at: Int,
  before: Progress,
  after: Progress,
) {
  claim every tally: Tally, id: Int, meters: Usage {
    tally.of_changes(id, changes, meters)
      == tally.of_changes(id, old changes, meters)
        + if id == cycle and tally is :delay(reason) {
          after.delay(reason) - before.delay(reason)
        } else {
          0
        }
  }

  var finish_at = quoted_finish_at
  for seconds in before.delays { finish_at = counters.add(finish_at, seconds) }
  for done, reason in reasons_by_name {
    invariant every tally: Tally, id: Int, meters: Usage {
      tally.of_changes(id, changes, meters)
        == tally.of_changes(id, old changes, meters)
          + if id == cycle and tally is :delay(each) and reasons_by_name[..done].has(each) {
            after.delay(each) - before.delay(each)
          } else {
            0
          }
    }

    seconds = counters.subtract(after.delay(reason), before.delay(reason))
    finish_at = counters.add(finish_at, seconds)
    if seconds != 0 { changes.push(:delay(cycle, reason, seconds, finish_at)) }
  }
}
