// What an app is told. The events of a command or a second are found by comparing the washer with a
// snapshot from just before it, so whatever changes nothing makes none.
import ./counters
import ./cycle { Fault, Outcome }
import ./hardware { Condition, Door, Part, Parts }
import ./laundry { Garment }
import ./name { Name }
import ./program { Program, Stage }
import ./schedule { Reason, Seconds }
import ./washer { Run, Usage, Washer }

pub data Event { at: Seconds, meters: Usage, change: Change }

pub type Change =
  | power(has_power: Bool)
  | part(part: Part, condition: Condition)
  | loaded(garment: Garment)
  | unloaded(garments: Int)
  | started(cycle: Int, roommate: Name, program: Program, finish_at: Int)
  | canceled(cycle: Int)
  | fault(cycle: Int, fault: Fault)
  | delay(cycle: Int, reason: Reason, seconds: Int, finish_at: Int)
  | stage(cycle: Int, stage: Stage)
  | ended(cycle: Int, outcome: Outcome)
  | door(door: Door)

// One is taken for every second, so it holds nothing that has to be allocated.
pub data Snapshot { has_power: Bool, parts: Parts, garments: Size, door: Door, cycle: Progress? }

// A cycle as it has been told. Its `delays` are in the order of `Reason.all`.
pub data Progress { outcome: Outcome, stage: Stage, delays: [Int; 9] }

const reasons_by_name: List<Reason> = Reason.all.sorted_by(reason => reason.name)

pub fn Snapshot.of(washer: Washer) -> Snapshot {
  hardware = washer.hardware
  Snapshot {
    has_power: hardware.has_power,
    parts: hardware.parts,
    garments: hardware.laundry.items.size,
    door: hardware.door,
    cycle: washer.run.map(run => Progress.of(run, washer.waited)),
  }
}

// The seconds that it has waited for power are left out, so they show as one delay when that's
// back.
fn Progress.of(run: Run, waited: Seconds) -> Progress {
  schedule = run.cycle.schedule
  var delays = [0; 9]
  for reason, seconds in schedule.delays { delays[Int(reason)] = seconds }
  delays[Int(Reason.power_cut)] = counters.subtract(schedule.delay(:power_cut), waited)
  Progress { outcome: run.cycle.outcome, stage: schedule.stage, delays }
}

// What one command or one second has changed, in the order that it's told. `ended` is the cycle
// that it ended, which the washer no longer has.
pub fn changes_since(before: Snapshot, washer: Washer, ended: Run?) -> List<Change> {
  hardware = washer.hardware
  var changes = List<Change>()
  if hardware.has_power != before.has_power { changes.push(:power(hardware.has_power)) }
  for part in Part.all {
    condition = hardware.parts.condition(part)
    if condition != before.parts.condition(part) { changes.push(:part(part, condition)) }
  }

  items = hardware.laundry.items
  if items.size > before.garments { changes.push(:loaded(items[before.garments].garment)) }
  if items.size < before.garments { changes.push(:unloaded(before.garments - items.size)) }
  if washer.run is some(run) { add_progress(edit changes, before.cycle, run, washer.waited) }
  if ended is some(run) {
    add_progress(edit changes, before.cycle, run, washer.waited)
    changes.push(:ended(run.id, run.cycle.outcome))
  }

  if hardware.door != before.door { changes.push(:door(hardware.door)) }
  changes
}

fn add_progress(edit changes: List<Change>, earlier: Progress?, run: Run, waited: Seconds) {
  after = Progress.of(run, waited)
  quoted_finish_at = counters.add(run.started_at, run.cycle.schedule.quoted)
  before = earlier else {
    changes.push(:started(run.id, run.order.roommate, run.order.program, quoted_finish_at))
    return changes.push(:stage(run.id, after.stage))
  }

  if after == before { return }  // Most seconds end here.
  if after.outcome != before.outcome {
    if after.outcome is :canceled { changes.push(:canceled(run.id)) }
    if after.outcome is :faulted(fault) { changes.push(:fault(run.id, fault)) }
  }

  var finish_at = quoted_finish_at
  for seconds in before.delays { finish_at = counters.add(finish_at, seconds) }
  for reason in reasons_by_name {
    seconds = counters.subtract(after.delays[Int(reason)], before.delays[Int(reason)])
    finish_at = counters.add(finish_at, seconds)
    if seconds != 0 { changes.push(:delay(run.id, reason, seconds, finish_at)) }
  }

  if after.stage != before.stage { changes.push(:stage(run.id, after.stage)) }
}
