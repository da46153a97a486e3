// The requests that only read, and the JSON that they reply with.
import json { Json }
import ./cycle { Outcome }
import ./events { Event }
import ./hardware { Hardware, Parts }
import ./history { History }
import ./laundry { degrees_per_sector }
import ./protocol { Query }
import ./refusal { Refusal }
import ./schedule { Reason, Schedule }
import ./state { State }
import ./washer { Run, Usage, Washer }

// Returns the reply.
pub fn run(state: State, query: Query) -> Text {
  body = match query {
    :status => json.encode(describe_washer(state.washer, state.history.last_id))
    :drum => json.encode(describe_drum(state.washer.hardware))
    :totals => json.encode(describe_totals(state))
    :events(after, _) => json.encode(describe_events(state.history, after))
    :receipt(id) => {
      receipt = state.receipts.get(id) else fail Refusal.no_such_receipt
      json.encode(describe_run(receipt))
    }
  }

  "OK {body}"
}

// ## The machine

data StatusReply {
  now: Int,
  has_power: Bool,
  door: Text,
  rpm: Int,
  imbalance_grams: Int,
  level_ml: Int,
  celsius: Int,
  suds_ppm: Int,
  parts: Parts,
  meters: Usage,
  cycle: CycleReply?,
  last_event: Int,
}

StatusReply is Json { writes_null = true }

fn describe_washer(washer: Washer, last_event: Int) -> StatusReply {
  // No heat outlasts its cycle.
  claim washer.run is not none or result.celsius == 15

  sensors = washer.sensors()
  StatusReply {
    now: washer.now,
    has_power: washer.hardware.has_power,
    door: washer.hardware.door.name,
    rpm: washer.hardware.rpm,
    imbalance_grams: sensors.imbalance_grams,
    level_ml: sensors.level_ml,
    celsius: sensors.millicelsius / 1_000,
    suds_ppm: sensors.suds_ppm,
    parts: washer.hardware.parts,
    meters: washer.meters(),
    cycle: washer.run.map(describe_run),
    last_event,
  }
}

// ## A cycle, running or over

data CycleReply {
  id: Int,
  roommate: Text,
  program: Text,
  state: Text,
  stage: Text?,
  fault: Text?,
  started_at: Int,
  quoted_finish_at: Int,
  finish_at: Int,
  remaining_seconds: Int,
  delays: Map<Text, Int>,
  sensed_load_grams: Int?,
  extra_rinses: Int,
  retumbles: Int,
  spin_rpm: Int?,
  used: Usage,
}

CycleReply is Json { writes_null = true }

fn describe_run(turn: Run) -> CycleReply {
  // What's proved of the schedule and the meters is what the caller is told.
  claim result.finish_at == result.quoted_finish_at + result.delays.values().sum()
  claim result.quoted_finish_at == turn.started_at + turn.cycle.schedule.quoted
  claim result.finish_at == turn.started_at + turn.cycle.schedule.elapsed + result.remaining_seconds
  claim every reason: Reason {
    (result.delays.get(reason.name) else 0) == turn.cycle.schedule.delay(reason)
  }

  claim result.roommate == turn.order.roommate and result.used == turn.used
  claim result.sensed_load_grams == turn.cycle.load_grams

  schedule = turn.cycle.schedule
  remaining = schedule.remaining()
  CycleReply {
    id: turn.id,
    roommate: turn.order.roommate,
    program: turn.order.program.name,
    state: if remaining > 0 { "running" } else { outcome_name(turn.cycle.outcome) },
    stage: if remaining > 0 { schedule.stage.name } else { none },
    fault: if turn.cycle.outcome is :faulted(fault) { fault.name } else { none },
    started_at: turn.started_at,
    quoted_finish_at: turn.started_at + schedule.quoted,
    finish_at: turn.started_at + schedule.elapsed + remaining,
    remaining_seconds: remaining,
    delays: describe_delays(schedule),
    sensed_load_grams: turn.cycle.load_grams,
    extra_rinses: turn.cycle.extra_rinses,
    retumbles: turn.cycle.retumbles,
    spin_rpm: turn.cycle.spin_rpm.map(rpm => Int(rpm)),
    used: turn.used,
  }
}

fn outcome_name(outcome: Outcome) -> Text {
  match outcome {
    :finished => "finished"
    :canceled => "canceled"
    :faulted(_) => "faulted"
  }
}

fn describe_delays(schedule: Schedule) -> Map<Text, Int> {
  claim result.values().sum() == schedule.delays.values().sum()
  claim every reason: Reason { (result.get(reason.name) else 0) == schedule.delay(reason) }

  var delays = Map<Text, Int>()
  for reason, seconds in schedule.delays {
    invariant delays.values().sum() + _rest.entry_list().sum(entry => entry.value)
      == schedule.delays.values().sum()
    invariant every each: Reason {
      (delays.get(each.name) else 0) == if _rest.has(each) { 0 } else { schedule.delay(each) }
    }

    if seconds != 0 { delays[reason.name] = seconds }
  }

  delays
}

// ## Who used what

data TabReply { cycles: Int, used: Usage }

// The meters equal the running cycle's use plus the roommates'.
data TotalsReply { meters: Usage, running: Usage, roommates: Map<Text, TabReply> }

TotalsReply is Json

fn describe_totals(state: State) -> TotalsReply {
  var roommates = Map<Text, TabReply>()
  for row in state.tabs.all() {
    tab = row.value()
    roommates[row.key()] = TabReply { cycles: tab.cycles, used: tab.used }
  }

  running = state.washer.run?.used else Usage {}
  TotalsReply { meters: state.washer.meters(), running, roommates }
}

// ## The laundry

data GarmentReply {
  name: Text,
  grams: Int,
  absorbency: Int,
  wet_grams: Int,
  clings_at_degrees: Int?,
}

data DrumReply { garments: List<GarmentReply> }

GarmentReply is Json { writes_null = true }
DrumReply is Json

fn describe_drum(hardware: Hardware) -> DrumReply {
  wet_grams = hardware.laundry.wet_grams(hardware.tub.soaked_ml)
  var garments = List<GarmentReply>()
  for index, item in hardware.laundry.items {
    garments.push(GarmentReply {
      name: item.garment.name,
      grams: item.garment.grams,
      absorbency: item.garment.absorbency,
      wet_grams: wet_grams[index],
      clings_at_degrees: item.sector.map(sector => sector * degrees_per_sector),
    })
  }

  DrumReply { garments }
}

// ## What happened

data EventsReply { events: List<json.RawJson>, last_event: Int }

EventsReply is Json

fn describe_events(history: History, after: Int) -> EventsReply {
  events = history.page(after).map(((id, event)) => describe_event(id, event))
  EventsReply { events, last_event: history.last_id }
}

fn describe_event(id: Int, event: Event) -> json.RawJson {
  reply = json.object()
    .put("id", id)
    .put("at", event.at)
    .text("kind", event.change.name)
    .put("meters", event.meters)
  described = match event.change {
    :power(has_power) => reply.put("has_power", has_power)
    :part(part, condition) => reply.text("part", part.name).text("condition", condition.name)
    :loaded(garment) => reply.text("name", garment.name)
      .put("grams", garment.grams)
      .put("absorbency", garment.absorbency)
    :unloaded(garments) => reply.put("garments", garments)
    :started(cycle, roommate, program, finish_at) => reply.put("cycle", cycle)
      .text("roommate", roommate)
      .text("program", program.name)
      .put("finish_at", finish_at)
    :canceled(cycle) => reply.put("cycle", cycle)
    :fault(cycle, fault) => reply.put("cycle", cycle).text("fault", fault.name)
    :delay(cycle, reason, seconds, finish_at) => reply.put("cycle", cycle)
      .text("reason", reason.name)
      .put("seconds", seconds)
      .put("finish_at", finish_at)
    :stage(cycle, stage) => reply.put("cycle", cycle).text("stage", stage.name)
    :ended(cycle, outcome) => reply.put("cycle", cycle).text("state", outcome_name(outcome))
    :door(door) => reply.text("door", door.name)
  }

  described.finish_raw()
}
