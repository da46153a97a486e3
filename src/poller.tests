// Checks the history against a slow model, which shares no code with events.stet.
import ./client { see_page, see_receipt, see_status, SeenCycle, SeenEvent, send, state_after, told }
import ./hardware { Condition, Part }
import ./laundry { Absorbency }
import ./program { Program }
import ./schedule { Reason }
import ./state { State }
import ./washer { DetergentMl, Usage }

// It works out the events from what an app would see if it asked for STATUS after every command and
// every second.
type Poller {
  state: State = State.new(),
  lines: List<Text> = [],  // As `told` gives them.
  meters: List<Usage> = [],
  garments: Int = 0,
  dark_seconds: Int = 0,
  is_canceled: Bool = false,  // STATUS doesn't show this until the cycle is over.
}

// The line is a command, or ADVANCE 1.
fn Poller.step(edit self, line: Str) {
  before = see_status(@state)
  if send(edit @state, line).starts_with("ERR") { return }
  after = see_status(@state)
  var news = List<Text>()
  if after.has_power != before.has_power { news.push("power {after.has_power}") }
  for part, condition in after.parts {
    if before.parts.get(part) != condition { news.push("part {part} {condition}") }
  }

  if line.strip_prefix("LOAD ") is some(garment) {
    news.push("loaded {garment}")
    @garments += 1
  }

  if line == "UNLOAD" and @garments > 0 { news.push("unloaded {replace(edit @garments, 0)}") }
  if before.cycle is some(earlier) {
    later = after.cycle else see_receipt(@state, earlier.id)
    is_canceling = line == "CANCEL" and earlier.stage != "stop"
      or line == "RELEASE" and not @is_canceled and earlier.fault is none
    if is_canceling {
      news.push("canceled {later.id}")
      @is_canceled = true
    }

    if later.fault != earlier.fault { news.push("fault {later.id} {later.fault else "none"}") }
    if before.has_power {
      news.append(delay_lines(earlier, later))
    } else if not after.has_power and line != "RELEASE" {
      @dark_seconds += after.now - before.now
    } else if @dark_seconds > 0 {
      news.push("delay {later.id} power_cut {replace(edit @dark_seconds, 0)} {earlier.finish_at}")
    }

    if line == "RELEASE" {
      news.push("delay {later.id} stopped_early {before.now - earlier.finish_at} {before.now}")
    }

    if later.stage is some(stage) and later.stage != earlier.stage {
      news.push("stage {later.id} {stage}")
    }

    if later.state != "running" { news.push("ended {later.id} {later.state}") }
  } else if after.cycle is some(first) {
    news.push("started {first.id} {first.roommate} {first.program} {first.finish_at}")
    news.push("stage {first.id} {first.stage else "none"}")
    @is_canceled = false
  }

  if after.door != before.door { news.push("door {after.door}") }
  for text in news {
    @lines.push("{@lines.size + 1} at {after.now} {text}")
    @meters.push(after.meters)
  }
}

fn delay_lines(earlier: SeenCycle, later: SeenCycle) -> List<Text> {
  var lines = List<Text>(), finish_at = earlier.finish_at
  for reason in Set.of(earlier.delays.keys() + later.delays.keys()).keys().sorted() {
    seconds = (later.delays.get(reason) else 0) - (earlier.delays.get(reason) else 0)
    finish_at += seconds
    if seconds != 0 {
      lines.push("delay {later.id} {reason} {seconds} {finish_at}")
    }
  }

  expect finish_at == later.finish_at
  lines
}

type Pause = Int where 0 <= it <= 400
type GarmentGrams = Int where 1 <= it <= 4_000

type Step =
  | load(GarmentGrams, Absorbency)
  | unload
  | start(Program, DetergentMl)
  | cancel
  | advance(Pause)
  | power(Bool)
  | cut_power(Pause)
  | release
  | release_after_cut(Pause)
  | part(Part, Condition)

type Steps = List<Step> where it.size <= 16

fn Step.lines(self) -> List<Text> {
  match self {
    :load(grams, absorbency) => ["OPEN", "LOAD thing {grams} {absorbency}"]
    :unload => ["OPEN", "UNLOAD"]
    :start(program, ml) => ["CLOSE", "START ann {program.name} {ml}"]
    :cancel => ["CANCEL"]
    :advance(seconds) => ["ADVANCE {seconds}"]
    :power(is_on) => [if is_on { "POWER on" } else { "POWER off" }]
    :cut_power(seconds) => ["POWER off", "ADVANCE {seconds}", "POWER on"]
    :release => ["RELEASE"]
    :release_after_cut(seconds) => ["POWER off", "ADVANCE {seconds}", "RELEASE", "POWER on"]
    :part(part, condition) => ["PART {part.name} {condition.name}"]
  }
}

// Sends the lines to a new washer, with each ADVANCE whole, and checks all that it tells.
fn check_history(lines: [Text]) {
  var state = State.new(), poller = Poller {}
  for line in lines {
    _ = send(edit state, line)
    match line.strip_prefix("ADVANCE ")?.to_int() {
      some(seconds) => for _ in 0..seconds { poller.step("ADVANCE 1") }
      none => poller.step(line)
    }
  }

  var all_lines = List<Text>(), events = List<SeenEvent>()
  while events.size < state.history.last_id {
    all_lines.append(told(state, events.size))
    events.append(see_page(state, events.size).events)
  }

  expect all_lines == poller.lines and events.map(event => event.meters) == poller.meters
  for id in 1..=state.receipts.size() {
    receipt = see_receipt(state, id)
    own = events.filter(event => event.cycle == id)
    [started] = own.filter(event => event.kind == "started")[..] else panic("it starts once")
    [ended] = own.filter(event => event.kind == "ended")[..] else panic("it ends once")
    expect started.meters.plus(receipt.used) == ended.meters
    expect own.filter_map(event => event.finish_at).last() == receipt.finish_at
    for reason in Reason.all {
      expect own.filter(event => event.reason == reason.name).sum(event => event.seconds)
        == (receipt.delays.get(reason.name) else 0)
    }
  }
}

test "whatever the roommates do, the history has just what polling every second would show" (
  first_program: Program,
  steps: Steps,
) {
  set_time_limit(120s)
  opening: List<Step> = [:load(700, 150), :start(first_program, 100)]
  closing: List<Step> = [:power(true), :advance(400), :cancel, :advance(150)]
  check_history((opening + steps + closing).flat_map(step => step.lines()))
}

// Drawn steps seldom get to the end of a long cycle.
test "a cycle that's delayed for every reason is told as polling would show it" {
  lines: List<Text> = [
    "LOAD towel 500 400",
    "PART inlet weak",
    "PART heater weak",
    "PART pump weak",
    "CLOSE",
    "START ann quick 500",
    "ADVANCE 2800",
    "POWER off",
    "ADVANCE 20",
    "POWER on",
    "ADVANCE 50",
    "CANCEL",
    "ADVANCE 100",
  ]
  check_history(lines)
  state = state_after(lines.map(line => line[..]))
  expect see_receipt(state, 1).delays.size == Reason.all.size
}
