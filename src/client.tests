// A client for tests, which speaks the protocol to a State, with no network or disk. A test reads a
// query's reply by `see_…` or `told`, or else compares all of it to pin down its JSON.
import json { Json }
import ./commands
import ./protocol
import ./queries
import ./state { State }
import ./washer { Usage }

// ## Sending requests

// A refused request's draft is discarded, as it is in the store.
pub fn send(edit state: State, line: Str) -> Text {
  var draft = copy state
  reply = respond(edit draft, line) catch e { return e.reply() }
  state = draft
  reply
}

fn respond(edit state: State, line: Str) -> Text {
  match protocol.parse(line) {
    :query(query) => queries.run(state, query)
    :command(command) => commands.run(edit state, command)
  }
}

pub fn send_all(edit state: State, lines: [Str]) {
  for line in lines { expect send(edit state, line).starts_with("OK") }
}

pub fn state_after(lines: [Str]) -> State {
  var state = State.new()
  send_all(edit state, lines)
  state
}

// Adds so many of this garment, and closes the door.
pub fn add_laundry(edit state: State, count: Int, garment: Str) {
  send_all(edit state, ["OPEN"])
  for _ in 0..count { send_all(edit state, ["LOAD {garment}"]) }
  send_all(edit state, ["CLOSE"])
}

pub fn loaded_with(count: Int, garment: Str) -> State {
  var state = State.new()
  add_laundry(edit state, count, garment)
  state
}

// Runs a cycle to its end, and returns its receipt.
pub fn run_cycle(edit state: State, order: Str) -> SeenCycle {
  id = send(edit state, "START {order}").trim_prefix("OK ").to_int() else panic("it didn't start")
  send_all(edit state, ["ADVANCE 25200"])
  see_receipt(state, id)
}

// ## Reading replies

// These follow README.md, and are kept apart from the types that queries.stet writes.
pub data SeenStatus is Json {
  now: Int,
  has_power: Bool,
  door: Text,
  rpm: Int,
  imbalance_grams: Int,
  level_ml: Int,
  celsius: Int,
  suds_ppm: Int,
  parts: Map<Text, Text>,
  meters: Usage,
  cycle: SeenCycle?,
  last_event: Int,
}

pub data SeenCycle is Json {
  id: Int,
  roommate: Text,
  program: Text,
  state: Text,
  stage: Text?,
  fault: Text?,
  started_at: Int,
  quoted_finish_at: Int,
  finish_at: Int,
  remaining_seconds: Int,
  delays: Map<Text, Int>,
  sensed_load_grams: Int?,
  extra_rinses: Int,
  spin_rpm: Int?,
  used: Usage,
}

pub data SeenGarment { wet_grams: Int, clings_at_degrees: Int? }
pub data SeenDrum is Json { garments: List<SeenGarment> }

pub data SeenTab { cycles: Int, used: Usage }
pub data SeenTotals is Json { meters: Usage, running: Usage, roommates: Map<Text, SeenTab> }

// The fields of any event that the rules speak of.
pub data SeenEvent {
  kind: Text,
  meters: Usage,
  cycle: Int?,
  reason: Text?,
  seconds: Int = 0,
  finish_at: Int?,
}

pub data SeenPage is Json { events: List<SeenEvent>, last_event: Int }

pub fn see_status(state: State) -> SeenStatus { json.decode(body_of(state, "STATUS")) }

pub fn see_cycle(state: State) -> SeenCycle {
  see_status(state).cycle else panic("none is running")
}

pub fn see_receipt(state: State, id: Int) -> SeenCycle {
  json.decode(body_of(state, "RECEIPT {id}"))
}

pub fn see_drum(state: State) -> SeenDrum { json.decode(body_of(state, "DRUM")) }

pub fn see_totals(state: State) -> SeenTotals { json.decode(body_of(state, "TOTALS")) }

pub fn see_page(state: State, after: Int) -> SeenPage {
  json.decode(body_of(state, "EVENTS {after}"))
}

// One page of events, each as its id, its time, its kind and its own fields, but not its meters.
pub fn told(state: State, after: Int) -> List<Text> {
  var lines = List<Text>()
  page = json.parse(body_of(state, "EVENTS {after}"))
  for event in page.at("events").items() { lines.push(event_line(event)) }
  lines
}

fn event_line(event: json.Node) -> Text {
  var words: List<Text> = [event.at("id").json(), "at"]
  for member in event.entries() {
    if member.name is not "id" | "meters" { words.push(member.value.json().replace(`"`, "")) }
  }

  words.join(" ")
}

// The JSON in a query's reply.
fn body_of(state: State, line: Str) -> Text {
  :query(query) = protocol.parse(line) else panic("it isn't a query")
  queries.run(state, query).strip_prefix("OK ") else panic("a query that isn't refused gets OK")
}
