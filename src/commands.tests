// These tests speak the protocol to a State, with no network or disk.
import ./queries

// A refused request's draft is discarded, as it is in the store.
fn send(edit state: State, line: Str) -> Text {
  var draft = copy state
  reply = respond(edit draft, line) catch e { return "ERR {e.name}" }
  state = draft
  reply
}

fn respond(edit state: State, line: Str) -> Text {
  match protocol.parse(line) {
    :query(query) => queries.run(state, query)
    :command(command) => run(edit state, command)
  }
}

fn send_all(edit state: State, lines: [Str]) {
  for line in lines { expect send(edit state, line).starts_with("OK") }
}

fn state_after(lines: [Str]) -> State {
  var state = State.new()
  send_all(edit state, lines)
  state
}

test "a malformed request is refused" {
  var state = State.new()
  expect send(edit state, each("", "HELLO", "load sock 30 100")) == "ERR unknown_command"
  for line in [
    "LOAD sock 30",
    "LOAD Sock 30 100",
    "LOAD sock 0 100",
    "LOAD sock 12001 100",
    "LOAD sock 30 401",
    "LOAD sock 30 -1",
    "LOAD sock 99999999999999999999 1",
    "UNLOAD sock",
  ] {
    expect send(edit state, line) == "ERR bad_arguments"
  }
}

test "the drum holds 12 kg, and 100 garments" {
  var state = state_after(["LOAD rug 11999 0", "LOAD button 1 0"])
  expect send(edit state, "LOAD button 1 0") == "ERR drum_full"

  send_all(edit state, ["UNLOAD"])
  for _ in 0..100 { send_all(edit state, ["LOAD sock 30 100"]) }
  expect send(edit state, "LOAD sock 30 100") == "ERR drum_full"
}

test "laundry only goes through an open door" {
  var state = state_after(["CLOSE"])
  expect send(edit state, each("LOAD sock 30 100", "UNLOAD")) == "ERR door_closed"
  send_all(edit state, ["OPEN", "LOAD sock 30 100", "UNLOAD"])
}
