// Which events are told, and how many are kept. poller.tests checks them against a slow model.
import ./client {
  loaded_with, run_cycle, see_page, see_receipt, see_status, send, send_all, state_after, told,
}
import ./state { State }

test "a new washer has no events, and a request that's refused or changes nothing makes none" {
  var state = State.new()
  expect send(edit state, "EVENTS 0") == `OK {"events":[],"last_event":0}`
  expect send(edit state, "EVENTS 1") == "ERR no_such_event"
  for line in ["EVENTS", "EVENTS x", "EVENTS -1", "EVENTS 0 61", "EVENTS 0 1 1"] {
    expect send(edit state, line) == "ERR bad_arguments"
  }

  send_all(edit state, ["OPEN", "UNLOAD", "POWER on", "PART pump ok"])
  expect send(edit state, "CANCEL") == "ERR not_running"
  send_all(edit state, ["ADVANCE 100"])
  expect see_status(state).last_event == 0

  send_all(edit state, ["LOAD sock 40 200"])
  expect send(edit state, "EVENTS 0")
    == `OK {"events":[{"id":1,"at":100,"kind":"loaded","meters":{"water_ml":0,"energy_joules":0},`
      + `"name":"sock","grams":40,"absorbency":200}],"last_event":1}`
}

test "what's done to an idle washer is told" {
  state = state_after([
    "LOAD sock 40 200",
    "LOAD rug 900 0",
    "ADVANCE 5",
    "POWER off",
    "UNLOAD",
    "CLOSE",
    "ADVANCE 5",
    "PART heater weak",
    "POWER on",
    "OPEN",
  ])
  expect told(state, 1) == [
    "2 at 0 loaded rug 900 0",
    "3 at 5 power false",
    "4 at 5 unloaded 2",
    "5 at 5 door closed",
    "6 at 10 part heater weak",
    "7 at 10 power true",
    "8 at 10 door open",
  ]
  expect see_status(state).last_event == 8
}

test "a reply has the next 100 events at most" {
  state = loaded_with(100, "sock 30 100")
  first = told(state, 0)
  expect first.size == 100 and first[99] == "100 at 0 loaded sock 30 100"
  expect see_page(state, 0).last_event == 101
  expect told(state, 100) == ["101 at 0 door closed"] and told(state, 101) == []
}

fn meters_at(state: State, id: Int) -> (Int, Int) {
  meters = see_page(state, id - 1).events[0].meters
  (meters.water_ml, meters.energy_joules)
}

test "a cycle is told from its start to its end, however the time is divided" {
  var state = state_after(["CLOSE", "START ann spin 0"])
  seconds = each(600, 1)
  for _ in 0..600 / seconds { send_all(edit state, ["ADVANCE {seconds}"]) }
  expect told(state, 0) == [
    "1 at 0 door closed",
    "2 at 0 started 1 ann spin 484",
    "3 at 0 stage 1 drain",
    "4 at 0 door locked",
    "5 at 54 stage 1 balance",
    "6 at 84 stage 1 spin",
    "7 at 384 stage 1 stop",
    "8 at 484 ended 1 finished",
    "9 at 484 door closed",
  ]
  expect [5, 6, 7, 8].map(id => meters_at(state, id))
    == [(0, 2_160), (0, 4_660), (0, 129_260), (0, 133_260)]
}

test "a fault is told when it's named or replaced, but not when it's found again" {
  (heater, faults) = each(("ok", "drain_failed"), ("dead", "heat_failed drain_failed"))
  state = state_after([
    "PART pump dead",
    "PART heater {heater}",
    "CLOSE",
    "START ann quick 0",
    "ADVANCE 86400",
  ])
  named = told(state, 0).filter_map(line => line.cut_text(" fault 1 ").1.map(name => copy name))
  expect named.join(" ") == faults
}

test "a cancel is only told if it takes effect" {
  (seconds, count) = each((383, 1), (384, 0))
  state = state_after(["CLOSE", "START ann spin 0", "ADVANCE {seconds}", "CANCEL", "CANCEL"])
  expect told(state, 0).count(line => line.ends_with("canceled 1")) == count
}

test "a spin that slows as the load dries makes no event and no delay" {
  var state = state_after(["LOAD towel 500 400", "LOAD boots 2500 0", "CLOSE"])
  send_all(edit state, ["START ann cotton 0", "ADVANCE 9000"])
  receipt = see_receipt(state, 1)
  expect receipt.state == "finished" and receipt.finish_at == 3_811 and receipt.spin_rpm == 800
  expect receipt.delays == Map.of_pairs([("load_size", -639), ("retumble", 75)])
  expect told(state, 21)[..2] == ["22 at 3231 stage 1 spin", "23 at 3711 stage 1 stop"]
}

test "README.md's example is told in 32 events" {
  var state = state_after(["LOAD jeans 700 150", "LOAD towel 600 300", "LOAD shirt 200 150"])
  send_all(edit state, ["CLOSE", "START ann cotton 250"])
  expect send(edit state, "OPEN") == "ERR door_locked"
  send_all(edit state, ["ADVANCE 7200", "RECEIPT 1", "OPEN", "UNLOAD"])
  expect told(state, 0).filter(line => line.contains("delay")) == [
    "8 at 180 delay 1 load_size -517 3858",
    "18 at 3202 delay 1 extra_rinse 294 4152",
    "24 at 3572 delay 1 retumble 75 4227",
  ]
  expect told(state, 28) == [
    "29 at 4227 ended 1 finished",
    "30 at 4227 door closed",
    "31 at 7200 door open",
    "32 at 7200 unloaded 3",
  ]
  expect meters_at(state, 8) == (8_200, 13_279) and meters_at(state, 29) == (50_800, 1_517_022)
}

test "spinning that's lost is told at a power cut, and the wait when the power is back" {
  var state =
    state_after(["CLOSE", "START ann spin 0", "ADVANCE 200", "POWER off", "ADVANCE 86400"])
  expect told(state, 6)
    == ["7 at 200 power false", "8 at 200 delay 1 power_cut 146 630", "9 at 200 stage 1 balance"]

  send_all(edit state, ["POWER off", "POWER on", "ADVANCE 600"])
  expect told(state, 9) == [
    "10 at 86600 power true",
    "11 at 86600 delay 1 power_cut 86400 87030",
    "12 at 86630 stage 1 spin",
    "13 at 86930 stage 1 stop",
    "14 at 87030 ended 1 finished",
    "15 at 87030 door closed",
  ]
  expect see_receipt(state, 1).delays.get("power_cut") == 86_546
}

test "a cut in the balance is no new stage, and the fourth is told as a fault" {
  var state = state_after(["CLOSE", "START ann spin 0", "ADVANCE 64"])
  for _ in 0..4 { send_all(edit state, ["POWER off", "POWER on"]) }
  expect told(state, 5) == [
    "6 at 64 power false",
    "7 at 64 delay 1 power_cut 10 494",
    "8 at 64 power true",
    "9 at 64 power false",
    "10 at 64 power true",
    "11 at 64 power false",
    "12 at 64 power true",
    "13 at 64 power false",
    "14 at 64 fault 1 power_unsteady",
    "15 at 64 delay 1 stopped_early -330 164",
    "16 at 64 stage 1 stop",
    "17 at 64 power true",
  ]
}

test "a door that stays locked after a cycle has no event, then or at the next start" {
  var state = state_after(["CLOSE", "START bo quick 0", "ADVANCE 100", "PART pump dead"])
  send_all(edit state, ["CANCEL", "CANCEL", "ADVANCE 600"])
  expect send(edit state, "OPEN") == "ERR door_locked"
  expect told(state, 4) == [
    "5 at 100 part pump dead",
    "6 at 100 canceled 1",
    "7 at 100 delay 1 stopped_early -2100 200",
    "8 at 100 stage 1 stop",
    "9 at 200 fault 1 drain_failed",
    "10 at 200 ended 1 faulted",
  ]
  expect meters_at(state, 10) == (5_000, 11_391)

  send_all(edit state, ["PART pump ok", "START ann spin 0"])
  expect told(state, 10)
    == ["11 at 700 part pump ok", "12 at 700 started 2 ann spin 1184", "13 at 700 stage 2 drain"]
}

test "delays that change in one second are told alphabetically, each moving the finish" {
  var state = loaded_with(30, "t 200 400")
  send_all(edit state, ["PART inlet weak", "START bo rinse 0", "ADVANCE 300"])
  expect told(state, 35) == [
    "36 at 180 delay 1 slow_fill 170 1094",
    "37 at 290 delay 1 load_size 67 1161",
    "38 at 290 delay 1 slow_fill -60 1101",
    "39 at 290 stage 1 refill",
  ]
}

test "only the newest 10,000 events are kept, and a cycle still runs" {
  var state = State.new()
  for _ in 0..5_000 { send_all(edit state, ["CLOSE", "OPEN"]) }
  expect told(state, 0)[0] == "1 at 0 door closed"

  send_all(edit state, ["CLOSE", "OPEN"])
  for after in [0, 1] {
    expect send(edit state, "EVENTS {after}") == "ERR events_gone"
  }

  oldest = told(state, 2)
  expect oldest.size == 100
  expect oldest[0] == "3 at 0 door closed" and oldest[99] == "102 at 0 door open"
  expect see_page(state, 2).last_event == 10_002
  expect told(state, 10_000) == ["10001 at 0 door closed", "10002 at 0 door open"]

  send_all(edit state, ["CLOSE"])
  expect run_cycle(edit state, "ann spin 0").state == "finished"
  expect state.history.events.size() == 10_000
}
