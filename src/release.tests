// Releasing the door in a power cut.
import ./client { loaded_with, see_receipt, see_status, send, send_all, state_after, told }
import ./state { State }
import ./washer { Usage }

fn expect_release_refused(edit state: State) {
  before = [send(edit state, "STATUS"), send(edit state, "TOTALS")]
  expect send(edit state, "RELEASE") == "ERR door_locked"
  expect [send(edit state, "STATUS"), send(edit state, "TOTALS")] == before
}

test "a release does nothing to an unlocked door, and is refused while the power is on" {
  var state = state_after(["RELEASE", "CLOSE", "POWER off", "RELEASE"])
  expect told(state, 0) == ["1 at 0 door closed", "2 at 0 power false"]

  send_all(edit state, ["POWER on", "START ann spin 0"])
  expect_release_refused(edit state)
  send_all(edit state, ["ADVANCE 600"])
  receipt = see_receipt(state, 1)
  expect receipt.state == "finished" and receipt.finish_at == 484
}

test "a release ends the cycle at once, and tells the cut's seconds so far" {
  var state = state_after(["CLOSE", "START ann spin 0", "ADVANCE 200", "POWER off", "ADVANCE 3600"])
  expect send(edit state, "RELEASE") == "OK"
  expect told(state, 9) == [
    "10 at 3800 canceled 1",
    "11 at 3800 delay 1 power_cut 3600 4230",
    "12 at 3800 delay 1 stopped_early -430 3800",
    "13 at 3800 ended 1 canceled",
    "14 at 3800 door closed",
  ]
  expect send(edit state, "RECEIPT 1")
    == `OK {"id":1,"roommate":"ann","program":"spin","state":"canceled","stage":null,"fault":null,`
      + `"started_at":0,"quoted_finish_at":484,"finish_at":3800,"remaining_seconds":0,`
      + `"delays":{"power_cut":3746,"stopped_early":-430},"sensed_load_grams":null,`
      + `"extra_rinses":0,"retumbles":0,"spin_rpm":1400,`
      + `"used":{"water_ml":0,"energy_joules":46460}}`

  expect send(edit state, "RELEASE") == "OK" and told(state, 14) == []
}

test "a cycle that's released as it starts costs nothing, and leaves no detergent" {
  var state = state_after(["CLOSE", "START bo quick 40", "POWER off", "RELEASE"])
  expect told(state, 5) == [
    "6 at 0 canceled 1",
    "7 at 0 delay 1 stopped_early -2300 0",
    "8 at 0 ended 1 canceled",
    "9 at 0 door closed",
  ]
  expect see_receipt(state, 1).used == Usage {}

  send_all(edit state, ["POWER on", "START cy quick 0", "ADVANCE 10"])
  expect see_status(state).suds_ppm == 0
}

test "a release leaves the water in the tub, and the next cycle drains it in its own time" {
  var state = state_after(["CLOSE", "START bo quick 0", "ADVANCE 10", "POWER off", "ADVANCE 60"])
  send_all(edit state, ["RELEASE"])
  first = see_receipt(state, 1)
  expect first.state == "canceled" and first.finish_at == 70
  expect first.used == Usage { water_ml: 2_000, energy_joules: 791 }
  expect see_status(state).level_ml == 2_000

  send_all(edit state, ["POWER on", "START cy spin 0", "ADVANCE 600"])
  second = see_receipt(state, 2)
  expect second.state == "finished" and second.finish_at == 554 and second.delays.is_empty()
  expect second.used == Usage { water_ml: 0, energy_joules: 133_260 }
  expect see_status(state).level_ml == 0
}

test "a released cycle keeps the fault that was already named" {
  var state = loaded_with(1, "duvet 4000 200")
  send_all(edit state, ["START cy spin 0", "ADVANCE 560", "POWER off", "ADVANCE 60", "RELEASE"])
  expect told(state, 28) == [
    "29 at 620 delay 1 power_cut 60 694",
    "30 at 620 delay 1 stopped_early -74 620",
    "31 at 620 ended 1 faulted",
    "32 at 620 door closed",
  ]
  receipt = see_receipt(state, 1)
  expect receipt.state == "faulted" and receipt.fault == "unbalanced"
  expect receipt.delays
    == Map.of_pairs([("retumble", 450), ("power_cut", 60), ("stopped_early", -374)])
}

test "a cycle that was already canceled isn't canceled again by a release" {
  var state = state_after(["CLOSE", "START ann spin 0", "ADVANCE 20", "CANCEL", "ADVANCE 30"])
  send_all(edit state, ["POWER off", "ADVANCE 10", "RELEASE"])
  expect told(state, 8) == [
    "9 at 60 delay 1 power_cut 10 130",
    "10 at 60 delay 1 stopped_early -70 60",
    "11 at 60 ended 1 canceled",
    "12 at 60 door closed",
  ]
  expect see_receipt(state, 1).delays.get("stopped_early") == -434
}

test "a release cancels a cycle even in its last stage" {
  state =
    state_after(["CLOSE", "START ann spin 0", "ADVANCE 480", "POWER off", "ADVANCE 10", "RELEASE"])
  expect told(state, 8) == [
    "9 at 490 canceled 1",
    "10 at 490 delay 1 power_cut 10 494",
    "11 at 490 delay 1 stopped_early -4 490",
    "12 at 490 ended 1 canceled",
    "13 at 490 door closed",
  ]
}

test "a release is refused until the drum has coasted to a stop" {
  var state = state_after(["CLOSE", "START ann spin 0", "ADVANCE 200", "POWER off"])
  expect_release_refused(edit state)
  send_all(edit state, ["ADVANCE 139"])
  expect see_status(state).rpm == 10
  expect_release_refused(edit state)

  send_all(edit state, ["ADVANCE 1"])
  expect send(edit state, "OPEN") == "ERR door_locked"
  send_all(edit state, ["RELEASE", "OPEN"])
}

test "a release works with water at the sill, but above it the cycle waits for the power" {
  var state = state_after(["CLOSE", "START ann quick 0", "ADVANCE 20", "POWER off", "ADVANCE 60"])
  expect see_status(state).level_ml == 4_000
  var released = copy state
  send_all(edit released, ["RELEASE", "OPEN"])

  send_all(edit state, ["POWER on", "ADVANCE 1", "POWER off", "ADVANCE 86400"])
  expect_release_refused(edit state)
  send_all(edit state, ["POWER on", "ADVANCE 3600"])
  expect see_receipt(state, 1).state == "finished"
}

test "a release is refused once a coasting drum has wrung water out to above the sill" {
  var state = loaded_with(40, "towel 200 300")
  send_all(edit state, ["START ann rinse 0", "ADVANCE 620", "POWER off"])
  expect see_status(state).level_ml == 0
  send_all(edit state, ["ADVANCE 600"])
  expect see_status(state).rpm == 0 and see_status(state).level_ml == 4_560
  expect_release_refused(edit state)

  send_all(edit state, ["POWER on", "ADVANCE 9000"])
  receipt = see_receipt(state, 1)
  expect receipt.state == "finished" and receipt.finish_at == 1_650
  expect receipt.delays == Map.of_pairs([("load_size", 67), ("power_cut", 659)])
}

test "a release doesn't let out the water that a dead pump left" {
  var state = state_after(["PART pump dead", "CLOSE", "START ann quick 0", "ADVANCE 86400"])
  send_all(edit state, [each("POWER on", "POWER off")])
  expect_release_refused(edit state)
}
