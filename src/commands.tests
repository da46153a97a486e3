// What each request does, and how it's refused.
import ./client {
  see_cycle, see_drum, see_receipt, see_status, see_totals, SeenTab, send, send_all, state_after,
}
import ./washer { Usage }

test "a malformed request is refused" {
  var state = State.new()
  expect send(edit state, each("", "HELLO", "load sock 30 100")) == "ERR unknown_command"
  for line in [
    "LOAD sock 30",
    "LOAD Sock 30 100",
    "LOAD sock 0 100",
    "LOAD sock 12001 100",
    "LOAD sock 30 401",
    "LOAD sock 30 -1",
    "LOAD sock 99999999999999999999 1",
    "UNLOAD sock",
    "START ann cotton",
    "START ann wool 0",
    "START ann cotton 501",
    "ADVANCE 86401",
    "ADVANCE -1",
    "RELEASE now",
    "RECEIPT one",
    "POWER half",
    "PART door dead",
    "PART pump gone",
  ] {
    expect send(edit state, line) == "ERR bad_arguments"
  }
}

test "a name is up to 32 letters, digits, hyphens and underscores" {
  longest = "x".repeat(32)
  var state = state_after(["LOAD a_b-9 1 400", "LOAD {longest} 1 0"])
  expect send(edit state, each("LOAD {longest}x 1 0", "LOAD a.b 1 0")) == "ERR bad_arguments"
  send_all(edit state, ["CLOSE"])
  expect send(edit state, "START {longest}x spin 0") == "ERR bad_arguments"
  expect send(edit state, "START {longest} spin 0") == "OK 1"
}

test "the drum holds 12 kg, and 100 garments" {
  var state = state_after(["LOAD rug 11999 0", "LOAD button 1 0"])
  expect send(edit state, "LOAD button 1 0") == "ERR drum_full"

  send_all(edit state, ["UNLOAD"])
  for _ in 0..100 { send_all(edit state, ["LOAD sock 30 100"]) }
  expect send(edit state, "LOAD sock 30 100") == "ERR drum_full"
}

test "laundry only goes through an open door" {
  var state = state_after(["CLOSE"])
  expect send(edit state, each("LOAD sock 30 100", "UNLOAD")) == "ERR door_closed"
  send_all(edit state, ["OPEN", "LOAD sock 30 100", "UNLOAD"])
}

test "a cycle needs a shut door, and then keeps it shut and keeps others waiting" {
  var state = State.new()
  expect send(edit state, "START ann quick 30") == "ERR door_open"
  send_all(edit state, ["CLOSE"])
  expect send(edit state, "START ann quick 30") == "OK 1"
  send_all(edit state, ["CLOSE"])
  expect send(edit state, each("OPEN", "LOAD sock 30 100", "UNLOAD")) == "ERR door_locked"
  expect send(edit state, "START bo quick 30") == "ERR busy"
  expect send(edit state, "RECEIPT 1") == "ERR no_such_receipt"

  expect send(edit state, "ADVANCE 86400") == "OK 86400"
  expect send(edit state, "START bo quick 30") == "OK 2"
}

test "a new machine's status" {
  var state = State.new()
  expect send(edit state, "STATUS")
    == `OK {"now":0,"has_power":true,"door":"open","rpm":0,"imbalance_grams":0,"level_ml":0,`
      + `"celsius":15,"suds_ppm":0,"parts":{"inlet":"ok","pump":"ok","heater":"ok"},`
      + `"meters":{"water_ml":0,"energy_joules":0},"cycle":null,"last_event":0}`
}

test "a cycle is reported as it runs, and then in a receipt" {
  var state = state_after(["LOAD boot 500 0", "CLOSE", "ADVANCE 16", "START ann spin 0"])
  send_all(edit state, ["ADVANCE 200"])
  expect see_status(state).rpm == 1_400 and see_status(state).imbalance_grams == 500
  running = see_cycle(state)
  expect running.state == "running" and running.stage == "spin"
  expect running.remaining_seconds == 284 and running.finish_at == 500
  expect see_drum(state).garments[0].clings_at_degrees is some(degrees) and degrees % 30 == 0

  send_all(edit state, ["ADVANCE 1000"])
  joules = state.washer.meters().energy_joules
  expect send(edit state, "RECEIPT 1")
    == `OK {"id":1,"roommate":"ann","program":"spin","state":"finished","stage":null,"fault":null,`
      + `"started_at":16,"quoted_finish_at":500,"finish_at":500,"remaining_seconds":0,"delays":{},`
      + `"sensed_load_grams":null,"extra_rinses":0,"retumbles":0,"spin_rpm":1400,`
      + `"used":{"water_ml":0,"energy_joules":`
      + "{joules}}}"
}

test "laundry is heavier when it comes out, and a fault is named in the receipt" {
  var state = state_after(["LOAD duvet 9000 400", "CLOSE", "START ann quick 0", "ADVANCE 3600"])
  receipt = see_receipt(state, 1)
  expect receipt.state == "faulted" and receipt.fault == "overloaded"
  expect send(edit state, "DRUM")
    == `OK {"garments":[{"name":"duvet","grams":9000,"absorbency":400,"wet_grams":39200,`
      + `"clings_at_degrees":null}]}`
}

test "a garment that's added to wet ones takes its share of their water" {
  var state = state_after(["LOAD towel 500 200", "CLOSE", "START ann rinse 0", "ADVANCE 200"])
  send_all(edit state, ["CANCEL", "ADVANCE 200"])
  expect see_drum(state).garments[0].wet_grams == 1_500

  send_all(edit state, ["OPEN", "LOAD shirt 1000 300"])
  expect see_drum(state).garments.map(garment => garment.wet_grams) == [750, 1_750]
}

test "a receipt has the speed that was chosen, even if the drum never reached it" {
  var state = state_after(["CLOSE", "START ann spin 0", "ADVANCE 84"])
  expect see_status(state).rpm == 100

  send_all(edit state, ["CANCEL", "ADVANCE 100"])
  receipt = see_receipt(state, 1)
  expect receipt.state == "canceled" and receipt.finish_at == 184 and receipt.spin_rpm == 1_400
  expect receipt.delays == Map.of_pairs([("stopped_early", -300)])
}

test "a blocked pump keeps the door locked, until it's mended and the water is pumped out" {
  var state = state_after(["PART pump dead", "CLOSE", "START ann quick 0", "ADVANCE 86400"])
  expect see_status(state).parts.get("pump") == "dead"
  expect see_receipt(state, 1).fault == "drain_failed"
  expect send(edit state, "OPEN") == "ERR door_locked"
  send_all(edit state, ["PART pump ok", "START bo spin 0", "ADVANCE 600", "OPEN"])
}

test "the buttons do nothing without power, but an unlocked door still opens" {
  var state = state_after(["CLOSE", "POWER off"])
  expect send(edit state, "START ann quick 0") == "ERR no_power"
  send_all(edit state, ["OPEN", "CLOSE", "POWER on"])
  expect send(edit state, "CANCEL") == "ERR not_running"
  send_all(edit state, ["START ann spin 0", "POWER off", "ADVANCE 60"])
  expect send(edit state, "CANCEL") == "ERR no_power"

  send_all(edit state, ["POWER on", "CANCEL", "ADVANCE 100"])
  expect see_receipt(state, 1).state == "canceled"
  delays = see_receipt(state, 1).delays
  expect delays.keys() == ["power_cut", "stopped_early"] and delays.values() == [60, -384]
}

test "each roommate's total is the sum of their receipts, whether or not the cycles finished" {
  var state = state_after(["LOAD shirt 200 150", "CLOSE", "START bo quick 20", "ADVANCE 9000"])
  send_all(edit state, ["START ann hot 20", "ADVANCE 500", "CANCEL", "ADVANCE 9000"])
  send_all(edit state, ["PART heater dead", "START bo quick 20", "ADVANCE 9000"])
  send_all(edit state, ["START cy rinse 0", "ADVANCE 10"])
  expect send(edit state, "START dee rinse 0") == "ERR busy"

  totals = see_totals(state)
  used = [1, 2, 3].map(id => see_receipt(state, id).used)
  expect (used + [totals.running]).all(usage => usage.water_ml > 0 and usage.energy_joules > 0)
  expect totals.roommates == Map.of_pairs([
    ("ann", SeenTab { cycles: 1, used: used[1] }),
    ("bo", SeenTab { cycles: 2, used: used[0].plus(used[2]) }),
    ("cy", SeenTab { cycles: 0, used: Usage {} }),
  ])
  expect totals.meters == used[0].plus(used[1]).plus(used[2]).plus(totals.running)
}

test "a house has room for 1,000 roommates" {
  var state = state_after(["CLOSE"])
  for number in 0..1_000 {
    send_all(edit state, ["START r{number} spin 0", "CANCEL", "ADVANCE 100"])
  }

  expect send(edit state, "START ann spin 0") == "ERR records_full"
  expect send(edit state, "START r7 spin 0") == "OK 1001"
}
