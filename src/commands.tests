// These tests speak the protocol to a State, with no network or disk.
import ./client {
  add_laundry, loaded_with, run_cycle, see_cycle, see_drum, see_page, see_receipt, see_status,
  see_totals, SeenCycle, SeenEvent, SeenTab, send, send_all, state_after, told,
}
import ./hardware { Condition, Part }
import ./laundry { Absorbency }
import ./program { Program }
import ./schedule { Reason }
import ./washer { DetergentMl, Usage }

test "a malformed request is refused" {
  var state = State.new()
  expect send(edit state, each("", "HELLO", "load sock 30 100")) == "ERR unknown_command"
  for line in [
    "LOAD sock 30",
    "LOAD Sock 30 100",
    "LOAD sock 0 100",
    "LOAD sock 12001 100",
    "LOAD sock 30 401",
    "LOAD sock 30 -1",
    "LOAD sock 99999999999999999999 1",
    "UNLOAD sock",
    "START ann cotton",
    "START ann wool 0",
    "START ann cotton 501",
    "ADVANCE 86401",
    "ADVANCE -1",
    "RELEASE now",
    "RECEIPT one",
    "POWER half",
    "PART door dead",
    "PART pump gone",
  ] {
    expect send(edit state, line) == "ERR bad_arguments"
  }
}

test "a name is up to 32 letters, digits, hyphens and underscores" {
  longest = "x".repeat(32)
  var state = state_after(["LOAD a_b-9 1 400", "LOAD {longest} 1 0"])
  expect send(edit state, each("LOAD {longest}x 1 0", "LOAD a.b 1 0")) == "ERR bad_arguments"
  send_all(edit state, ["CLOSE"])
  expect send(edit state, "START {longest}x spin 0") == "ERR bad_arguments"
  expect send(edit state, "START {longest} spin 0") == "OK 1"
}

test "the drum holds 12 kg, and 100 garments" {
  var state = state_after(["LOAD rug 11999 0", "LOAD button 1 0"])
  expect send(edit state, "LOAD button 1 0") == "ERR drum_full"

  send_all(edit state, ["UNLOAD"])
  for _ in 0..100 { send_all(edit state, ["LOAD sock 30 100"]) }
  expect send(edit state, "LOAD sock 30 100") == "ERR drum_full"
}

test "laundry only goes through an open door" {
  var state = state_after(["CLOSE"])
  expect send(edit state, each("LOAD sock 30 100", "UNLOAD")) == "ERR door_closed"
  send_all(edit state, ["OPEN", "LOAD sock 30 100", "UNLOAD"])
}

test "a cycle needs a shut door, and then keeps it shut and keeps others waiting" {
  var state = State.new()
  expect send(edit state, "START ann quick 30") == "ERR door_open"
  send_all(edit state, ["CLOSE"])
  expect send(edit state, "START ann quick 30") == "OK 1"
  send_all(edit state, ["CLOSE"])
  expect send(edit state, each("OPEN", "LOAD sock 30 100", "UNLOAD")) == "ERR door_locked"
  expect send(edit state, "START bo quick 30") == "ERR busy"
  expect send(edit state, "RECEIPT 1") == "ERR no_such_receipt"

  expect send(edit state, "ADVANCE 86400") == "OK 86400"
  expect send(edit state, "START bo quick 30") == "OK 2"
}

test "a new machine's status" {
  var state = State.new()
  expect send(edit state, "STATUS")
    == `OK {"now":0,"has_power":true,"door":"open","rpm":0,"imbalance_grams":0,"level_ml":0,`
      + `"celsius":15,"suds_ppm":0,"parts":{"inlet":"ok","pump":"ok","heater":"ok"},`
      + `"meters":{"water_ml":0,"energy_joules":0},"cycle":null,"last_event":0}`
}

test "a cycle is reported as it runs, and then in a receipt" {
  var state = state_after(["LOAD boot 500 0", "CLOSE", "ADVANCE 16", "START ann spin 0"])
  send_all(edit state, ["ADVANCE 200"])
  expect see_status(state).rpm == 1_400 and see_status(state).imbalance_grams == 500
  running = see_cycle(state)
  expect running.state == "running" and running.stage == "spin"
  expect running.remaining_seconds == 284 and running.finish_at == 500
  expect see_drum(state).garments[0].clings_at_degrees is some(degrees) and degrees % 30 == 0

  send_all(edit state, ["ADVANCE 1000"])
  joules = state.washer.meters().energy_joules
  expect send(edit state, "RECEIPT 1")
    == `OK {"id":1,"roommate":"ann","program":"spin","state":"finished","stage":null,"fault":null,`
      + `"started_at":16,"quoted_finish_at":500,"finish_at":500,"remaining_seconds":0,"delays":{},`
      + `"sensed_load_grams":null,"extra_rinses":0,"retumbles":0,"spin_rpm":1400,`
      + `"used":{"water_ml":0,"energy_joules":`
      + "{joules}}}"
}

test "laundry is heavier when it comes out, and a fault is named in the receipt" {
  var state = state_after(["LOAD duvet 9000 400", "CLOSE", "START ann quick 0", "ADVANCE 3600"])
  receipt = see_receipt(state, 1)
  expect receipt.state == "faulted" and receipt.fault == "overloaded"
  expect send(edit state, "DRUM")
    == `OK {"garments":[{"name":"duvet","grams":9000,"absorbency":400,"wet_grams":39200,`
      + `"clings_at_degrees":null}]}`
}

test "a garment that's added to wet ones takes its share of their water" {
  var state = state_after(["LOAD towel 500 200", "CLOSE", "START ann rinse 0", "ADVANCE 200"])
  send_all(edit state, ["CANCEL", "ADVANCE 200"])
  expect see_drum(state).garments[0].wet_grams == 1_500

  send_all(edit state, ["OPEN", "LOAD shirt 1000 300"])
  expect see_drum(state).garments.map(garment => garment.wet_grams) == [750, 1_750]
}

test "a receipt has the speed that was chosen, even if the drum never reached it" {
  var state = state_after(["CLOSE", "START ann spin 0", "ADVANCE 84"])
  expect see_status(state).rpm == 100

  send_all(edit state, ["CANCEL", "ADVANCE 100"])
  receipt = see_receipt(state, 1)
  expect receipt.state == "canceled" and receipt.finish_at == 184 and receipt.spin_rpm == 1_400
  expect receipt.delays == Map.of_pairs([("stopped_early", -300)])
}

test "a blocked pump keeps the door locked, until it's mended and the water is pumped out" {
  var state = state_after(["PART pump dead", "CLOSE", "START ann quick 0", "ADVANCE 86400"])
  expect see_status(state).parts.get("pump") == "dead"
  expect see_receipt(state, 1).fault == "drain_failed"
  expect send(edit state, "OPEN") == "ERR door_locked"
  send_all(edit state, ["PART pump ok", "START bo spin 0", "ADVANCE 600", "OPEN"])
}

test "the buttons do nothing without power, but an unlocked door still opens" {
  var state = state_after(["CLOSE", "POWER off"])
  expect send(edit state, "START ann quick 0") == "ERR no_power"
  send_all(edit state, ["OPEN", "CLOSE", "POWER on"])
  expect send(edit state, "CANCEL") == "ERR not_running"
  send_all(edit state, ["START ann spin 0", "POWER off", "ADVANCE 60"])
  expect send(edit state, "CANCEL") == "ERR no_power"

  send_all(edit state, ["POWER on", "CANCEL", "ADVANCE 100"])
  expect see_receipt(state, 1).state == "canceled"
  delays = see_receipt(state, 1).delays
  expect delays.keys() == ["power_cut", "stopped_early"] and delays.values() == [60, -384]
}

test "each roommate's total is the sum of their receipts, whether or not the cycles finished" {
  var state = state_after(["LOAD shirt 200 150", "CLOSE", "START bo quick 20", "ADVANCE 9000"])
  send_all(edit state, ["START ann hot 20", "ADVANCE 500", "CANCEL", "ADVANCE 9000"])
  send_all(edit state, ["PART heater dead", "START bo quick 20", "ADVANCE 9000"])
  send_all(edit state, ["START cy rinse 0", "ADVANCE 10"])
  expect send(edit state, "START dee rinse 0") == "ERR busy"

  totals = see_totals(state)
  used = [1, 2, 3].map(id => see_receipt(state, id).used)
  expect (used + [totals.running]).all(usage => usage.water_ml > 0 and usage.energy_joules > 0)
  expect totals.roommates == Map.of_pairs([
    ("ann", SeenTab { cycles: 1, used: used[1] }),
    ("bo", SeenTab { cycles: 2, used: used[0].plus(used[2]) }),
    ("cy", SeenTab { cycles: 0, used: Usage {} }),
  ])
  expect totals.meters == used[0].plus(used[1]).plus(used[2]).plus(totals.running)
}

test "a house has room for 1,000 roommates" {
  var state = state_after(["CLOSE"])
  for number in 0..1_000 {
    send_all(edit state, ["START r{number} spin 0", "CANCEL", "ADVANCE 100"])
  }

  expect send(edit state, "START ann spin 0") == "ERR records_full"
  expect send(edit state, "START r7 spin 0") == "OK 1001"
}

// ## What one cycle leaves for the next

test "an overloaded load is still overloaded when it's wet, though it can be spun" {
  var state = loaded_with(100, "t 120 400")
  expect run_cycle(edit state, "ann cotton 0").fault == "overloaded"
  expect run_cycle(edit state, "ann cotton 0").fault == "overloaded"
  expect run_cycle(edit state, "ann spin 0").state == "finished"
  expect run_cycle(edit state, "ann cotton 0").fault == "overloaded"
}

test "a load that's canceled and started again is sensed in full" {
  var state = loaded_with(30, "t 200 250")
  send_all(edit state, ["START ann cotton 60", "ADVANCE {each(200, 40)}", "CANCEL", "ADVANCE 200"])
  heater = each("ok", "weak")
  send_all(edit state, ["PART heater {heater}"])
  receipt = run_cycle(edit state, "ann cotton 0")
  expect receipt.sensed_load_grams == 7_500 and receipt.delays.get("load_size") == 749
  expect receipt.delays.has("slow_heat") == (heater == "weak")
}

test "garments that are added to wet ones are sensed with them, until they're unloaded" {
  var state = loaded_with(20, "t 200 200")
  expect run_cycle(edit state, "ann cotton 0").sensed_load_grams == 4_000
  add_laundry(edit state, 10, "t 200 200")
  expect run_cycle(edit state, "ann cotton 0").sensed_load_grams == 6_000
  send_all(edit state, ["OPEN", "UNLOAD"])
  add_laundry(edit state, 5, "t 200 200")
  expect run_cycle(edit state, "ann cotton 0").sensed_load_grams == 1_000
}

test "a load that holds exactly 30 liters can be washed twice" {
  var state = loaded_with(100, "t 75 400")
  for _ in 0..2 {
    receipt = run_cycle(edit state, "ann cotton 0")
    expect receipt.state == "finished" and not receipt.delays.has("slow_heat")
    expect receipt.sensed_load_grams == 15_000 and receipt.delays.get("load_size") == 2_348
  }
}

test "a mended pump and a sound heater aren't blamed for the water that was left standing" {
  var state = loaded_with(100, "t 75 400")
  send_all(edit state, ["PART pump dead"])
  expect run_cycle(edit state, "ann rinse 0").fault == "drain_failed"
  expect see_status(state).level_ml == 27_000

  send_all(edit state, ["PART pump ok"])
  chosen = each("spin", "hot")
  receipt = run_cycle(edit state, "ann {chosen} 0")
  expect receipt.state == "finished"
  expect not receipt.delays.has("slow_drain") and not receipt.delays.has("slow_heat")
  if chosen == "hot" { expect receipt.sensed_load_grams == 15_000 }
  if chosen == "spin" {
    expect receipt.started_at == 25_200 and receipt.quoted_finish_at == 25_720
  }

  send_all(edit state, ["OPEN"])
}

test "nobody pays to rinse out detergent that another roommate never used" {
  var state = loaded_with(20, "t 200 200")
  match each("canceled", "spun", "never filled") {
    "canceled" => send_all(edit state, ["START ann cotton 500", "CANCEL", "ADVANCE 200"])
    "spun" => _ = run_cycle(edit state, "ann spin 500")
    else => {
      send_all(edit state, ["PART inlet dead"])
      expect run_cycle(edit state, "ann cotton 200").fault == "fill_failed"
      send_all(edit state, ["PART inlet ok"])
    }
  }

  send_all(edit state, ["OPEN", "UNLOAD"])
  add_laundry(edit state, 20, "t 200 200")
  receipt = run_cycle(edit state, "bo quick 0")
  expect receipt.extra_rinses == 0 and receipt.used.water_ml == 48_000
}

test "detergent stays in wet laundry, and is still there for the next cycle" {
  var state = loaded_with(20, "t 200 200")
  send_all(edit state, ["START ann cotton 500", "ADVANCE 200", "CANCEL", "ADVANCE 200"])
  expect see_status(state).suds_ppm == 31_250
  send_all(edit state, ["START ann rinse 0"])
  expect see_status(state).suds_ppm == 31_250
}

// The water's level in milliliters, its degrees and its suds.
fn see_water(state: State) -> (Int, Int, Int) {
  status = see_status(state)
  (status.level_ml, status.celsius, status.suds_ppm)
}

// Bo has left 2 liters of suds, and there are dry towels in the drum.
fn after_bo() -> State {
  var state = state_after(["CLOSE", "START bo quick 500", "ADVANCE 10", "POWER off", "ADVANCE 60"])
  send_all(edit state, ["RELEASE", "POWER on"])
  add_laundry(edit state, 20, "towel 200 300")
  expect see_water(state) == (2_000, 15, 250_000)
  expect state.washer.now == 70 and state.history.last_id == 33
  state
}

test "nobody pays to rinse out suds that another roommate left standing" {
  var state = after_bo()
  receipt = run_cycle(edit state, "cy quick 0")
  expect receipt.used == Usage { water_ml: 57_000, energy_joules: 1_558_107 }
  expect receipt.state == "finished" and receipt.finish_at == 2_612
  expect receipt.delays == Map.of_pairs([("load_size", 235)])
}

test "standing water is pumped out with the drum still, and then sensing begins" {
  var state = after_bo()
  send_all(edit state, ["START cy quick 0", "ADVANCE 6"])
  status = see_status(state)
  expect status.rpm == 0 and status.imbalance_grams == 0 and status.level_ml == 200
  expect see_cycle(state).quoted_finish_at == 2_377

  send_all(edit state, ["ADVANCE 1"])
  expect see_water(state) == (0, 15, 0)
  expect see_cycle(state).used == Usage { water_ml: 0, energy_joules: 7 * 40 }
  expect told(state, 33) == [
    "34 at 70 started 2 cy quick 2377",
    "35 at 70 stage 2 pump_out",
    "36 at 70 door locked",
    "37 at 77 stage 2 sense",
  ]
}

test "a cycle's own detergent isn't pumped out with the standing water" {
  var state = each(after_bo(), loaded_with(20, "towel 200 300"))
  receipt = run_cycle(edit state, "cy quick 100")
  expect receipt.state == "finished" and receipt.extra_rinses == 1
  expect receipt.used.water_ml == 75_000
}

test "a dead pump stops a cycle before it adds anything to the standing water" {
  var state = after_bo()
  send_all(edit state, ["PART pump dead"])
  receipt = run_cycle(edit state, "cy quick {each(0, 500)}")
  expect receipt.fault == "drain_failed" and receipt.used.water_ml == 0
  expect receipt.sensed_load_grams is none
  expect see_water(state) == (2_000, 15, 250_000)
  expect see_status(state).door == "closed"
}

test "a weak pump gets more time for the standing water" {
  var state = after_bo()
  send_all(edit state, ["PART pump weak"])
  receipt = run_cycle(edit state, "cy quick 0")
  expect receipt.state == "finished" and receipt.used.water_ml == 57_000
  expect told(state, 37)[..2] == ["38 at 77 delay 2 slow_drain 7 2384", "39 at 84 stage 2 sense"]
}

test "a weak pump that's mended gives back the time that it didn't need" {
  var state = after_bo()
  send_all(edit state, ["PART pump weak", "START cy quick 0", "ADVANCE 8"])
  send_all(edit state, ["PART pump ok", "ADVANCE 9000"])
  expect told(state, 37)[..4] == [
    "38 at 77 delay 2 slow_drain 7 2384",
    "39 at 78 part pump ok",
    "40 at 81 delay 2 slow_drain -3 2381",
    "41 at 81 stage 2 sense",
  ]

  receipt = see_receipt(state, 2)
  expect receipt.state == "finished" and receipt.finish_at == 2_616
  expect receipt.delays == Map.of_pairs([("slow_drain", 4), ("load_size", 235)])
  expect receipt.used == Usage { water_ml: 57_000, energy_joules: 1_558_267 }
}

test "the detergent of a cycle that never got to sensing is thrown away" {
  var state = after_bo()
  send_all(edit state, ["START cy quick 500", "POWER off", "RELEASE"])
  expect see_status(state).suds_ppm == 250_000

  send_all(edit state, ["POWER on"])
  receipt = run_cycle(edit state, "di quick 0")
  expect receipt.state == "finished" and receipt.extra_rinses == 0
  expect receipt.used.water_ml == 57_000
}

test "pumping out waits through a power cut, and a cancel skips to the last stage" {
  var state = after_bo()
  send_all(edit state, ["START cy quick 100", "ADVANCE 3", "POWER off", "ADVANCE 60", "POWER on"])
  expect see_cycle(state).stage == "pump_out" and see_status(state).level_ml == 1_100

  var canceled = copy state
  send_all(edit canceled, ["CANCEL", "ADVANCE 100"])
  expect see_receipt(canceled, 2).used == Usage { water_ml: 0, energy_joules: 103 * 40 }

  send_all(edit state, ["ADVANCE 9000"])
  expect see_receipt(state, 2).used.water_ml == 75_000
}

test "detergent meets wet laundry as sensing begins, and in a spin at the start" {
  var state = loaded_with(1, "towel 500 200")
  send_all(edit state, ["START bo quick 0", "ADVANCE 10", "POWER off", "ADVANCE 60", "RELEASE"])
  send_all(edit state, ["POWER on"])
  var spun = copy state
  send_all(edit spun, ["START cy spin 100"])
  expect see_cycle(spun).stage == "drain" and see_status(spun).suds_ppm == 50_000

  send_all(edit state, ["START cy quick 100", "ADVANCE 3"])
  expect see_status(state).suds_ppm == 0
  send_all(edit state, ["ADVANCE 1"])
  expect see_cycle(state).stage == "sense" and see_status(state).suds_ppm == 100_000
}

// A dead pump has left 19,920 ml standing, and has been mended.
fn after_failed_drain() -> State {
  var state = loaded_with(40, "towel 250 300")
  send_all(edit state, ["START ann rinse 0", "ADVANCE 620", "PART pump dead", "ADVANCE 9000"])
  send_all(edit state, ["PART pump ok"])
  expect see_status(state).level_ml == 19_920
  state
}

// Lets the running cycle go on until it has left this stage, and returns the seconds spent there.
fn time_stage(edit state: State, stage: Str) -> Int {
  var seconds = 0
  loop {
    if state.washer.run?.cycle.schedule.stage.name == stage {
      seconds += 1
    } else if seconds > 0 {
      return seconds
    }

    state.advance(1)
  }
}

test "water that was left standing adds no time to the heating" {
  var state = after_failed_drain()
  send_all(edit state, ["START bo hot 0"])
  expect (time_stage(edit state, "pump_out"), time_stage(edit state, "heat")) == (67, 4_116)

  send_all(edit state, ["ADVANCE 9000"])
  receipt = see_receipt(state, 2)
  expect receipt.quoted_finish_at == 15_420 and receipt.delays.get("load_size") == 3_719
  expect receipt.sensed_load_grams == 15_000
  expect not receipt.delays.has("slow_heat") and not receipt.delays.has("slow_drain")
}

test "a spin drains the standing water in its own first stage" {
  var state = after_failed_drain()
  send_all(edit state, ["START bo spin 0"])
  expect see_cycle(state).stage == "drain"
  send_all(edit state, ["ADVANCE 9000"])
  expect see_receipt(state, 2).finish_at == 10_117
}

test "a delicate wash isn't warmed by a hot one that was canceled" {
  var state = loaded_with(40, "towel 200 300")
  send_all(edit state, ["START ann hot 0", "ADVANCE 4000", "CANCEL", "ADVANCE 99"])
  expect see_cycle(state).stage == "stop" and see_status(state).celsius == 60
  send_all(edit state, ["ADVANCE 101"])
  between = see_status(state).celsius

  add_laundry(edit state, 1, "silk 100 100")
  send_all(edit state, ["START bo delicate 0", "ADVANCE 2000"])
  expect see_cycle(state).stage == "wash" and see_status(state).celsius == 30
  expect between == 15

  send_all(edit state, ["ADVANCE 9000"])
  expect see_receipt(state, 2).used.energy_joules / 10_000 == 258
}

test "water stays hot through a long power cut, and is cold once its cycle is released" {
  var state = loaded_with(5, "towel 200 300")
  send_all(edit state, ["START ann hot 0", "ADVANCE 3662", "POWER off", "ADVANCE 86400"])
  expect see_status(state).celsius == 60 and see_status(state).level_ml == 2_300
  expect send(edit state, "RELEASE") == "OK"
  expect see_status(state).celsius == 15 and see_status(state).level_ml == 2_300
}

// ## The history

test "a new washer has no events, and a request that's refused or changes nothing makes none" {
  var state = State.new()
  expect send(edit state, "EVENTS 0") == `OK {"events":[],"last_event":0}`
  expect send(edit state, "EVENTS 1") == "ERR no_such_event"
  for line in ["EVENTS", "EVENTS x", "EVENTS -1", "EVENTS 0 61", "EVENTS 0 1 1"] {
    expect send(edit state, line) == "ERR bad_arguments"
  }

  send_all(edit state, ["OPEN", "UNLOAD", "POWER on", "PART pump ok"])
  expect send(edit state, "CANCEL") == "ERR not_running"
  send_all(edit state, ["ADVANCE 100"])
  expect see_status(state).last_event == 0

  send_all(edit state, ["LOAD sock 40 200"])
  expect send(edit state, "EVENTS 0")
    == `OK {"events":[{"id":1,"at":100,"kind":"loaded","meters":{"water_ml":0,"energy_joules":0},`
      + `"name":"sock","grams":40,"absorbency":200}],"last_event":1}`
}

test "what's done to an idle washer is told" {
  state = state_after([
    "LOAD sock 40 200",
    "LOAD rug 900 0",
    "ADVANCE 5",
    "POWER off",
    "UNLOAD",
    "CLOSE",
    "ADVANCE 5",
    "PART heater weak",
    "POWER on",
    "OPEN",
  ])
  expect told(state, 1) == [
    "2 at 0 loaded rug 900 0",
    "3 at 5 power false",
    "4 at 5 unloaded 2",
    "5 at 5 door closed",
    "6 at 10 part heater weak",
    "7 at 10 power true",
    "8 at 10 door open",
  ]
  expect see_status(state).last_event == 8
}

test "a reply has the next 100 events at most" {
  state = loaded_with(100, "sock 30 100")
  first = told(state, 0)
  expect first.size == 100 and first[99] == "100 at 0 loaded sock 30 100"
  expect see_page(state, 0).last_event == 101
  expect told(state, 100) == ["101 at 0 door closed"] and told(state, 101) == []
}

fn meters_at(state: State, id: Int) -> (Int, Int) {
  meters = see_page(state, id - 1).events[0].meters
  (meters.water_ml, meters.energy_joules)
}

test "a cycle is told from its start to its end, however the time is divided" {
  var state = state_after(["CLOSE", "START ann spin 0"])
  seconds = each(600, 1)
  for _ in 0..600 / seconds { send_all(edit state, ["ADVANCE {seconds}"]) }
  expect told(state, 0) == [
    "1 at 0 door closed",
    "2 at 0 started 1 ann spin 484",
    "3 at 0 stage 1 drain",
    "4 at 0 door locked",
    "5 at 54 stage 1 balance",
    "6 at 84 stage 1 spin",
    "7 at 384 stage 1 stop",
    "8 at 484 ended 1 finished",
    "9 at 484 door closed",
  ]
  expect [5, 6, 7, 8].map(id => meters_at(state, id))
    == [(0, 2_160), (0, 4_660), (0, 129_260), (0, 133_260)]
}

test "a fault is told when it's named or replaced, but not when it's found again" {
  (heater, faults) = each(("ok", "drain_failed"), ("dead", "heat_failed drain_failed"))
  state = state_after([
    "PART pump dead",
    "PART heater {heater}",
    "CLOSE",
    "START ann quick 0",
    "ADVANCE 86400",
  ])
  named = told(state, 0).filter_map(line => line.cut_text(" fault 1 ").1.map(name => copy name))
  expect named.join(" ") == faults
}

test "a cancel is only told if it takes effect" {
  (seconds, count) = each((383, 1), (384, 0))
  state = state_after(["CLOSE", "START ann spin 0", "ADVANCE {seconds}", "CANCEL", "CANCEL"])
  expect told(state, 0).count(line => line.ends_with("canceled 1")) == count
}

test "a spin that slows as the load dries makes no event and no delay" {
  var state = state_after(["LOAD towel 500 400", "LOAD boots 2500 0", "CLOSE"])
  send_all(edit state, ["START ann cotton 0", "ADVANCE 9000"])
  receipt = see_receipt(state, 1)
  expect receipt.state == "finished" and receipt.finish_at == 3_811 and receipt.spin_rpm == 800
  expect receipt.delays == Map.of_pairs([("load_size", -639), ("retumble", 75)])
  expect told(state, 21)[..2] == ["22 at 3231 stage 1 spin", "23 at 3711 stage 1 stop"]
}

test "README.md's example is told in 32 events" {
  var state = state_after(["LOAD jeans 700 150", "LOAD towel 600 300", "LOAD shirt 200 150"])
  send_all(edit state, ["CLOSE", "START ann cotton 250"])
  expect send(edit state, "OPEN") == "ERR door_locked"
  send_all(edit state, ["ADVANCE 7200", "RECEIPT 1", "OPEN", "UNLOAD"])
  expect told(state, 0).filter(line => line.contains("delay")) == [
    "8 at 180 delay 1 load_size -517 3858",
    "18 at 3202 delay 1 extra_rinse 294 4152",
    "24 at 3572 delay 1 retumble 75 4227",
  ]
  expect told(state, 28) == [
    "29 at 4227 ended 1 finished",
    "30 at 4227 door closed",
    "31 at 7200 door open",
    "32 at 7200 unloaded 3",
  ]
  expect meters_at(state, 8) == (8_200, 13_279) and meters_at(state, 29) == (50_800, 1_517_022)
}

test "spinning that's lost is told at a power cut, and the wait when the power is back" {
  var state =
    state_after(["CLOSE", "START ann spin 0", "ADVANCE 200", "POWER off", "ADVANCE 86400"])
  expect told(state, 6)
    == ["7 at 200 power false", "8 at 200 delay 1 power_cut 146 630", "9 at 200 stage 1 balance"]

  send_all(edit state, ["POWER off", "POWER on", "ADVANCE 600"])
  expect told(state, 9) == [
    "10 at 86600 power true",
    "11 at 86600 delay 1 power_cut 86400 87030",
    "12 at 86630 stage 1 spin",
    "13 at 86930 stage 1 stop",
    "14 at 87030 ended 1 finished",
    "15 at 87030 door closed",
  ]
  expect see_receipt(state, 1).delays.get("power_cut") == 86_546
}

test "a cut in the balance is no new stage, and the fourth is told as a fault" {
  var state = state_after(["CLOSE", "START ann spin 0", "ADVANCE 64"])
  for _ in 0..4 { send_all(edit state, ["POWER off", "POWER on"]) }
  expect told(state, 5) == [
    "6 at 64 power false",
    "7 at 64 delay 1 power_cut 10 494",
    "8 at 64 power true",
    "9 at 64 power false",
    "10 at 64 power true",
    "11 at 64 power false",
    "12 at 64 power true",
    "13 at 64 power false",
    "14 at 64 fault 1 power_unsteady",
    "15 at 64 delay 1 stopped_early -330 164",
    "16 at 64 stage 1 stop",
    "17 at 64 power true",
  ]
}

test "a door that stays locked after a cycle has no event, then or at the next start" {
  var state = state_after(["CLOSE", "START bo quick 0", "ADVANCE 100", "PART pump dead"])
  send_all(edit state, ["CANCEL", "CANCEL", "ADVANCE 600"])
  expect send(edit state, "OPEN") == "ERR door_locked"
  expect told(state, 4) == [
    "5 at 100 part pump dead",
    "6 at 100 canceled 1",
    "7 at 100 delay 1 stopped_early -2100 200",
    "8 at 100 stage 1 stop",
    "9 at 200 fault 1 drain_failed",
    "10 at 200 ended 1 faulted",
  ]
  expect meters_at(state, 10) == (5_000, 11_391)

  send_all(edit state, ["PART pump ok", "START ann spin 0"])
  expect told(state, 10)
    == ["11 at 700 part pump ok", "12 at 700 started 2 ann spin 1184", "13 at 700 stage 2 drain"]
}

test "delays that change in one second are told alphabetically, each moving the finish" {
  var state = loaded_with(30, "t 200 400")
  send_all(edit state, ["PART inlet weak", "START bo rinse 0", "ADVANCE 300"])
  expect told(state, 35) == [
    "36 at 180 delay 1 slow_fill 170 1094",
    "37 at 290 delay 1 load_size 67 1161",
    "38 at 290 delay 1 slow_fill -60 1101",
    "39 at 290 stage 1 refill",
  ]
}

test "only the newest 10,000 events are kept, and a cycle still runs" {
  var state = State.new()
  for _ in 0..5_000 { send_all(edit state, ["CLOSE", "OPEN"]) }
  expect told(state, 0)[0] == "1 at 0 door closed"

  send_all(edit state, ["CLOSE", "OPEN"])
  for after in [0, 1] {
    expect send(edit state, "EVENTS {after}") == "ERR events_gone"
  }

  oldest = told(state, 2)
  expect oldest.size == 100
  expect oldest[0] == "3 at 0 door closed" and oldest[99] == "102 at 0 door open"
  expect see_page(state, 2).last_event == 10_002
  expect told(state, 10_000) == ["10001 at 0 door closed", "10002 at 0 door open"]

  send_all(edit state, ["CLOSE"])
  expect run_cycle(edit state, "ann spin 0").state == "finished"
  expect state.history.events.size() == 10_000
}

// ## Releasing the door in a power cut

fn expect_release_refused(edit state: State) {
  before = [send(edit state, "STATUS"), send(edit state, "TOTALS")]
  expect send(edit state, "RELEASE") == "ERR door_locked"
  expect [send(edit state, "STATUS"), send(edit state, "TOTALS")] == before
}

test "a release does nothing to an unlocked door, and is refused while the power is on" {
  var state = state_after(["RELEASE", "CLOSE", "POWER off", "RELEASE"])
  expect told(state, 0) == ["1 at 0 door closed", "2 at 0 power false"]

  send_all(edit state, ["POWER on", "START ann spin 0"])
  expect_release_refused(edit state)
  send_all(edit state, ["ADVANCE 600"])
  receipt = see_receipt(state, 1)
  expect receipt.state == "finished" and receipt.finish_at == 484
}

test "a release ends the cycle at once, and tells the cut's seconds so far" {
  var state = state_after(["CLOSE", "START ann spin 0", "ADVANCE 200", "POWER off", "ADVANCE 3600"])
  expect send(edit state, "RELEASE") == "OK"
  expect told(state, 9) == [
    "10 at 3800 canceled 1",
    "11 at 3800 delay 1 power_cut 3600 4230",
    "12 at 3800 delay 1 stopped_early -430 3800",
    "13 at 3800 ended 1 canceled",
    "14 at 3800 door closed",
  ]
  expect send(edit state, "RECEIPT 1")
    == `OK {"id":1,"roommate":"ann","program":"spin","state":"canceled","stage":null,"fault":null,`
      + `"started_at":0,"quoted_finish_at":484,"finish_at":3800,"remaining_seconds":0,`
      + `"delays":{"power_cut":3746,"stopped_early":-430},"sensed_load_grams":null,`
      + `"extra_rinses":0,"retumbles":0,"spin_rpm":1400,`
      + `"used":{"water_ml":0,"energy_joules":46460}}`

  expect send(edit state, "RELEASE") == "OK" and told(state, 14) == []
}

test "a cycle that's released as it starts costs nothing, and leaves no detergent" {
  var state = state_after(["CLOSE", "START bo quick 40", "POWER off", "RELEASE"])
  expect told(state, 5) == [
    "6 at 0 canceled 1",
    "7 at 0 delay 1 stopped_early -2300 0",
    "8 at 0 ended 1 canceled",
    "9 at 0 door closed",
  ]
  expect see_receipt(state, 1).used == Usage {}

  send_all(edit state, ["POWER on", "START cy quick 0", "ADVANCE 10"])
  expect see_status(state).suds_ppm == 0
}

test "a release leaves the water in the tub, and the next cycle drains it in its own time" {
  var state = state_after(["CLOSE", "START bo quick 0", "ADVANCE 10", "POWER off", "ADVANCE 60"])
  send_all(edit state, ["RELEASE"])
  first = see_receipt(state, 1)
  expect first.state == "canceled" and first.finish_at == 70
  expect first.used == Usage { water_ml: 2_000, energy_joules: 791 }
  expect see_status(state).level_ml == 2_000

  send_all(edit state, ["POWER on", "START cy spin 0", "ADVANCE 600"])
  second = see_receipt(state, 2)
  expect second.state == "finished" and second.finish_at == 554 and second.delays.is_empty()
  expect second.used == Usage { water_ml: 0, energy_joules: 133_260 }
  expect see_status(state).level_ml == 0
}

test "a released cycle keeps the fault that was already named" {
  var state = loaded_with(1, "duvet 4000 200")
  send_all(edit state, ["START cy spin 0", "ADVANCE 560", "POWER off", "ADVANCE 60", "RELEASE"])
  expect told(state, 28) == [
    "29 at 620 delay 1 power_cut 60 694",
    "30 at 620 delay 1 stopped_early -74 620",
    "31 at 620 ended 1 faulted",
    "32 at 620 door closed",
  ]
  receipt = see_receipt(state, 1)
  expect receipt.state == "faulted" and receipt.fault == "unbalanced"
  expect receipt.delays
    == Map.of_pairs([("retumble", 450), ("power_cut", 60), ("stopped_early", -374)])
}

test "a cycle that was already canceled isn't canceled again by a release" {
  var state = state_after(["CLOSE", "START ann spin 0", "ADVANCE 20", "CANCEL", "ADVANCE 30"])
  send_all(edit state, ["POWER off", "ADVANCE 10", "RELEASE"])
  expect told(state, 8) == [
    "9 at 60 delay 1 power_cut 10 130",
    "10 at 60 delay 1 stopped_early -70 60",
    "11 at 60 ended 1 canceled",
    "12 at 60 door closed",
  ]
  expect see_receipt(state, 1).delays.get("stopped_early") == -434
}

test "a release cancels a cycle even in its last stage" {
  state =
    state_after(["CLOSE", "START ann spin 0", "ADVANCE 480", "POWER off", "ADVANCE 10", "RELEASE"])
  expect told(state, 8) == [
    "9 at 490 canceled 1",
    "10 at 490 delay 1 power_cut 10 494",
    "11 at 490 delay 1 stopped_early -4 490",
    "12 at 490 ended 1 canceled",
    "13 at 490 door closed",
  ]
}

test "a release is refused until the drum has coasted to a stop" {
  var state = state_after(["CLOSE", "START ann spin 0", "ADVANCE 200", "POWER off"])
  expect_release_refused(edit state)
  send_all(edit state, ["ADVANCE 139"])
  expect see_status(state).rpm == 10
  expect_release_refused(edit state)

  send_all(edit state, ["ADVANCE 1"])
  expect send(edit state, "OPEN") == "ERR door_locked"
  send_all(edit state, ["RELEASE", "OPEN"])
}

test "a release works with water at the sill, but above it the cycle waits for the power" {
  var state = state_after(["CLOSE", "START ann quick 0", "ADVANCE 20", "POWER off", "ADVANCE 60"])
  expect see_status(state).level_ml == 4_000
  var released = copy state
  send_all(edit released, ["RELEASE", "OPEN"])

  send_all(edit state, ["POWER on", "ADVANCE 1", "POWER off", "ADVANCE 86400"])
  expect_release_refused(edit state)
  send_all(edit state, ["POWER on", "ADVANCE 3600"])
  expect see_receipt(state, 1).state == "finished"
}

test "a release is refused once a coasting drum has wrung water out to above the sill" {
  var state = loaded_with(40, "towel 200 300")
  send_all(edit state, ["START ann rinse 0", "ADVANCE 620", "POWER off"])
  expect see_status(state).level_ml == 0
  send_all(edit state, ["ADVANCE 600"])
  expect see_status(state).rpm == 0 and see_status(state).level_ml == 4_560
  expect_release_refused(edit state)

  send_all(edit state, ["POWER on", "ADVANCE 9000"])
  receipt = see_receipt(state, 1)
  expect receipt.state == "finished" and receipt.finish_at == 1_650
  expect receipt.delays == Map.of_pairs([("load_size", 67), ("power_cut", 659)])
}

test "a release doesn't let out the water that a dead pump left" {
  var state = state_after(["PART pump dead", "CLOSE", "START ann quick 0", "ADVANCE 86400"])
  send_all(edit state, [each("POWER on", "POWER off")])
  expect_release_refused(edit state)
}

// ## A slow model of the history

// It works out the events from what an app would see if it asked for STATUS after every command and
// every second.
type Poller {
  state: State = State.new(),
  lines: List<Text> = [],  // As `told` gives them.
  meters: List<Usage> = [],
  garments: Int = 0,
  dark_seconds: Int = 0,
  is_canceled: Bool = false,  // STATUS doesn't show this until the cycle is over.
}

// The line is a command, or ADVANCE 1.
fn Poller.step(edit self, line: Str) {
  before = see_status(@state)
  if send(edit @state, line).starts_with("ERR") { return }
  after = see_status(@state)
  var news = List<Text>()
  if after.has_power != before.has_power { news.push("power {after.has_power}") }
  for part, condition in after.parts {
    if before.parts.get(part) != condition { news.push("part {part} {condition}") }
  }

  if line.strip_prefix("LOAD ") is some(garment) {
    news.push("loaded {garment}")
    @garments += 1
  }

  if line == "UNLOAD" and @garments > 0 { news.push("unloaded {replace(edit @garments, 0)}") }
  if before.cycle is some(earlier) {
    later = after.cycle else see_receipt(@state, earlier.id)
    is_canceling = line == "CANCEL" and earlier.stage != "stop"
      or line == "RELEASE" and not @is_canceled and earlier.fault is none
    if is_canceling {
      news.push("canceled {later.id}")
      @is_canceled = true
    }

    if later.fault != earlier.fault { news.push("fault {later.id} {later.fault else "none"}") }
    if before.has_power {
      news.append(delay_lines(earlier, later))
    } else if not after.has_power and line != "RELEASE" {
      @dark_seconds += after.now - before.now
    } else if @dark_seconds > 0 {
      news.push("delay {later.id} power_cut {replace(edit @dark_seconds, 0)} {earlier.finish_at}")
    }

    if line == "RELEASE" {
      news.push("delay {later.id} stopped_early {before.now - earlier.finish_at} {before.now}")
    }

    if later.stage is some(stage) and later.stage != earlier.stage {
      news.push("stage {later.id} {stage}")
    }

    if later.state != "running" { news.push("ended {later.id} {later.state}") }
  } else if after.cycle is some(first) {
    news.push("started {first.id} {first.roommate} {first.program} {first.finish_at}")
    news.push("stage {first.id} {first.stage else "none"}")
    @is_canceled = false
  }

  if after.door != before.door { news.push("door {after.door}") }
  for text in news {
    @lines.push("{@lines.size + 1} at {after.now} {text}")
    @meters.push(after.meters)
  }
}

fn delay_lines(earlier: SeenCycle, later: SeenCycle) -> List<Text> {
  var lines = List<Text>(), finish_at = earlier.finish_at
  for reason in Set.of(earlier.delays.keys() + later.delays.keys()).keys().sorted() {
    seconds = (later.delays.get(reason) else 0) - (earlier.delays.get(reason) else 0)
    finish_at += seconds
    if seconds != 0 {
      lines.push("delay {later.id} {reason} {seconds} {finish_at}")
    }
  }

  expect finish_at == later.finish_at
  lines
}

type Pause = Int where 0 <= it <= 400
type GarmentGrams = Int where 1 <= it <= 4_000

type Step =
  | load(GarmentGrams, Absorbency)
  | unload
  | start(Program, DetergentMl)
  | cancel
  | advance(Pause)
  | power(Bool)
  | cut_power(Pause)
  | release
  | release_after_cut(Pause)
  | part(Part, Condition)

type Steps = List<Step> where it.size <= 16

fn Step.lines(self) -> List<Text> {
  match self {
    :load(grams, absorbency) => ["OPEN", "LOAD thing {grams} {absorbency}"]
    :unload => ["OPEN", "UNLOAD"]
    :start(program, ml) => ["CLOSE", "START ann {program.name} {ml}"]
    :cancel => ["CANCEL"]
    :advance(seconds) => ["ADVANCE {seconds}"]
    :power(is_on) => [if is_on { "POWER on" } else { "POWER off" }]
    :cut_power(seconds) => ["POWER off", "ADVANCE {seconds}", "POWER on"]
    :release => ["RELEASE"]
    :release_after_cut(seconds) => ["POWER off", "ADVANCE {seconds}", "RELEASE", "POWER on"]
    :part(part, condition) => ["PART {part.name} {condition.name}"]
  }
}

// Sends the lines to a new washer, with each ADVANCE whole, and checks all that it tells.
fn check_history(lines: [Text]) {
  var state = State.new(), poller = Poller {}
  for line in lines {
    _ = send(edit state, line)
    match line.strip_prefix("ADVANCE ")?.to_int() {
      some(seconds) => for _ in 0..seconds { poller.step("ADVANCE 1") }
      none => poller.step(line)
    }
  }

  var all_lines = List<Text>(), events = List<SeenEvent>()
  while events.size < state.history.last_id {
    all_lines.append(told(state, events.size))
    events.append(see_page(state, events.size).events)
  }

  expect all_lines == poller.lines and events.map(event => event.meters) == poller.meters
  for id in 1..=state.receipts.size() {
    receipt = see_receipt(state, id)
    own = events.filter(event => event.cycle == id)
    [started] = own.filter(event => event.kind == "started")[..] else panic("it starts once")
    [ended] = own.filter(event => event.kind == "ended")[..] else panic("it ends once")
    expect started.meters.plus(receipt.used) == ended.meters
    expect own.filter_map(event => event.finish_at).last() == receipt.finish_at
    for reason in Reason.all {
      expect own.filter(event => event.reason == reason.name).sum(event => event.seconds)
        == (receipt.delays.get(reason.name) else 0)
    }
  }
}

test "whatever the roommates do, the history has just what polling every second would show" (
  first_program: Program,
  steps: Steps,
) {
  set_time_limit(120s)
  opening: List<Step> = [:load(700, 150), :start(first_program, 100)]
  closing: List<Step> = [:power(true), :advance(400), :cancel, :advance(150)]
  check_history((opening + steps + closing).flat_map(step => step.lines()))
}

// Drawn steps seldom get to the end of a long cycle.
test "a cycle that's delayed for every reason is told as polling would show it" {
  lines: List<Text> = [
    "LOAD towel 500 400",
    "PART inlet weak",
    "PART heater weak",
    "PART pump weak",
    "CLOSE",
    "START ann quick 500",
    "ADVANCE 2800",
    "POWER off",
    "ADVANCE 20",
    "POWER on",
    "ADVANCE 50",
    "CANCEL",
    "ADVANCE 100",
  ]
  check_history(lines)
  state = state_after(lines.map(line => line[..]))
  expect see_receipt(state, 1).delays.size == Reason.all.size
}
