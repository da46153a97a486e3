// What one cycle leaves for the next, as a caller sees it. washer.tests draws earlier cycles at
// random.
import ./client {
  add_laundry, loaded_with, run_cycle, see_cycle, see_receipt, see_status, send, send_all,
  state_after, told,
}
import ./state { State }
import ./washer { Usage }

test "an overloaded load is still overloaded when it's wet, though it can be spun" {
  var state = loaded_with(100, "t 120 400")
  expect run_cycle(edit state, "ann cotton 0").fault == "overloaded"
  expect run_cycle(edit state, "ann cotton 0").fault == "overloaded"
  expect run_cycle(edit state, "ann spin 0").state == "finished"
  expect run_cycle(edit state, "ann cotton 0").fault == "overloaded"
}

test "a load that's canceled and started again is sensed in full" {
  var state = loaded_with(30, "t 200 250")
  send_all(edit state, ["START ann cotton 60", "ADVANCE {each(200, 40)}", "CANCEL", "ADVANCE 200"])
  heater = each("ok", "weak")
  send_all(edit state, ["PART heater {heater}"])
  receipt = run_cycle(edit state, "ann cotton 0")
  expect receipt.sensed_load_grams == 7_500 and receipt.delays.get("load_size") == 749
  expect receipt.delays.has("slow_heat") == (heater == "weak")
}

test "garments that are added to wet ones are sensed with them, until they're unloaded" {
  var state = loaded_with(20, "t 200 200")
  expect run_cycle(edit state, "ann cotton 0").sensed_load_grams == 4_000
  add_laundry(edit state, 10, "t 200 200")
  expect run_cycle(edit state, "ann cotton 0").sensed_load_grams == 6_000
  send_all(edit state, ["OPEN", "UNLOAD"])
  add_laundry(edit state, 5, "t 200 200")
  expect run_cycle(edit state, "ann cotton 0").sensed_load_grams == 1_000
}

test "a load that holds exactly 30 liters can be washed twice" {
  var state = loaded_with(100, "t 75 400")
  for _ in 0..2 {
    receipt = run_cycle(edit state, "ann cotton 0")
    expect receipt.state == "finished" and not receipt.delays.has("slow_heat")
    expect receipt.sensed_load_grams == 15_000 and receipt.delays.get("load_size") == 2_348
  }
}

test "sound parts aren't blamed in a cycle that starts with 27 liters standing" {
  var state = loaded_with(100, "t 75 400")
  send_all(edit state, ["PART pump dead"])
  expect run_cycle(edit state, "ann rinse 0").fault == "drain_failed"
  expect see_status(state).level_ml == 27_000

  send_all(edit state, ["PART pump ok"])
  chosen = each("spin", "hot")
  receipt = run_cycle(edit state, "ann {chosen} 0")
  expect receipt.state == "finished"
  expect not receipt.delays.has("slow_drain") and not receipt.delays.has("slow_heat")
  if chosen == "hot" { expect receipt.sensed_load_grams == 15_000 }
  if chosen == "spin" {
    expect receipt.started_at == 25_200 and receipt.quoted_finish_at == 25_720
  }

  send_all(edit state, ["OPEN"])
}

test "nobody pays to rinse out detergent that another roommate never used" {
  var state = loaded_with(20, "t 200 200")
  match each("canceled", "spun", "never filled") {
    "canceled" => send_all(edit state, ["START ann cotton 500", "CANCEL", "ADVANCE 200"])
    "spun" => _ = run_cycle(edit state, "ann spin 500")
    else => {
      send_all(edit state, ["PART inlet dead"])
      expect run_cycle(edit state, "ann cotton 200").fault == "fill_failed"
      send_all(edit state, ["PART inlet ok"])
    }
  }

  send_all(edit state, ["OPEN", "UNLOAD"])
  add_laundry(edit state, 20, "t 200 200")
  receipt = run_cycle(edit state, "bo quick 0")
  expect receipt.extra_rinses == 0 and receipt.used.water_ml == 48_000
}

test "detergent stays in wet laundry, and is still there for the next cycle" {
  var state = loaded_with(20, "t 200 200")
  send_all(edit state, ["START ann cotton 500", "ADVANCE 200", "CANCEL", "ADVANCE 200"])
  expect see_status(state).suds_ppm == 31_250
  send_all(edit state, ["START ann rinse 0"])
  expect see_status(state).suds_ppm == 31_250
}

// The water's level in milliliters, its degrees and its suds.
fn see_water(state: State) -> (Int, Int, Int) {
  status = see_status(state)
  (status.level_ml, status.celsius, status.suds_ppm)
}

// Bo has left 2 liters of suds, and there are dry towels in the drum.
fn after_bo() -> State {
  var state = state_after(["CLOSE", "START bo quick 500", "ADVANCE 10", "POWER off", "ADVANCE 60"])
  send_all(edit state, ["RELEASE", "POWER on"])
  add_laundry(edit state, 20, "towel 200 300")
  expect see_water(state) == (2_000, 15, 250_000)
  expect state.washer.now == 70 and state.history.last_id == 33
  state
}

test "nobody pays to rinse out suds that another roommate left standing" {
  var state = after_bo()
  receipt = run_cycle(edit state, "cy quick 0")
  expect receipt.used == Usage { water_ml: 57_000, energy_joules: 1_558_107 }
  expect receipt.state == "finished" and receipt.finish_at == 2_612
  expect receipt.delays == Map.of_pairs([("load_size", 235)])
}

test "standing water is pumped out with the drum still, and then sensing begins" {
  var state = after_bo()
  send_all(edit state, ["START cy quick 0", "ADVANCE 6"])
  status = see_status(state)
  expect status.rpm == 0 and status.imbalance_grams == 0 and status.level_ml == 200
  expect see_cycle(state).quoted_finish_at == 2_377

  send_all(edit state, ["ADVANCE 1"])
  expect see_water(state) == (0, 15, 0)
  expect see_cycle(state).used == Usage { water_ml: 0, energy_joules: 7 * 40 }
  expect told(state, 33) == [
    "34 at 70 started 2 cy quick 2377",
    "35 at 70 stage 2 pump_out",
    "36 at 70 door locked",
    "37 at 77 stage 2 sense",
  ]
}

test "a cycle's own detergent isn't pumped out with the standing water" {
  var state = each(after_bo(), loaded_with(20, "towel 200 300"))
  receipt = run_cycle(edit state, "cy quick 100")
  expect receipt.state == "finished" and receipt.extra_rinses == 1
  expect receipt.used.water_ml == 75_000
}

test "a dead pump stops a cycle before it adds anything to the standing water" {
  var state = after_bo()
  send_all(edit state, ["PART pump dead"])
  receipt = run_cycle(edit state, "cy quick {each(0, 500)}")
  expect receipt.fault == "drain_failed" and receipt.used.water_ml == 0
  expect receipt.sensed_load_grams is none
  expect see_water(state) == (2_000, 15, 250_000)
  expect see_status(state).door == "closed"
}

test "a weak pump gets more time for the standing water" {
  var state = after_bo()
  send_all(edit state, ["PART pump weak"])
  receipt = run_cycle(edit state, "cy quick 0")
  expect receipt.state == "finished" and receipt.used.water_ml == 57_000
  expect told(state, 37)[..2] == ["38 at 77 delay 2 slow_drain 7 2384", "39 at 84 stage 2 sense"]
}

test "a weak pump that's mended gives back the time that it didn't need" {
  var state = after_bo()
  send_all(edit state, ["PART pump weak", "START cy quick 0", "ADVANCE 8"])
  send_all(edit state, ["PART pump ok", "ADVANCE 9000"])
  expect told(state, 37)[..4] == [
    "38 at 77 delay 2 slow_drain 7 2384",
    "39 at 78 part pump ok",
    "40 at 81 delay 2 slow_drain -3 2381",
    "41 at 81 stage 2 sense",
  ]

  receipt = see_receipt(state, 2)
  expect receipt.state == "finished" and receipt.finish_at == 2_616
  expect receipt.delays == Map.of_pairs([("slow_drain", 4), ("load_size", 235)])
  expect receipt.used == Usage { water_ml: 57_000, energy_joules: 1_558_267 }
}

test "the detergent of a cycle that never got to sensing is thrown away" {
  var state = after_bo()
  send_all(edit state, ["START cy quick 500", "POWER off", "RELEASE"])
  expect see_status(state).suds_ppm == 250_000

  send_all(edit state, ["POWER on"])
  receipt = run_cycle(edit state, "di quick 0")
  expect receipt.state == "finished" and receipt.extra_rinses == 0
  expect receipt.used.water_ml == 57_000
}

test "pumping out waits through a power cut, and a cancel skips to the last stage" {
  var state = after_bo()
  send_all(edit state, ["START cy quick 100", "ADVANCE 3", "POWER off", "ADVANCE 60", "POWER on"])
  expect see_cycle(state).stage == "pump_out" and see_status(state).level_ml == 1_100

  var canceled = copy state
  send_all(edit canceled, ["CANCEL", "ADVANCE 100"])
  expect see_receipt(canceled, 2).used == Usage { water_ml: 0, energy_joules: 103 * 40 }

  send_all(edit state, ["ADVANCE 9000"])
  expect see_receipt(state, 2).used.water_ml == 75_000
}

test "detergent meets wet laundry as sensing begins, and in a spin at the start" {
  var state = loaded_with(1, "towel 500 200")
  send_all(edit state, ["START bo quick 0", "ADVANCE 10", "POWER off", "ADVANCE 60", "RELEASE"])
  send_all(edit state, ["POWER on"])
  var spun = copy state
  send_all(edit spun, ["START cy spin 100"])
  expect see_cycle(spun).stage == "drain" and see_status(spun).suds_ppm == 50_000

  send_all(edit state, ["START cy quick 100", "ADVANCE 3"])
  expect see_status(state).suds_ppm == 0
  send_all(edit state, ["ADVANCE 1"])
  expect see_cycle(state).stage == "sense" and see_status(state).suds_ppm == 100_000
}

// A dead pump has left 19,920 ml standing, and has been mended.
fn after_failed_drain() -> State {
  var state = loaded_with(40, "towel 250 300")
  send_all(edit state, ["START ann rinse 0", "ADVANCE 620", "PART pump dead", "ADVANCE 9000"])
  send_all(edit state, ["PART pump ok"])
  expect see_status(state).level_ml == 19_920
  state
}

// Lets the running cycle go on until it has left this stage, and returns the seconds spent there.
fn time_stage(edit state: State, stage: Str) -> Int {
  var seconds = 0
  loop {
    if state.washer.run?.cycle.schedule.stage.name == stage {
      seconds += 1
    } else if seconds > 0 {
      return seconds
    }

    state.advance(1)
  }
}

test "water that was left standing adds no time to the heating" {
  var state = after_failed_drain()
  send_all(edit state, ["START bo hot 0"])
  expect (time_stage(edit state, "pump_out"), time_stage(edit state, "heat")) == (67, 4_116)

  send_all(edit state, ["ADVANCE 9000"])
  receipt = see_receipt(state, 2)
  expect receipt.quoted_finish_at == 15_420 and receipt.delays.get("load_size") == 3_719
  expect receipt.sensed_load_grams == 15_000
  expect not receipt.delays.has("slow_heat") and not receipt.delays.has("slow_drain")
}

test "a spin drains the standing water in its own first stage" {
  var state = after_failed_drain()
  send_all(edit state, ["START bo spin 0"])
  expect see_cycle(state).stage == "drain"
  send_all(edit state, ["ADVANCE 9000"])
  expect see_receipt(state, 2).finish_at == 10_117
}

test "a delicate wash isn't warmed by a hot one that was canceled" {
  var state = loaded_with(40, "towel 200 300")
  send_all(edit state, ["START ann hot 0", "ADVANCE 4000", "CANCEL", "ADVANCE 99"])
  expect see_cycle(state).stage == "stop" and see_status(state).celsius == 60
  send_all(edit state, ["ADVANCE 101"])
  between = see_status(state).celsius

  add_laundry(edit state, 1, "silk 100 100")
  send_all(edit state, ["START bo delicate 0", "ADVANCE 2000"])
  expect see_cycle(state).stage == "wash" and see_status(state).celsius == 30
  expect between == 15

  send_all(edit state, ["ADVANCE 9000"])
  expect see_receipt(state, 2).used.energy_joules / 10_000 == 258
}

test "water stays hot through a long power cut, and is cold once its cycle is released" {
  var state = loaded_with(5, "towel 200 300")
  send_all(edit state, ["START ann hot 0", "ADVANCE 3662", "POWER off", "ADVANCE 86400"])
  expect see_status(state).celsius == 60 and see_status(state).level_ml == 2_300
  expect send(edit state, "RELEASE") == "OK"
  expect see_status(state).celsius == 15 and see_status(state).level_ml == 2_300
}
