fn locked_with(garments: [(laundry.Grams, laundry.Absorbency)]) -> Hardware {
  var hardware = Hardware.new()
  for (grams, absorbency) in garments {
    hardware.load(Garment { name: "thing", grams, absorbency })
  }

  hardware.close_door()
  hardware.lock_door()
  hardware
}

fn Hardware.run_for(edit self, seconds: Int, outputs: Outputs) {
  for _ in 0..seconds { @run_second(outputs) }
}

fn Hardware.can_unlock(self) -> Bool {
  var trial = copy self
  trial.unlock_door_if_safe()
  trial.door is :closed
}

test "nothing runs while the door is unlocked" {
  var hardware = Hardware.new()
  if each(false, true) { hardware.close_door() }
  before = copy hardware
  hardware.run_for(60, Outputs { rpm: 1_400, inlet: true, heater: true })
  expect hardware == before
}

test "the door unlocks with water at the sill, but not above it" {
  var hardware = locked_with([])
  hardware.run_for(20, Outputs { inlet: true })
  expect hardware.tub.level_ml == 4_000 and hardware.can_unlock()
  hardware.run_for(1, Outputs { inlet: true })
  expect not hardware.can_unlock()
}

test "after a power cut the drum coasts, and the door waits until it has stopped" {
  var hardware = locked_with([])
  hardware.run_for(70, Outputs { rpm: 1_400 })
  joules = hardware.metered_joules
  hardware.set_power(false)
  hardware.run_for(100, Outputs { rpm: 1_400 })
  expect hardware.rpm == 400 and hardware.metered_joules == joules

  hardware.set_power(true)
  hardware.run_for(19, Outputs {})
  expect hardware.rpm == 20 and not hardware.can_unlock()
  hardware.run_for(1, Outputs {})
  expect hardware.can_unlock()
}

test "a controller that asks for full speed only gets what the imbalance allows" {
  (grams, rpm) = each(
    (600, 1_400),
    (601, 1_000),
    (1_200, 1_000),
    (1_201, 800),
    (1_800, 800),
    (1_801, 600),
    (3_000, 600),
    (3_001, 100),
  )
  var hardware = locked_with([(grams, 0)])
  hardware.run_for(100, Outputs { rpm: 1_400 })
  expect hardware.imbalance_grams == grams and hardware.rpm == rpm
}

test "a spin leaves a quarter of the water in the laundry" {
  var hardware = locked_with([(100, 400)])
  hardware.run_for(5, Outputs { rpm: tumbling_rpm, inlet: true })
  expect hardware.tub.soaked_ml == 400
  hardware.run_for(100, Outputs { rpm: 1_400, pump: true })
  expect hardware.tub.soaked_ml == 100 and hardware.tub.level_ml == 0
}

test "each part's energy is metered" {
  var hardware = locked_with([])
  hardware.run_for(10, Outputs { inlet: true })
  hardware.run_for(10, Outputs { heater: true })
  hardware.run_for(10, Outputs { pump: true })
  expect hardware.metered_joules == 80 + 20_000 + 400
  hardware.run_for(2, Outputs { rpm: 40 })
  expect hardware.metered_joules == 20_480 + 65 + 70
}
