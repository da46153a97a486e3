fn tub_with(level_ml: Amount, soaked_ml: Amount) -> Tub {
  var tub = Tub.empty()
  tub.fill(level_ml + soaked_ml)
  tub.soak(soaked_ml, soaked_ml)
  tub
}

test "laundry soaks up no more than it can hold, and no more than there is" {
  var tub = tub_with(1_000, 0)
  tub.soak(250, 300)
  expect (tub.level_ml, tub.soaked_ml) == (750, 250)
  tub.soak(250, 300)
  expect (tub.level_ml, tub.soaked_ml) == (700, 300)
  tub.soak(5_000, 5_000)
  expect (tub.level_ml, tub.soaked_ml) == (0, 1_000)
}

test "the pump only reaches water that has been wrung out" {
  var tub = tub_with(500, 1_000)
  tub.pump(9_000)
  expect (tub.level_ml, tub.soaked_ml) == (0, 1_000)
  tub.wring(9_000, kept_ml: 400)
  expect (tub.level_ml, tub.soaked_ml) == (600, 400)
}

test "heat warms the water in the laundry too, and cold water cools it" {
  var tub = tub_with(6_000, 4_000)
  tub.heat(10 * 25 * 4_186)
  expect tub.millicelsius() == 40_000
  tub.fill(10_000)
  expect tub.millicelsius() == 27_500
}

test "a rinse thins the soap that stayed in the laundry" {
  var tub = tub_with(7_500, 2_500)
  tub.add_detergent(40)
  expect tub.suds_ppm() == 4_000
  tub.pump(7_500)
  expect tub.suds_ppm() == 4_000
  tub.fill(7_500)
  expect tub.suds_ppm() == 1_000
}

test "only detergent that has met no water is discarded" {
  (level_ml, soaked_ml, microliters) = each((0, 0, 0), (1, 0, 40_000), (0, 1, 40_000))
  var tub = tub_with(level_ml, soaked_ml)
  tub.add_detergent(40)
  tub.discard_dry_detergent()
  expect tub.soap_microliters == microliters
}

test "an emptied tub keeps no heat or soap for the next load" {
  var tub = tub_with(7_001, 2_503)
  tub.add_detergent(41)
  tub.heat(99_999)
  tub.pump(9_000)
  tub.remove_laundry()
  tub.fill(1)
  expect tub.suds_ppm() == 0 and tub.millicelsius() == tap_millicelsius
}
