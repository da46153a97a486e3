fn placed(grams: Grams, absorbency: Absorbency, sector: Sector) -> Item {
  Item { garment: Garment { name: "thing", grams, absorbency }, sector }
}

fn imbalance_of(items: List<Item>, soaked_ml: Int = 0) -> Int {
  Laundry { items }.imbalance_grams(soaked_ml)
}

test "weights offset each other across the drum, and add up on one side" {
  expect imbalance_of([]) == 0
  expect imbalance_of([placed(900, 0, each(0..12))]) == 900
  expect imbalance_of([placed(900, 0, 1), placed(900, 0, 7)]) == 0
  expect imbalance_of([placed(900, 0, 0), placed(900, 0, 4), placed(900, 0, 8)]) == 0
  expect imbalance_of([placed(900, 0, 3), placed(200, 0, 3)]) == 1_100
  expect imbalance_of([placed(300, 0, 0), placed(400, 0, 3)]) == 500
}

test "a wet towel offsets a pair of boots, until it's wrung out" {
  items: List<Item> = [placed(500, 300, 0), placed(2_000, 0, 6)]
  expect imbalance_of(items, soaked_ml: 1_500) == 0
  expect imbalance_of(items, soaked_ml: 500) == 1_000
}

test "the imbalance is what trigonometry gives" (things: List<(Grams, Sector)>) {
  few = things.first_items(max_garments)
  var x = 0.0, y = 0.0
  for (grams, sector) in few {
    angle = F64(sector * 30).to_radians()
    x += F64(grams) * angle.cos()
    y += F64(grams) * angle.sin()
  }

  // The cosines have three digits, and the answer is rounded up to a gram.
  rounding = 1.001 + F64(few.sum(thing => thing.0)) * 0.000_026
  measured = imbalance_of(few.map(((grams, sector)) => placed(grams, 0, sector)))
  expect (F64(measured) - (x * x + y * y).sqrt()).abs() <= rounding
}

test "every item clings somewhere, the same way for the same seed, until it falls" {
  var laundry = Laundry.empty()
  for _ in 0..20 {
    laundry.add(Garment { name: "shirt", grams: 200, absorbency: 150 })
  }

  var twin = copy laundry, other = copy laundry
  laundry.cling(0, seed: 1)
  twin.cling(0, seed: 1)
  other.cling(0, seed: 2)
  expect laundry.items.all(item => item.sector is not none)
  expect laundry == twin and laundry != other

  laundry.fall()
  expect laundry.items.all(item => item.sector is none) and laundry.imbalance_grams(0) == 0
}
