// The garments in the drum, and where they cling to it.
import bytes { Bytes }
import random
import ./name { Name }
import ./refusal { Refusal }

// This is all that fits in the drum.
pub const max_garments = 100
pub const max_load_grams = 12_000

pub type Grams = Int where 1 <= it <= max_load_grams

// The water that a garment can hold, as a percentage of its dry weight.
pub type Absorbency = Int where 0 <= it <= 400

// No load can hold more water than this.
pub const max_capacity_ml = max_load_grams * 4
const max_wet_grams = max_load_grams + max_capacity_ml

pub data Garment { name: Name, grams: Grams, absorbency: Absorbency }

fn Garment.capacity_ml(self) -> Int { @grams * @absorbency / 100 }

// The drum's wall is divided like a clock's face.
const sector_count = 12
pub const degrees_per_sector = 360 / sector_count
pub type Sector = Int where 0 <= it < sector_count

// Each sector's cosine, in thousandths.
const cosines: [Int; 12] = [1_000, 866, 500, 0, -500, -866, -1_000, -866, -500, 0, 500, 866]

// An item has no sector while it's lying or tumbling loose.
pub data Item { garment: Garment, sector: Sector? = none }

// The sum of weights around the drum, as a vector in milligrams.
type Pull { x: Int = 0, y: Int = 0 }

fn Pull.plus(self, grams: Int, sector: Sector) -> Pull {
  proved require 0 <= grams <= max_wet_grams and @is_within(max_wet_grams)
  claim never panics
  claim (result.x - @x).abs() <= 1_000 * grams and (result.y - @y).abs() <= 1_000 * grams

  quarter_turn_back = (sector + 9) % sector_count
  Pull { x: @x + grams * cosines[sector], y: @y + grams * cosines[quarter_turn_back] }
}

// Whether this much weight could pull so hard.
spec fn Pull.is_within(self, grams: Int) -> Bool {
  -1_000 * grams <= @x <= 1_000 * grams and -1_000 * grams <= @y <= 1_000 * grams
}

fn Pull.grams(self) -> Int {
  proved require @is_within(max_wet_grams)
  claim never panics

  (@x * @x + @y * @y).isqrt().ceil_div(1_000)
}

pub type Laundry { pub readonly items: List<Item> = [] } where items.size <= max_garments
  claim @items.sum(item => item.garment.grams) <= max_load_grams

pub Laundry is Bytes

pub fn Laundry.empty() -> Laundry { Laundry {} }

pub fn Laundry.dry_grams(self) -> Int { @items.sum(item => item.garment.grams) }

pub fn Laundry.capacity_ml(self) -> Int {
  claim 0 <= result <= max_capacity_ml

  proof sum_le(@items, item => item.garment.capacity_ml(), item => 4 * item.garment.grams)
  @items.sum(item => item.garment.capacity_ml())
}

pub spec fn Laundry.garments(self) -> [Garment] { @items.map(item => item.garment) }

pub fn Laundry.is_clinging(self) -> Bool { @items.all(item => item.sector is not none) }

pub fn Laundry.is_loose(self) -> Bool { @items.all(item => item.sector is none) }

pub fn Laundry.add(edit self, take garment: Garment) {
  if @items.size >= max_garments or @dry_grams() + garment.grams > max_load_grams {
    fail Refusal.drum_full
  }

  @items.push(Item { garment })
}

// What each item weighs when the laundry holds this much water, which is shared out by capacity.
pub fn Laundry.wet_grams(self, soaked_ml: Int) -> List<Int> {
  proved require 0 <= soaked_ml <= @capacity_ml()
  claim never panics
  claim result.size == @items.size
  claim result.all(grams => grams > 0) and result.sum() <= max_wet_grams

  capacity_ml = @capacity_ml()
  proof sum_le(
    @items,
    item => item.garment.wet_grams(soaked_ml, capacity_ml),
    item => 5 * item.garment.grams,
  )
  proof sum_scaled(@items, 5, item => item.garment.grams, item => 5 * item.garment.grams)
  @items.map(item => item.garment.wet_grams(soaked_ml, capacity_ml))
}

fn Garment.wet_grams(self, load_soaked_ml: Int, load_capacity_ml: Int) -> Int {
  proved require 0 <= load_soaked_ml <= load_capacity_ml <= max_capacity_ml
  claim never panics
  claim @grams <= result <= @grams + @capacity_ml()

  if load_capacity_ml == 0 { return @grams }
  @grams + load_soaked_ml * @capacity_ml() / load_capacity_ml
}

// How much of the clinging weight isn't offset from the other side, rounded up.
pub fn Laundry.imbalance_grams(self, soaked_ml: Int) -> Int {
  proved require 0 <= soaked_ml <= @capacity_ml()
  claim never panics

  weights = @wet_grams(soaked_ml)
  var pull = Pull {}
  for index, grams in weights {
    invariant pull.is_within(weights[..index].sum())

    if @items[index].sector is some(sector) { pull = pull.plus(grams, sector) }
  }

  pull.grams()
}

// Spreads the items around the wall, in a way that depends only on them and on `seed`. They catch
// in a random order. A swaying drum tends to throw each toward its light side, so each takes the
// best of a few random sectors.
pub fn Laundry.cling(edit self, soaked_ml: Int, seed: Int) {
  proved require 0 <= soaked_ml <= @capacity_ml()
  claim never panics
  claim @is_clinging() and @garments() == (old self).garments()

  weights = @wet_grams(soaked_ml)
  var rng = random.new(seed), order = List.filled_by(@items.size, index => index), pull = Pull {}
  rng.shuffle(edit order)

  // Every item gets a turn, so the pull never passes the whole weight, and can't overflow.
  prove order.sum(i => weights[i]) == weights.sum()
  for done, index in order {
    invariant pull.is_within(order[..done].sum(i => weights[i]))
    invariant every i in 0..done { @items[order[i]].sector is not none }

    prove order[..done + 1].sum(i => weights[i]) <= order.sum(i => weights[i])
    chances = List.filled_by(4, _ => Sector(rng.below(sector_count)))
    sector = chances.min_by(chance => pull.plus(weights[index], chance).grams())
      else panic("the list isn't empty")
    pull = pull.plus(weights[index], sector)
    @items[index].sector = sector
  }
}

pub fn Laundry.fall(edit self) {
  claim @is_loose() and @garments() == (old self).garments()

  for edit item in @items { item.sector = none }
}
