// The garments in the drum.
import bytes { Bytes }
import ./name { Name }
import ./refusal { Refusal }

// This is all that fits in the drum.
pub const max_garments = 100
pub const max_load_grams = 12_000

pub type Grams = Int where 1 <= it <= max_load_grams

// The water that a garment can hold, as a percentage of its dry weight.
pub type Absorbency = Int where 0 <= it <= 400

pub data Garment { name: Name, grams: Grams, absorbency: Absorbency }

pub type Laundry { pub readonly garments: List<Garment> = [] } where garments.size <= max_garments

pub Laundry is Bytes

pub fn Laundry.empty() -> Laundry { Laundry {} }

pub fn Laundry.dry_grams(self) -> Int { @garments.sum(garment => garment.grams) }

pub fn Laundry.add(edit self, take garment: Garment) {
  if @garments.size >= max_garments or @dry_grams() + garment.grams > max_load_grams {
    fail Refusal.drum_full
  }

  @garments.push(garment)
}
