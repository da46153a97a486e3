// The drum's speeds, and how far an uneven load limits them.

pub const max_rpm = 1_400
pub type Rpm = Int where 0 <= it <= max_rpm

pub const tumbling_rpm = 50

// From this speed up, the laundry clings to the drum's wall, and its imbalance can be measured.
pub const clinging_rpm = 100

// The fastest that the drum may turn with this much weight off center.
pub table allowed_rpm(imbalance_grams: Int) -> Rpm {
  0..=600       => 1_400
  601..=1_200   => 1_000
  1_201..=1_800 => 800
  1_801..=3_000 => 600
  else          => clinging_rpm
}

// The shaking grows with the square of the speed. No spin that's allowed shakes the machine more
// than 1.2 kg does at 1,000 rpm, and a worse load is never allowed a faster one.
pub proof fn no_spin_shakes_too_hard(grams: Int, more_grams: Int) {
  require 0 <= grams <= more_grams

  spec rpm = allowed_rpm(grams)

  claim rpm == clinging_rpm or grams * rpm * rpm <= 1_200 * 1_000 * 1_000
  claim allowed_rpm(more_grams) <= rpm
}
