// What to do once the imbalance has been measured: spin, retumble or give up.
import ./speed { allowed_rpm, clinging_rpm, Rpm }

// After this many retumbles, any spin that's safe will do.
const retumbles_before_settling = 3
pub const max_retumbles = 6

pub type Decision = spin(Rpm) | retumble | give_up

pub fn decide(imbalance_grams: Int, wanted: Rpm, retumbles: Int) -> Decision {
  // It never spins faster than the program or the imbalance allows, nor slower than it has to.
  claim if result is :spin(rpm) { rpm == min(wanted, allowed_rpm(imbalance_grams)) }

  // It doesn't retumble an even load, or any load forever.
  claim if wanted <= allowed_rpm(imbalance_grams) { result is :spin(_) }
  claim if result is :retumble { retumbles < max_retumbles }

  // It only gives up when it's out of tries and no spin is safe.
  claim if result is :give_up {
    retumbles >= max_retumbles and allowed_rpm(imbalance_grams) == clinging_rpm
  }

  allowed = allowed_rpm(imbalance_grams)
  if allowed >= wanted { return :spin(wanted) }
  if allowed > clinging_rpm and retumbles >= retumbles_before_settling { return :spin(allowed) }
  if retumbles < max_retumbles { :retumble } else { :give_up }
}

expect decide(900, wanted: 1_000, retumbles: 0) == :spin(1_000)
expect decide(900, wanted: 1_400, retumbles: 2) == :retumble
expect decide(900, wanted: 1_400, retumbles: 3) == :spin(1_000)
expect decide(3_001, wanted: 1_400, retumbles: 5) == :retumble
expect decide(3_000, wanted: 1_400, retumbles: 6) == :spin(600)
expect decide(3_001, wanted: 1_400, retumbles: 6) == :give_up
