// Some numbers only grow, so the proof that a step never panics has to stop where they'd overflow.
// These limits say where that is. A million cycles, which is all that can be recorded, reach
// neither.

// For the clock, the energy meter, the events' ids and the count of times that laundry has clung,
// which are only added to.
pub const max_count = 1_000_000_000_000_000_000

// For the tub's milliliters, joules and microliters, which are multiplied too.
pub const max_amount = 1_000_000_000_000

pub fn add(a: Int, b: Int) -> Int { a.checked_add(b) else are_full() }

pub fn subtract(a: Int, b: Int) -> Int { a.checked_sub(b) else are_full() }

// This is the only panic that a step of the simulation is allowed.
pub fn are_full() -> never { panic("a number has grown too large to count") }
