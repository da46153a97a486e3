# Notes

## Open questions
SPEC.md is a brief, so these were decided here. Each is the owner's to change.
- **Who may do what?** There's no sign-in, since this is a machine to test against. Any caller may
  run a cycle under any roommate's name, or break the machine.
- **What's a power cut?** A command cuts the simulated power, and simulated time goes on. If the
  server itself dies, the whole simulation stands still until it's started again.
- **Does a cycle have to end while the power is off?** No. It waits, so only time with power counts
  toward the rule that every cycle ends.
- **Who pays for a cycle that faults or is canceled?** Whoever started it, for what it used. The
  washer reports water and energy, and leaves prices to the app.

## Rules that must always hold
1. The door is never unlocked while the drum is turning or the water is above the sill, even during
   or after a power cut.
2. The drum never spins faster than its measured imbalance allows.
3. Every cycle ends: it finishes, it's canceled, or it stops with a named fault.
4. The finish time never moves without a reason. It's always the time quoted at the start plus the
   delays that are listed, and the cycle ends exactly when the time remaining reaches zero.
5. Every milliliter and joule on the meters is charged once, to the roommate whose cycle used it.
6. What the server has confirmed is never lost, even if the server crashes.
