# Notes

## Open questions
- Should `spin` throw its detergent away if it starts with water standing? The detergent of a cycle
  that pumps out waits for sensing, which `spin` never does. But `spin` doesn't pump out either, so its
  detergent goes in at `START`, whether or not any water is standing.
- Should connections be limited, to keep rule 15 in a crowd? They share the memory that's kept for a
  cycle's end, so hundreds at once on a small, full washer can hold that up until they leave. Ruling that
  out would take far fewer connections or far fewer receipts. README.md has the numbers.

## Rules that must always hold
1. The door is never unlocked while the drum is turning or the water is above the sill, even during
   or after a power cut, and even by `RELEASE`.
2. The drum never spins faster than its measured imbalance allows.
3. Every cycle ends: it finishes, it's canceled or released, or it stops with a named fault. The door
   then unlocks, unless the water couldn't be drained.
4. The finish time never moves without a reason. It's always the time quoted at the start plus the
   delays that are listed, and the cycle ends exactly when the time remaining reaches zero. A delay
   or a fault is only named if its cause really happened.
5. Every milliliter and joule on the meters is charged once, to the roommate whose cycle used it.
6. What the server has confirmed is never lost, even if the server crashes.
7. The sensed load, and whether it's `overloaded`, depend on the laundry in the drum, and not on how
   wet it was at the start.
8. Sound parts are never blamed for a delay or a fault, whatever came before the cycle.
9. Once the laundry is unloaded, no earlier cycle adds to the next one's rinses or water.
10. While the power is on, and once it's over, a cycle's `delay` events add up to its `delays`, reason
    by reason. The finish never moves untold.
11. Every cycle has one `started` event and, once it's over, one `ended` and one receipt. The two
    events' meters differ by just what that receipt charges.
12. No change is saved without its events, and no event is told before it's saved. A crash never
    alters one, or gives its id to another.
13. The history never stops a cycle or refuses a command, and a wait for it holds up no other caller,
    nor the clock, nor a shutdown.
14. No earlier cycle warms a wash.
15. Short memory may refuse a start, but never a cycle's end.
16. No request is held back by a wait.

Rules 10 and 11 count events that have been dropped, and leave out a cycle that was already running
when the washer first got a history. Rules 9 and 14 leave out one that an earlier build started.

## Other rules
- There's no sign-in. Any caller may run a cycle under any roommate's name, or break the machine.
- A roommate's name is never removed, so each counts toward the 1,000 for good.
- A washer has no id, so an app can miss that its data was replaced.
- The simulation stands still while the server is down. A power cut is a command, and simulated
  time goes on through one.
- A cycle waits for power, so only time with power counts toward the rule that every cycle ends.
- Whoever started a cycle pays for what it used, however it ended. The washer reports water and
  energy, and leaves prices to the app.
- Requests have no ids, so a command isn't safe to repeat. README.md says how to find out whether
  one took effect, but that can't cover one that the server hasn't read yet.
- The load shares its water by absorbency. So in `DRUM`, a dry garment that's added to wet ones
  takes its share at once.
- The same commands give the same results on a new data folder at `--speed 0`, down to where each
  garment clings.
- The latch needs power. A locked door stays locked through a power cut even once it's safe, unless
  it's released, and an unlocked one still opens. Queries still answer, since they look at the
  simulation from outside.
- There's no draining by hand. Water over the sill waits for the power, even if a coasting drum wrung
  it out.
- `RELEASE` ends the cycle at once and for good, as `canceled` even in its last stage, unless a fault
  was already named. A refused one isn't remembered, so the door doesn't unlock when the drum stops.
- A released cycle keeps the delays that it had, even for spinning that it never did over. All the
  time that it had left comes off under `stopped_early`.
- During a power cut, the time remaining is what it would be if the power came back now.
- A power cut in the balance or the spin starts that over from a new balance. Any other stage waits.
- A cancel in the last stage is accepted, and changes nothing.
- A fault is named in `STATUS` as soon as it's found, but the cycle is `running` until its last
  stage ends or it's released. If that stage can't drain, `drain_failed` replaces the earlier fault or
  cancel.
- The imbalance can grow as the laundry dries. The spin then slows at once and for good, with no
  extra time and no event, or stops as `unbalanced`.
- `spin_rpm` is the last speed that was chosen, even if the cycle stopped before the drum reached
  it.
- A late job is only given up if its part is dead, or its stage has run for as long as it may.
- Laundry stays in the drum, wet and perhaps soapy, until `UNLOAD` takes it and its water away.
- Detergent that has met no water is thrown away when its cycle ends, however it ends. Detergent
  that's in wet laundry or standing water stays with that water. A cycle's own goes in at `START`,
  even if it's canceled at once, unless it has to pump out first.
- With a sound heater, `heat` lasts as long as it does for the same load on a new washer.
- `load_size` is what it would be without any standing water. With over 30 liters standing, the last
  stage is planned to be long enough to drain that, since a cancel can skip to it.
- A cycle that was running when the server was upgraded keeps the plan that it had, even if that has
  no `pump_out`, and the water and the heat that it had too.
- An empty drum may be run, garments may share a name, and any program takes detergent.
- An idle washer uses nothing, and water doesn't evaporate.
- A `START` only gets `not_saved` for short memory if there's no other reason to refuse it.
- While the disk can't be written, or the server is held up for over a second, the simulated clock
  stands still, and doesn't make that time up.
- The events are the same whether time passes by one `ADVANCE`, by many, or by the running clock.
- When several delays change in one second, each `finish_at` counts only those told so far.
- A stage that starts over, or a fault that's found again, makes no event. Nor does a power cut of no
  seconds make a `delay`, unless there's spinning to do over.
- A washer that was saved before there was a history tells only what happens from then on. If that
  was in a power cut, the cut's `delay` has just the seconds since, but the true `finish_at`.
- A shutdown ends a wait early, with an empty list.
