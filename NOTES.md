# Notes

## Rules that must always hold
1. The door is never unlocked while the drum is turning or the water is above the sill, even during
   or after a power cut, and even by `RELEASE`.
2. The drum never spins faster than its measured imbalance allows.
3. Every cycle ends, given power: it finishes, it's canceled or released, or it stops with a named
   fault. The door then unlocks, unless the water couldn't be drained.
4. The finish time never moves without a reason. It's always the time quoted at the start plus the
   delays that are listed, and the cycle ends exactly when the time remaining reaches zero.
5. A delay or a fault is only named if its cause really happened. So sound parts are never blamed,
   whatever came before the cycle.
6. Every milliliter and joule on the meters is charged once, to the roommate who started the cycle that
   used it, however that ended.
7. The sensed load, and whether it's `overloaded`, depend on the laundry in the drum, and not on how
   wet it was at the start.
8. No earlier cycle warms a wash, or adds to its rinses or water once the laundry has been unloaded.
   This leaves out a cycle that an earlier build started.
9. The history agrees with the receipts. Every cycle has one `started` event and, once it's over, one
   `ended` and one receipt, which charges just what the two events' meters differ by. While the power
   is on, and once it's over, its `delay` events add up to its `delays`, reason by reason, so the finish
   never moves untold. This counts events that have been dropped, and leaves out a cycle that was
   already running when the washer first got a history.
10. What the server has confirmed or told is never lost, even in a crash. No change is saved without its
    events, and no event is told before it's saved. A crash never alters one, or gives its id to another.
11. The history never stops a cycle or refuses a command, and a wait for it holds back nothing: no
    request, whether its own caller's or another's, nor the clock, nor a shutdown.
12. Short memory may refuse a start, but never a cycle's end, within the limits that README.md gives
    under "Memory".

## Other rules
**Time**
- The simulated clock stands still while the server is down, is held up for over a second or can't
  write to its disk, and doesn't make that time up. It goes on through a power cut.
- The same commands give the same results on a new data folder at `--speed 0`, down to where each
  garment clings.
- An idle washer uses nothing, and water doesn't evaporate.

**Laundry and detergent**
- An empty drum may be run, garments may share a name, and any program takes detergent.
- Laundry stays in the drum, wet and perhaps soapy, until `UNLOAD` takes it and its water away.
- The load shares its water by absorbency. So in `DRUM`, a dry garment that's added to wet ones
  takes its share at once.
- A cycle with no `pump_out` takes its detergent at `START`, even if it's canceled at once. So `spin`
  always does, whether or not water is standing.
- Detergent that has met no water is thrown away when its cycle ends, however it ends. Detergent
  that's in wet laundry or standing water stays with that water.

**A cycle**
- A `START` only gets `not_saved` for short memory if there's no other reason to refuse it.
- `load_size` is what it would be without any standing water. With over 30 liters standing, the last
  stage is planned to be long enough to drain that, since a cancel can skip to it.
- The imbalance can grow as the laundry dries. The spin then slows at once and for good, with no
  extra time and no event, or stops as `unbalanced`.
- `spin_rpm` is the last speed that was chosen, even if the cycle stopped before the drum reached it.
- A cancel in the last stage is accepted, and changes nothing.
- A fault is named in `STATUS` as soon as it's found, but the cycle is `running` until its last
  stage ends or it's released. If that stage can't drain, `drain_failed` replaces the earlier fault or
  cancel.

**A power cut**
- The latch needs power. A locked door stays locked through a power cut even once it's safe, unless
  it's released, and an unlocked one still opens. Queries still answer.
- The time remaining is what it would be if the power came back now.

**Events**
- The events are the same whether time passes by one `ADVANCE`, by many, or by the running clock.
- When several delays change in one second, each `finish_at` counts only those told so far.
- A stage that starts over, or a fault that's found again, makes no event. Nor does a power cut of no
  seconds make a `delay`, unless there's spinning to do over.
- A shutdown ends a wait early, with an empty list.

**A washer that an earlier build saved**
- A cycle that was running keeps its plan, its water and its heat, even if that plan has no `pump_out`.
- If it was saved before there was a history, it tells only what happens from then on. If that was in
  a power cut, the cut's `delay` has just the seconds since, but the true `finish_at`.
