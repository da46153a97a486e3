# Shared house washing machine

This is a simulated washing machine that you talk to over TCP. It's for roommates who are building an
app to share a washer and split its costs, and who need a machine to test that app against.

You load made-up garments and choose a program. The washer infers its load from the water that the
laundry soaks up, retumbles lopsided loads, and adds rinses for suds. It reports when it will finish
and why that moved, and the water and energy that each roommate used. It leaves prices to the app. It
also keeps a history, which an app can catch up on and wait for.

## Your first wash
Build the server and start it, from the top of this project:

    stet build
    tmp/main --listen 127.0.0.1:7411 --speed 0

In another bash shell, wash a lopsided load with too much soap:

    exec 3<> /dev/tcp/127.0.0.1/7411
    printf '%s\n' 'LOAD jeans 700 150' 'LOAD towel 600 300' 'LOAD shirt 200 150' CLOSE \
      'START ann cotton 250' OPEN 'ADVANCE 7200' 'RECEIPT 1' >&3
    head -n 8 <&3

That loads three garments, shuts the door, and starts a cotton wash for Ann with 250 ml of detergent.
It then tries the door, lets two hours pass, and asks for the receipt. A new washer gives these replies,
though the last is all on one line:

    OK
    OK
    OK
    OK
    OK 1
    ERR door_locked
    OK 7200
    OK {"id":1,"roommate":"ann","program":"cotton","state":"finished","stage":null,"fault":null,
    "started_at":0,"quoted_finish_at":4375,"finish_at":4227,"remaining_seconds":0,
    "delays":{"load_size":-517,"extra_rinse":294,"retumble":75},"sensed_load_grams":1575,
    "extra_rinses":1,"retumbles":1,"spin_rpm":1400,"used":{"water_ml":50800,"energy_joules":1517022}}

The wash was quoted 4,375 seconds and took 4,227. The light load saved 517, the suds cost an extra
rinse, and the lopsided laundry was retumbled once. Ann used 50.8 liters and about 1.5 megajoules.

Press Ctrl-C to stop the server. It saves the washer in the folder `data`, or the one that `--data`
names, so remove that folder to begin again with a new washer.

`--speed` is the number of simulated seconds in a real one, from 0 to 3600. It's 1 by default, and at
0 only `ADVANCE` moves the clock.

There's no sign-in, so any caller can run a cycle under any roommate's name, or break the machine. Only
listen where you trust every caller.

## The protocol
A request is one line of words, of up to 256 bytes. Its reply is one line: `OK`, perhaps with a number
or JSON, or `ERR word`. Times are simulated seconds since the washer was new.

| Request | What it does |
|-|-|
| `OPEN`, `CLOSE` | Moves the door. A new washer's is open. |
| `LOAD name grams absorbency` | Adds a garment that holds `absorbency` percent (0 to 400) of its weight in water. The drum takes 100 garments and 12,000 g. |
| `UNLOAD` | Takes out all the laundry. |
| `START roommate program detergent_ml` | Locks the door and starts a cycle, with 0 to 500 ml of detergent. Replies with its id, which counts from 1. |
| `CANCEL` | Skips to the last stage, which brakes, drains and unlocks. |
| `RELEASE` | In a power cut, unlocks the door by hand and ends the cycle at once. See below. |
| `STATUS` | The time, power, door, sensors, parts, meters and `last_event`. Its `cycle` is null, or has a receipt's fields. |
| `DRUM` | Each garment, with its wet weight and the angle that it clings at, or null if it's loose. |
| `RECEIPT id` | A cycle that has ended. Its `state` is `finished`, `canceled` or `faulted`. |
| `TOTALS` | The `meters`, which equal what the `running` cycle has used plus the totals of the `roommates`. |
| `EVENTS after`, `EVENTS after wait` | The next `events` after that id, oldest first and 100 at most, and `last_event`. If there are none yet, it waits for one, for up to `wait` real seconds (0 to 60), or until you send anything more. |
| `ADVANCE seconds` | Lets up to 86,400 seconds pass at once. Replies with the new time. |
| `POWER on\|off` | Restores or cuts the washer's power. |
| `PART inlet\|pump\|heater ok\|weak\|dead` | Damages or mends a part. A weak one works at half its rate. |

A name is 1 to 32 of `a-z`, `0-9`, `-` and `_`. A roommate's name is never removed, so each counts toward
the limit of 1,000 for good.

These errors change nothing: `bad_arguments`, `drum_full`, `door_open`, `door_closed`, `door_locked`,
`no_power`, `busy`, `not_running`, `no_such_receipt`, `no_such_event`, `events_gone`, `records_full`
(at a million cycles or 1,000 roommates) and `not_saved`. The server closes the connection after
`unknown_command`, `line_too_long` and `too_many_connections`, and after ten minutes of silence. A line
that's begun and not finished closes its connection after 30 seconds, with no reply.

After `maybe_saved` or no reply, a command may still take effect, and queries don't wait for it. So
send `ADVANCE 0` until it gets `OK`, and then look at `STATUS` or `DRUM` before you try again.
That only covers a command that the server has already read. Requests have no ids, so one that's still
in the network, or behind an earlier request on its connection, can run after you've looked, even if you
closed that connection. An earlier request can be held up by a slow disk, or by replies that you haven't
read. So send one command at a time, and on a network that can delay one, a retry may still do it twice.

## Getting the laundry out in a power cut
`RELEASE` is the cord that unlocks the door. It takes no time or energy, and leaves any water in the
tub. The cycle ends there and doesn't resume. Its receipt is `canceled`, even in the last stage, or
`faulted` if a fault was already named, and the time that it had left comes off under `stopped_early`.
If the door isn't locked, `RELEASE` gets `OK` and changes nothing. A locked one gives `door_locked`:

| While | So |
|-|-|
| the power is on | Use `CANCEL`. |
| the drum is turning | Try again once `rpm` is 0. From full speed it coasts for 140 seconds. |
| `level_ml` is over 4,000, which is the sill | Wait for the power, since nothing drains without it. That goes for water that a coasting drum wrung out, too. |

## Following the washer
Events have ids that count from 1, with no gaps, and `last_event` is the newest, or 0. An app follows
them like this:

1. Send `STATUS`, and keep its `last_event` as `after`.
2. Send `EVENTS after 60`. Handle each event, and set `after` to its `id`. Don't use this reply's
   `last_event`, which may be more than a page ahead.
3. Repeat step 2, even if the list was empty. After being offline, carry on from the same `after`.

Your first wash made 30 events. To see one turn of that loop, open the door and ask what's new:

    printf '%s\n' OPEN 'EVENTS 30 60' >&3
    head -n 2 <&3

The second reply is again on one line. Had the door stayed shut, it would have waited.

    OK
    OK {"events":[{"id":31,"at":7200,"kind":"door","meters":{"water_ml":50800,
    "energy_joules":1517022},"door":"open"}],"last_event":31}

A wait ends as soon as its caller sends anything more on that connection, even part of a line. It replies
with whatever events there are, perhaps none, and the later requests then run in order. Closing only the
sending side doesn't end it.

Only the newest 10,000 events are kept. `ERR events_gone` means that the app has missed some for good,
so it goes back to step 1. Receipts are never dropped, so it can also read `RECEIPT` for each id after
the last cycle that it saw end, until it gets `no_such_receipt`. A cycle that ends meanwhile is in both,
so count each id once. `ERR no_such_event` means that `after` is ahead of this washer, as when its data
has been replaced, and the app starts again from step 1 too. But a washer has no id, so an app can miss
that the data was replaced: if the new history has reached `after`, it's given that one's events.

Each event has `id`, `at` (the simulated time), `kind`, and `meters` as `STATUS` would show them after
that command or second. The events of one command or second come in this order, with the delays in
alphabetical order. A request that's refused or changes nothing makes none.

| `kind` | Fields | When |
|-|-|-|
| `power` | `has_power` | The power changes. |
| `part` | `part`, `condition` | A part's condition changes. |
| `loaded` | `name`, `grams`, `absorbency` | A garment goes in. |
| `unloaded` | `garments` (how many) | Laundry comes out. |
| `started` | `cycle` (its id), `roommate`, `program`, `finish_at` | A cycle starts, with its quote. |
| `canceled` | `cycle` | A cancel takes effect, or a cycle with no earlier cancel or fault is released. |
| `fault` | `cycle`, `fault` | A fault is named or replaced. |
| `delay` | `cycle`, `reason`, `seconds`, `finish_at` | A delay changes by `seconds`, perhaps negative, which moves the finish to `finish_at`. |
| `stage` | `cycle`, `stage` | The cycle enters its first stage, or a different one. |
| `ended` | `cycle`, `state` | A cycle ends. |
| `door` | `door` | The door becomes `open`, `closed` or `locked`. |

A power cut's seconds are told in one `delay` when the power comes back or the cycle is released, and
any spinning that must be done over is told at the cut. A `STATUS` from during the cut already has
some of those seconds, so take the event's `finish_at`, and don't add its `seconds` to that snapshot.

## How it washes

| Program | °C | rpm | Stages |
|-|-|-|-|
| `quick` | 30 | 1,000 | sense, fill, heat, wash, drain, twice (refill, rinse, drain), balance, spin, stop |
| `cotton` | 40 | 1,400 | the same |
| `hot` | 60 | 1,400 | the same |
| `delicate` | 30 | 600 | the same |
| `rinse` | cold | 1,000 | sense, refill, rinse, drain, balance, spin, stop |
| `spin` | | 1,400 | drain, balance, spin, stop |

If `level_ml` is over 0 at the start, every program but `spin` begins with `pump_out`, so that the
laundry can't soak up what another cycle left. The drum is still, and it's planned at a second for each
300 ml, rounded up. The starter pays for its energy, and like any drain it can be `slow_drain` or
`drain_failed`. The cycle's detergent then goes in as sensing begins, or is thrown away if it never does.

A power cut in the balance or the spin starts that over from a new balance. Any other stage waits.

Water doesn't cool within a cycle, but no heat outlasts one. Once a cycle is over, however it ended,
`celsius` is 15, and the next starts from there.

The controller has no scale. It counts all the water that the laundry holds, whichever cycle put it
there, supposes that laundry holds twice its weight, and fits the water levels and the times to
that. `spin` senses nothing, so it takes an overloaded load too.

At 100 rpm the garments cling to the drum, and the controller measures how much weight is off
center. That limits the speed:

| Imbalance up to | 600 g | 1,200 g | 1,800 g | 3,000 g | more |
|-|-|-|-|-|-|
| Fastest spin | 1,400 rpm | 1,000 rpm | 800 rpm | 600 rpm | none |

If the program's speed isn't allowed, it retumbles. After three retumbles it settles for any spin
that's safe, and after six it gives up.

The quote includes the time to drain any standing water. `finish_at` is always `quoted_finish_at`
plus the `delays`:

| Delay | Why |
|-|-|
| `load_size` | The quote was for an average load of 4 kg. This is negative for a lighter one. |
| `retumble` | Each takes 75 seconds. |
| `slow_spin` | It settled for a slower spin, which runs for 120 seconds more. |
| `extra_rinse` | The last rinse had over 500 ppm of detergent in it. |
| `slow_fill`, `slow_heat`, `slow_drain` | A stage wasn't done on time, so it was extended by the pace so far. |
| `power_cut` | The time without power, and any spinning that had to be done over. |
| `stopped_early` | What a fault, a cancel or a release skipped. |

| Fault | Why | To see it |
|-|-|-|
| `overloaded` | The laundry holds over 30 liters. | `LOAD duvet 9000 400` |
| `unbalanced` | No spin was safe. | `LOAD mat 1500 250` |
| `too_sudsy` | Two extra rinses weren't enough. | `LOAD towels 7000 400`, with 500 ml |
| `power_unsteady` | The power was cut four times in the balance or the spin. | `POWER off`, `POWER on` |
| `fill_failed`, `heat_failed`, `drain_failed` | The stage made no progress, or ran out of time. | `PART pump dead` |

After `drain_failed`, the door stays locked if the water is above the sill, which is at 4 liters.
Mend the pump, and run `spin` or any other program.

## Memory
Receipts are kept in memory too, and a million take about 440 MB. The history takes about 2 MB. Once the
data is within 2 MB of 70% of the memory (`STET_MEMORY`, or the machine's), `START` gets `not_saved`, so
that any cycle that has started has room to end. That room runs out at about 77%, so don't lower the
limit during a cycle. Connections use it too: with 32 MB that's full of receipts, 300 waiting callers
fit, but with 400 a cycle's end gets `not_saved` until some of them leave.

## What's proved
The compiler proves these rules for the simulated machine, whatever is done to it. The next section
lists what the proofs leave out.

**The door** is locked whenever the drum is turning or the water is above the sill, with or without
power, and for as long as a cycle runs. Every cycle that isn't released and doesn't end in
`drain_failed` leaves the tub drained and the door unlocked. Between cycles, it's locked only if the
water is above the sill.

**A release** unlocks a locked door just when the power is off, the drum is still and the water is no
higher than the sill. Otherwise it changes nothing. It takes no time, and leaves the water and the meters
as they were. The cycle ends there, as `canceled` unless it had a fault, which it keeps. Whoever started
it is charged what it had used. The time that it had left comes off under `stopped_early`, and no other
delay moves.

**The drum** never turns faster than the measured imbalance allows, and that's measured afresh each
second. From 100 rpm up every garment clings, so no garment is missed for being loose. No spin that's
allowed shakes the machine more than an imbalance of 1,200 g does at 1,000 rpm.

**Every cycle ends** within seven hours, not counting time without power. However it ends, it does so
with no time remaining, and at exactly the quoted time plus the listed delays.

**Letting time pass** never panics or hangs, and a cycle's receipt can always be filed if memory and
disk allow. That's proved until a number grows too large to count, such as the clock at 10^18 seconds
or the water meter at a billion liters.

**The sensed load** is half the weight of the water that the garments can hold, however wet they
were at the start, and the cycle is fitted to that. Every program but `spin` begins by sensing, after
`pump_out` if any water is standing. Laundry that can hold over 30 liters is never washed, but skips from
sensing to the last stage. No other laundry is called `overloaded`.

**A wash starts clean.** Sensing only ever begins with no water standing. If the laundry is dry then, the
tub has just that cycle's detergent. `pump_out` begins with none of it in the tub, and the drum is still
throughout. A cycle with no `pump_out` starts with its own detergent, plus any that's in leftover water.

**Every cycle starts cold,** with no heat in the tub, and between cycles `celsius` in `STATUS` is 15.

**Each delay and fault has its cause,** going by what the sensors showed in that second. A job, here, is
filling, heating or draining, and it's late if its time is up and it isn't done.
- A retumble or a slow spin is only added for a load that's too lopsided for its program, and an
  extra rinse for suds in the last rinse. Each retumble is listed as 75 seconds, and a slow spin
  as 120.
- `slow_fill`, `slow_heat` and `slow_drain` only grow when that job is late, and only shrink once it's
  done. The three `_failed` faults are only named for a late job too.
- `load_size` is only set as sensing ends. It's never positive for a load that soaked up less than
  the average, or negative for one that soaked up more.
- `power_cut` counts every second without power. It only adds more for a cut in the balance or the
  spin, which starts over from a new balance. The fourth such cut is `power_unsteady`. A second
  `POWER off` isn't a new cut.
- `stopped_early` only comes with a fault, a cancel or a release.
- `overloaded` needs over 30 liters soaked up, and `too_sudsy` suds after two extra rinses.
  `unbalanced` needs a load that no spin is safe for, after six retumbles or in the spin.
- The cycle also decides what to do about each cause. After a balance it chooses a retumble, a speed
  or `unbalanced`, as described above. Suds get an extra rinse or a fault, and a late job gets more
  time or its fault.

**The meters** equal what's on the receipts plus what the running cycle has used. Every cycle that
has ended has one receipt, which names the roommate who started it and is never altered. Each
roommate's water, energy and count of cycles are the sums of their receipts. The water meter equals
the water that's in the machine plus what has left it.

**The history** gives every cycle one `started` event and, once it's over, one `ended`. Their meters
differ by just what its receipt charges. A cycle's `delay` events add up to its `delays`, reason by
reason, except while it's waiting for power. Those events are saved together with what they tell of.
The newest 10,000 events are kept, with no gaps. None is altered, and no id is used twice.

Those sums include events that have since been dropped. They leave out a cycle that was already running
when the washer first got a history, and suppose that no one command or step of the clock makes over
10,000 events.

**A cycle's reply** has the right roommate, quote, finish time, time remaining, delays, sensed load and
usage.

The proofs about receipts, totals and the history cover every command and the running clock, starting
from a new data folder. They assume that what's saved is read back unchanged. The server also checks,
before it saves each change, that a receipt is never altered, that all that's charged is on a receipt,
and that each roommate's totals move with their receipts.

## What's only tested
**The washing itself.** The proofs cover what a cycle decides and what it lists. Only tests show that:
- A cycle goes through the stages above, a spin really spins, and a rinse really rinses.
- A spin that has been slowed stays slow.
- The delays whose sizes aren't proved above are the right size too.
- A late job means a damaged part, so sound parts are never blamed, whatever came before.
- A job isn't given up while its part is working and its stage has time.
- Once the laundry is unloaded, the next cycle rinses and uses water as on a new washer.
- With a sound heater, `heat` lasts as long as on a new washer.
- Detergent that was held back for `pump_out` goes into wet laundry too, and only if sensing begins.

**The numbers that it works from.** The proofs take as given the tables of programs and speeds, the
water levels, each stage's planned time and the physics. That includes the sensors, what each part
draws, how much water a garment holds, and how the imbalance is worked out.

**The rest of the replies.** That includes a cycle's `state` and `fault`, the door and sensors in
`STATUS`, `TOTALS` and `EVENTS`. The events' other kinds, their other fields (`at` and `finish_at` among
them) and their order are tested against an app that polls `STATUS` every second.

**The server.** Only tests show that:
- Confirmed commands and events survive a crash, and no event is told before it's saved.
- A washer that an earlier build saved opens, and carries on.
- Queries, and commands other than `ADVANCE`, don't panic.
- Short memory refuses a start, and no other command, nor a cycle's end.
- Requests are read correctly, a wait ends when it should, and the running clock keeps its pace.

Two things are neither proved nor tested, but only worked out by hand. A million cycles stay under the
limits on counting, which are in src/counters.stet, and no command or step of the clock makes over
10,000 events.

## The code
From the inside out, in src/:
- **tub**, **laundry** and **speed** are the physics, and **hardware** adds the door and interlocks.
- **cycle** is the controller, which follows a **program** on a **schedule** and asks **balance**
  whether to spin. **old_saves** has the plan that only an earlier build's cycles follow.
- **washer** joins the controller to the hardware. **clean_start** keeps one cycle's heat, water and
  detergent from the next, and **counters** limits what only grows.
- **causes** and **cycle_steps** say what the controller may and must do. Only claims use them.
- **events** works out what a command or a second changed, and **history** keeps that. Only claims use
  **tallies**, which adds events up.
- **state** is what's saved, and **saving** saves each change and has the rule for short memory.
- **protocol**, **commands** and **queries** handle a request, with **name** for a valid name and
  **refusal** for the errors. **talk** handles a connection, **clock** the passing of time, and
  **main** the options.

The tests are the .tests files beside that code, and the scripts in test/ and slow/. AGENTS.md says
which is for what, and how to run them. NOTES.md has the rules that must always hold, and the finer
ones that this page leaves out.
