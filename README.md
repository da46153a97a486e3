# Shared house washing machine

A simulated washer, served over TCP, for an app that shares one to test against. It infers its load
from the water that the laundry soaks up, retumbles lopsided loads, and adds rinses for suds. It
reports when it will finish and why that moved, and the water and energy that each roommate used.

## Running it

    stet build
    tmp/main --listen 127.0.0.1:7411 --speed 0

`--speed` is the number of simulated seconds in a real one, from 0 to 3600. It's 1 by default, and at
0 only `ADVANCE` moves the clock. The washer is saved in the folder `data`, or the one that `--data`
names. There's no sign-in, so only listen where you trust every caller.

In another bash shell, wash a lopsided load with too much soap:

    exec 3<> /dev/tcp/127.0.0.1/7411
    printf '%s\n' 'LOAD jeans 700 150' 'LOAD towel 600 300' 'LOAD shirt 200 150' CLOSE \
      'START ann cotton 250' OPEN 'ADVANCE 7200' 'RECEIPT 1' >&3
    head -n 8 <&3

The `OPEN` gets `ERR door_locked`, and the last reply is this, on one line:

    OK {"id":1,"roommate":"ann","program":"cotton","state":"finished","stage":null,"fault":null,
    "started_at":0,"quoted_finish_at":4375,"finish_at":4227,"remaining_seconds":0,
    "delays":{"load_size":-517,"extra_rinse":294,"retumble":75},"sensed_load_grams":1575,
    "extra_rinses":1,"retumbles":1,"spin_rpm":1400,"used":{"water_ml":50800,"energy_joules":1517022}}

## The protocol
A request is one line of words, of up to 256 bytes. Its reply is one line: `OK`, perhaps with a number
or JSON, or `ERR word`. Times are simulated seconds since the washer was new.

| Request | What it does |
|-|-|
| `OPEN`, `CLOSE` | Moves the door. A new washer's is open. |
| `LOAD name grams absorbency` | Adds a garment that holds `absorbency` percent (0 to 400) of its weight in water. The drum takes 100 garments and 12,000 g. |
| `UNLOAD` | Takes out all the laundry. |
| `START roommate program detergent_ml` | Locks the door and starts a cycle, with 0 to 500 ml of detergent. Replies with its id, which counts from 1. |
| `CANCEL` | Skips to the last stage, which brakes, drains and unlocks. |
| `STATUS` | The time, power, door, sensors, parts and meters. Its `cycle` is null, or has a receipt's fields. |
| `DRUM` | Each garment, with its wet weight and the angle that it clings at, or null if it's loose. |
| `RECEIPT id` | A cycle that has ended. Its `state` is `finished`, `canceled` or `faulted`. |
| `TOTALS` | The `meters`, which equal what the `running` cycle has used plus the totals of the `roommates`. |
| `ADVANCE seconds` | Lets up to 86,400 seconds pass at once. Replies with the new time. |
| `POWER on\|off` | Restores or cuts the washer's power. |
| `PART inlet\|pump\|heater ok\|weak\|dead` | Damages or mends a part. A weak one works at half its rate. |

A name is 1 to 32 of `a-z`, `0-9`, `-` and `_`.

These errors change nothing: `bad_arguments`, `drum_full`, `door_open`, `door_closed`, `door_locked`,
`no_power`, `busy`, `not_running`, `no_such_receipt`, `records_full` (at a million cycles or 1,000
roommates) and `not_saved`. After `maybe_saved` or no reply, look at `STATUS` before you try again.
The server closes the connection after `unknown_command`, `line_too_long` and `too_many_connections`,
and after ten minutes of silence.

## How it washes

| Program | °C | rpm | Stages |
|-|-|-|-|
| `quick` | 30 | 1,000 | sense, fill, heat, wash, drain, twice (refill, rinse, drain), balance, spin, stop |
| `cotton` | 40 | 1,400 | the same |
| `hot` | 60 | 1,400 | the same |
| `delicate` | 30 | 600 | the same |
| `rinse` | cold | 1,000 | sense, refill, rinse, drain, balance, spin, stop |
| `spin` | | 1,400 | drain, balance, spin, stop |

The controller has no scale. It supposes that laundry holds twice its weight in water, and fits the
water levels and the times to that. At 100 rpm the garments cling to the drum, and it measures how
much weight is off center. That limits the speed:

| Imbalance up to | 600 g | 1,200 g | 1,800 g | 3,000 g | more |
|-|-|-|-|-|-|
| Fastest spin | 1,400 rpm | 1,000 rpm | 800 rpm | 600 rpm | none |

If the program's speed isn't allowed, it retumbles. After three retumbles it settles for any spin
that's safe, and after six it gives up.

`finish_at` is always `quoted_finish_at` plus the `delays`:

| Delay | Why |
|-|-|
| `load_size` | The quote was for an average load of 4 kg. This is negative for a lighter one. |
| `retumble` | Each takes 75 seconds. |
| `slow_spin` | It settled for a slower spin, which runs for 120 seconds more. |
| `extra_rinse` | The last rinse had over 500 ppm of detergent in it. |
| `slow_fill`, `slow_heat`, `slow_drain` | A stage wasn't done on time, so it was extended by the pace so far. |
| `power_cut` | The time without power, and any spinning that had to be done over. |
| `stopped_early` | What a fault or a cancel skipped. |

| Fault | Why | To see it |
|-|-|-|
| `overloaded` | The laundry soaked up over 30 liters. | `LOAD duvet 9000 400` |
| `unbalanced` | No spin was safe. | `LOAD mat 1500 250` |
| `too_sudsy` | Two extra rinses weren't enough. | `LOAD towels 7000 400`, with 500 ml |
| `power_unsteady` | The power was cut four times in the balance or the spin. | `POWER off`, `POWER on` |
| `fill_failed`, `heat_failed`, `drain_failed` | The stage made no progress, or ran out of time. | `PART pump dead` |

After `drain_failed`, the door stays locked if the water is above the sill, which is at 4 liters.
Mend the pump, and run `spin`.

## What's proved
These are about the simulated machine, whatever is done to it.
- The door is locked whenever the drum is turning or the water is above the sill, with or without
  power. It's also locked for as long as a cycle runs.
- The drum never turns faster than the measured imbalance allows, and that's measured afresh each
  second. No spin that's allowed shakes it more than 1,200 g does at 1,000 rpm.
- The decision after a balance never retumbles a load that's even enough, and only gives up when the
  retumbles are used up and no spin is safe. That the cycle acts on it is only tested.
- Every cycle ends within seven hours of having power. It does so with no time remaining, and at
  exactly the quoted time plus the listed delays.
- The meters equal what's on the receipts plus what the running cycle has used, and a receipt names
  the roommate who started the cycle. The water meter equals the water that's in the machine plus
  what has left it.

**Checked on every change,** which isn't saved if they fail: a receipt is never altered, every
receipt is filed, and each roommate's total is the sum of theirs.

**Only tested:** that no step of the simulation panics, which the proofs take for granted. Also the
physics, including how the imbalance is worked out and what each part draws; load sensing and suds;
that each delay and fault gets the right name; that the door unlocks after a cycle; the protocol and
the numbers in its replies; and that confirmed commands survive a crash.

## The code
From the inside out, in src/:
- **tub**, **laundry** and **speed** are the physics, and **hardware** adds the door and interlocks.
- **cycle** is the controller, which follows a **program** on a **schedule** and asks **balance**
  whether to spin. **washer** joins it to the hardware.
- **state** is what's saved. **protocol**, **commands** and **queries** handle a request, **talk** a
  connection, and **clock** the passing of time.
