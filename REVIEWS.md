# Reviews

## 2027-01-09, of 10758b7
**No bug was found.**

### What was tried
All of it was over TCP, against the built server.
- A million random commands on 1,669 washers, with damaged parts, power cuts, cancels, releases and
  `kill -9`. They met every fault. A separate checker followed the door, the speed, the imbalance,
  the sensed load, which part was blamed, and whether events, receipts and totals agree.
- 3,445 upgrades, from five earlier builds back to the first, in mid-cycle and in power cuts.
- Odd, overlong, unfinished and pipelined lines, ten `START`s at once, `RELEASE` racing `POWER on` and
  `CANCEL`, 900 waits at once, a flood of `ADVANCE 86400`, and a shutdown during that.
- 40 kills while busy, a disk that refused writes, a second server through a link, a data folder
  removed while in use, and each data file cut short, altered or missing.
- The limits: 100 garments, the fullest tub (36 liters), the edge of the 10,000 events, 1,000
  roommates, and a million receipts, which took 406 MB and reopened in 2.6 seconds.

### For the owner to decide
README.md or NOTES.md names each of these gaps, so none is counted as a bug. Each was seen on a new
washer, and could hurt a user. The worst is first.

1. **`RELEASE` doesn't get the laundry out of most of a wash.** `LOAD shirt 200 150`, `CLOSE`,
   `START ann quick 40`, `ADVANCE 60`, `POWER off`, `ADVANCE 86400` and `RELEASE` give `door_locked`, with
   5,100 ml in the tub. SPEC.md requires that, and it's the open question in NOTES.md. But it can also
   happen in a spin, which that question leaves out. Send `LOAD towel 200 300` 40 times, `CLOSE`,
   `START ann rinse 0`, `ADVANCE 620` and `POWER off`. The tub is empty, but the coasting drum wrings
   4,560 ml into it, so `RELEASE` is still refused once `rpm` is 0. Should there be a drain by hand?
2. **The next roommate pays to rinse out a released cycle's detergent.** Send `CLOSE`,
   `START bo quick 500`, `ADVANCE 10`, `POWER off`, `ADVANCE 60`, `RELEASE`, `POWER on`, `OPEN`, `UNLOAD`,
   `LOAD towel 200 300` 20 times, `CLOSE`, `START cy quick 0` and `ADVANCE 9000`. Cy used no detergent,
   but gets `too_sudsy`, no spin and a charge for 91,000 ml. On a clean washer that load finishes on
   57,000 ml. Bo pays for 2,000 ml. Should a cycle first drain what another left?
3. **Any caller can shut out new roommates for good.** After `START`s under 1,000 names, which cost
   nothing if each is released at once, every new name gets `records_full`, even after a restart. No
   command removes one. A test suite that makes up a name for each run would get there too. Any caller
   can also charge a cycle to anyone. Should a name be removable?
4. **Short memory keeps the door locked.** With `STET_MEMORY=32M`, cycle 58,950 was allowed to start,
   but its `RELEASE` got `not_saved`, as did an `ADVANCE` past its end. A restart cleared it. Should
   `START` be refused instead, before the door locks?
5. **An app may not notice that the data was replaced.** `no_such_event` only comes while the new
   washer has fewer events than the app has seen. An app that had reached event 9 was given another
   washer's events from 10 on, with no error. Should a washer have an id?

### Also seen, and not counted
- A line that's begun and not finished closes its connection after 30 seconds, with no reply.
- After the server is held up, the clock takes two steps at once, so it makes up one real second.
- A journal that's cut short after a crash opens without its last commands, and only the log says so.
  After a clean shutdown, the same cut is refused with exit code 4.

### What README.md calls proved
Six slips were put in a scratch copy together, and all 239 claims were still proved. The drum never
turned in a spin, an extra rinse took in no water, a speed in the imbalance table was wrong, garments
held half their water, `TOTALS` showed that nobody had used anything, and a canceled receipt said
`finished`. The program has none of these slips, but README.md should say that the proofs leave them out.

## 2027-01-09, of e96cf43
**No bug was found.** This second review looked where the one above didn't.

### What was tried
All of it was over TCP, against the built server.
- Long waits: 60-second ones with half a line, 50,000 requests or a half close behind them, eleven in a
  row on one connection, and ten minutes of silence. With 300 followers for ten minutes, neither memory
  nor the data folder grew.
- 9,600 cycles aimed at states that random commands rarely reach: laundry soaked past 30 liters by
  repeated starts, over 27 liters standing, and runs of power cuts around the balance and the spin. No
  sound part was blamed, and every cycle with sound parts ended drained and unlocked.
- 72 runs with an I/O error, a full disk or a kill set for chosen writes and syncs, with four callers and
  a follower. The fault showed in 37. Also 40 kills over 16,751 receipts, and five handovers to a second
  server (`STET_TAKE_OVER`) while busy. Nothing that was confirmed or told was lost or doubled.
- A data folder inside another, among someone's own files, and moved, swapped or overwritten in use.
- 120,000 `TOTALS` in one stream with 1,000 roommates, which held up neither the clock nor another caller.
- Bad options, IPv6, an HTTP request, numbers past 64 bits, and README.md's examples.

### For the owner to decide
NOTES.md names each of these gaps, so none is counted as a bug. Each was seen on a new washer, and
isn't among the five above. The worst is first.

1. **README.md's way to retry safely can still do a command twice.** Send `EVENTS 0 60` and
   `LOAD towel 600 300` on one connection, get no reply for two seconds, and close it. On another,
   `ADVANCE 0` gets `OK` and `DRUM` is empty, so send the `LOAD` again. Its event ends the abandoned wait,
   the first `LOAD` then runs, and the drum has two towels. README.md does say to wait on a connection of
   its own, but only because of the holdup. Should requests have ids?
2. **A `delicate` wash can be far too warm, a week after a hot one.** Send `LOAD towel 200 300` 40 times,
   `CLOSE`, `START ann hot 0`, `ADVANCE 4000`, `CANCEL`, and `ADVANCE 86400` seven times. Then send `OPEN`,
   `LOAD silk 100 100`, `CLOSE`, `START bo delicate 0` and `ADVANCE 2000`. It washes at 44 °C in place of
   30, and its receipt is `finished` with no sign of that. Should water cool?
3. **Standing water can add 18 minutes in which nothing is heated.** Send `LOAD towel 250 300` 40 times,
   `CLOSE`, `START ann rinse 0`, `ADVANCE 620`, `PART pump dead`, `ADVANCE 9000`, `PART pump ok` and
   `START bo hot 0`. The `heat` stage goes on for 1,084 seconds after reaching 60 °C, and bo pays for the
   tumbling. The quote does include that time. Should the stage end once the water is hot?
4. **An app that follows events isn't told that a spin slowed.** Send `LOAD towel 500 400`,
   `LOAD boots 2500 0`, `CLOSE`, `START ann cotton 0` and `ADVANCE 9000`. The spin drops from 1,400 rpm to
   800, so the laundry comes out wetter, with no event and no `slow_spin`. Only `spin_rpm` records it.
   Should that be an event?

### Also seen, and not counted
- A caller who hangs up during a wait keeps their connection's slot until the wait ends. With a limit of
  1,024 open files, 448 of those on an idle washer gave every newcomer `too_many_connections` for 58 seconds.
- Just after the data folder is moved or swapped, commands still get `OK`, though they aren't in the folder
  that's there now. Three seconds later they got `not_saved`. Copying old files over those in use goes
  unnoticed until the next start, which is refused with exit code 4.
