// Saves each change, and holds the whole rule for short memory: it may refuse a start, but never a
// cycle's end.
//
// Once memory is short, the store refuses a change that adds data, unless that may use its small
// reserve. Every change but a start may, since all that it can add is the running cycle's receipt,
// and events, which have a limit of their own. A start may not, but that isn't enough: once the
// history is full, a start drops as many events as it adds, so the store lets it through. So a
// start is refused here, well before the reserve is needed.
import server/config
import server/rules
import ./refusal { Refusal }
import ./state { database, State }

// A start needs this much room under the limit for growth, which is enough for a whole history.
const spare_bytes = 2 << 20

// Runs `step` on a draft of the State, and returns its result once that's on disk. If it fails,
// nothing is saved. package.stet keeps other modules from saving in any other way.
pub inline fn change<T: Copy + Owned>(step: pure fn(edit State) -> T fails Refusal) -> T {
  is_memory_short = not config.has_memory_for_growth(spare_bytes)
  database.change(rules.no_caller(), (state, tx) => {
    runs_before = state.washer.runs_started
    answer = step(edit state)  // Any other reason to refuse a start comes first.
    if state.washer.runs_started == runs_before {
      tx.allow_when_full()
    } else if is_memory_short {
      fail Refusal.not_saved
    }

    answer
  })
}
