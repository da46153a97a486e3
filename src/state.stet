// The stored data, and the rules that every change to it has to follow.
import server/saved_state
import server/store
import ./counters
import ./events { Event, Snapshot }
import ./history { History }
import ./name { Name }
import ./refusal { Refusal }
import ./schedule { Seconds }
import ./tallies { Tally }
import ./washer { Order, Run, Usage, Washer }

const max_receipts = 1_000_000
const max_roommates = 1_000

// The sum of one roommate's receipts.
pub data Tab { cycles: Int = 0, used: Usage = Usage {} }

pub type State {
  pub readonly washer: Washer = Washer.new(),  // Only `apply` changes it.
  pub readonly history: History = History.new(),
  pub readonly receipts: store.Table<Int, Run> = store.Table(max_rows: max_receipts),
  pub readonly tabs: store.Table<Name, Tab> = store.Table(max_rows: max_roommates),
}

pub State is store.Tables

pub const database = saved_state.Database<State>.new()

pub fn State.new() -> State { State {} }

// **Each tab** is the sum of its roommate's receipts, and the receipts are all that was charged.
spec fn State.adds_up(self) -> Bool {
  @receipts.sum(receipt => receipt.used.water_ml) == @washer.charged.water_ml
    and @receipts.sum(receipt => receipt.used.energy_joules) == @washer.charged.energy_joules
    and @tabs_add_up()
}

spec fn State.tabs_add_up(self) -> Bool {
  every name: Name {
    spec tab = @tabs.row(name) else Tab {}
    tab.cycles == @receipts.sum(run => if run.order.roommate == name { 1 } else { 0 })
      and tab.used.water_ml
        == @receipts.sum(run => if run.order.roommate == name { run.used.water_ml } else { 0 })
      and tab.used.energy_joules
        == @receipts.sum(run => if run.order.roommate == name { run.used.energy_joules } else { 0 })
  }
}

// **Every cycle that has ended has its receipt,** and there's a place for the running cycle's. If
// there weren't, its last second could never be saved.
spec fn State.is_all_filed(self) -> Bool {
  spec ended = @washer.runs_started - if @washer.run is none { 0 } else { 1 }
  @receipts.size() == ended
    and @washer.runs_started <= max_receipts
    and (every id: Int {
      @receipts.row(id)?.id == if 1 <= id <= ended { some(id) } else { none }
    })
    and (if @washer.run is some(run) { @tabs.row(run.order.roommate) is not none })
    and every name: Name {
      if @tabs.row(name) is some(tab) {
        tab.cycles <= ended
          and 0 <= tab.used.water_ml <= @washer.charged.water_ml
          and 0 <= tab.used.energy_joules <= @washer.charged.energy_joules
      }
    }
}

spec fn State.has_receipts_of(self, before: State) -> Bool {
  every id: Int {
    before.receipts.row(id) is none or identical(@receipts.row(id), before.receipts.row(id))
  }
}

// **Each change is saved with its events.** They add just what it did to each cycle's tallies, so a
// whole history comes to what's `due`. A change of over 10,000 events would drop some of its own.
spec fn State.has_told_since(self, before: State) -> Bool {
  @history.continues(before.history)
    and if before.is_all_filed() and before.waits_only_in_cuts() {
      @waits_only_in_cuts() and every after: Int, tally: Tally, id: Int {
        if @history.reaches(after) and after <= before.history.last_id {
          @history.total(after, tally, id) - before.history.total(after, tally, id)
            == @due(tally, id) - before.due(tally, id)
        }
      }
    }
}

// So with the power on, all of a cycle's delays are due.
spec fn State.waits_only_in_cuts(self) -> Bool {
  @washer.waited == 0 or @washer.run is not none and not @washer.hardware.has_power
}

// What a tally of the cycle `id` should come to, counting the events that have been dropped.
spec fn State.due(self, tally: Tally, id: Int) -> Int {
  if @washer.run is some(run) and run.id == id {
    if tally is :delay(reason) { return events.told_delay(run, @washer.waited, reason) }
    return tally.of_start(@washer.charged)
  }

  receipt = @receipts.row(id) else return 0
  match tally {
    :starts | :ends => 1
    :delay(reason) => receipt.cycle.schedule.delay(reason)
    :water => receipt.used.water_ml
    :energy => receipt.used.energy_joules
  }
}

pub proof fn new_state_is_sound() {
  claim State.new().adds_up() and State.new().is_all_filed()
  claim State.new().history.has_newest() and State.new().waits_only_in_cuts()
  claim every tally: Tally, id: Int { State.new().due(tally, id) == 0 }
}

// So time can always be made to pass. Only the prover calls this, since `advance` itself can't
// require what's true of every saved State.
pub fn time_can_pass(edit state: State, seconds: Seconds) {
  proved require state.is_all_filed()
  claim never panics except [counters.are_full]
  claim terminates

  state.advance(seconds)
}

pub State is saved_state.Stored {
  // This runs after every change, and nothing is saved if a rule is broken.
  fn rules(before: State, after: State, edit tx: saved_state.Tx) {
    receipts_are_fixed = after.receipts.all_old_rows(before.receipts, _ => false)
    kept_fixed = tx.keeps_rule("a receipt is never changed or removed", receipts_are_fixed)
    proved require kept_fixed

    adds_up = totals_agree(before, after, used => used.water_ml)
      and totals_agree(before, after, used => used.energy_joules)
    tx.guard_rule("the meters, the receipts and each roommate's tab agree", adds_up)

    counts_agree = tabs_match(before, after, _ => 1, tab => tab.cycles)
    tx.guard_rule("each tab counts its roommate's receipts", counts_agree)

    if not tx.skips_proof {
      proved require if before.adds_up() { after.adds_up() }
      proved require if before.is_all_filed() { after.is_all_filed() }
      proved require after.has_told_since(before)
    }
  }
}

fn totals_agree(before: State, after: State, amount: pure fn(Usage) -> Int) -> Bool {
  newly_charged = amount(after.washer.charged) - amount(before.washer.charged)
  after.receipts.total_change(before.receipts, receipt => amount(receipt.used)) == newly_charged
    and tabs_match(before, after, receipt => amount(receipt.used), tab => amount(tab.used))
}

fn tabs_match(
  before: State,
  after: State,
  amount: pure fn(Run) -> Int,
  total: pure fn(Tab) -> Int,
) -> Bool {
  after.receipts.totals_match(
    before.receipts,
    key: receipt => receipt.order.roommate,
    amount: amount,
    totals: after.tabs,
    totals_before: before.tabs,
    total: total,
  )
}

// Returns the new run's id. Room for its receipt and its tab is found now, so that it can always
// end.
pub fn State.start(edit self, take order: Order) -> Int {
  claim if (old self).adds_up() { @adds_up() }
  claim if (old self).is_all_filed() { @is_all_filed() }
  claim if succeeds { @has_told_since(old self) }

  if @receipts.size() >= max_receipts { fail Refusal.records_full }
  if not @tabs.has(order.roommate) {
    if @tabs.size() >= max_roommates { fail Refusal.records_full }
    @tabs.insert(order.roommate, Tab {})
  }

  var id = 0
  @operate(washer => { id = washer.start(order) })
  id
}

// Carries out one command that doesn't end a cycle.
pub inline fn State.operate(edit self, command: fn(edit Washer) fails Refusal) {
  @apply(washer => {
    command(edit washer)
    none
  })
}

pub inline fn State.release(edit self) {
  claim if succeeds { @has_told_since(old self) and @has_receipts_of(old self) }

  @apply(washer => washer.release())
}

pub inline fn State.advance(edit self, seconds: Seconds) {
  claim if (old self).adds_up() { @adds_up() }
  claim if (old self).is_all_filed() { @is_all_filed() }
  claim @has_told_since(old self) and @has_receipts_of(old self)

  for _ in 0..seconds {
    invariant if (old self).adds_up() { @adds_up() }
    invariant if (old self).is_all_filed() { @is_all_filed() }
    invariant @has_told_since(old self) and @has_receipts_of(old self)

    @tick()
  }
}

inline fn State.tick(edit self) {
  claim @has_told_since(old self) and @has_receipts_of(old self)

  @apply(washer => washer.tick())
}

// Takes one step, which is a command or a second, and tells what it changed. The step returns the
// receipt of any cycle that it ended, and that's filed.
inline fn State.apply<E>(edit self, step: fn(edit Washer) -> Run? fails E) {
  before = Snapshot.of(@washer)
  ended = step(edit @washer)
  @tell(before, ended)
  if ended is some(receipt) { @file(receipt) }
}

fn State.tell(edit self, before: Snapshot, ended: Run?) {
  claim @history.continues(old @history)
  claim every after: Int, tally: Tally, id: Int {
    if @history.reaches(after) and after <= old @history.last_id {
      @history.total(after, tally, id)
        == (old @history).total(after, tally, id) + before.owed(tally, id, @washer, ended)
    }
  }

  changes = events.changes_since(before, @washer, ended)
  for done, change in changes {
    invariant every after: Int, tally: Tally, id: Int {
      if @history.reaches(after) and after <= old @history.last_id {
        @history.total(after, tally, id)
          == (old @history).total(after, tally, id)
            + tally.of_changes(id, changes[..done], @washer.meters())
      }
    }

    @history.add(Event { at: @washer.now, meters: @washer.meters(), change })
  }
}

inline fn State.file(edit self, take receipt: Run) {
  claim identical(@receipts.row(old receipt.id), some(old receipt))
  claim if (old self).tabs_add_up() { @tabs_add_up() }

  tab = @tabs.get(receipt.order.roommate) else panic("`start` opens a tab")
  @tabs.put(receipt.order.roommate, Tab {
    cycles: tab.cycles + 1,
    used: tab.used.plus(receipt.used),
  })

  @receipts.insert(receipt.id, receipt)
}
