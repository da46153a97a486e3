// The stored data, and the rules that every change to it has to follow.
import server/saved_state
import server/store
import ./refusal { Refusal }
import ./schedule { Seconds }
import ./washer { Order, Run, Washer }

const max_receipts = 1_000_000

pub type State {
  pub washer: Washer = Washer.new(),
  pub readonly receipts: store.Table<Int, Run> = store.Table(max_rows: max_receipts),
}

pub State is store.Tables

pub const database = saved_state.Database<State>.new()

pub fn State.new() -> State { State {} }

pub State is saved_state.Stored {
  // This runs after every change, and nothing is saved if a rule is broken.
  fn rules(before: State, after: State, edit tx: saved_state.Tx) {
    receipts_are_fixed = after.receipts.all_old_rows(before.receipts, _ => false)
    tx.guard_rule("a receipt is never changed or removed", receipts_are_fixed)
  }
}

// Returns the new run's id. Room for its receipt is checked now, so that it can always end.
pub fn State.start(edit self, take order: Order) -> Int {
  if @receipts.size() >= max_receipts { fail Refusal.records_full }
  @washer.start(order)
}

pub fn State.advance(edit self, seconds: Seconds) {
  for _ in 0..seconds {
    if @washer.tick() is some(receipt) { @receipts.insert(receipt.id, receipt) }
  }
}
