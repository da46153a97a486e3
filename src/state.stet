// The stored data, and the rules that every change to it has to follow.
import server/saved_state
import server/store
import ./name { Name }
import ./refusal { Refusal }
import ./schedule { Seconds }
import ./washer { Order, Run, Usage, Washer }

const max_receipts = 1_000_000
const max_roommates = 1_000

// The sum of one roommate's receipts.
pub data Tab { cycles: Int = 0, used: Usage = Usage {} }

pub type State {
  pub washer: Washer = Washer.new(),
  pub readonly receipts: store.Table<Int, Run> = store.Table(max_rows: max_receipts),
  pub readonly tabs: store.Table<Name, Tab> = store.Table(max_rows: max_roommates),
}

pub State is store.Tables

pub const database = saved_state.Database<State>.new()

pub fn State.new() -> State { State {} }

pub State is saved_state.Stored {
  // This runs after every change, and nothing is saved if a rule is broken.
  fn rules(before: State, after: State, edit tx: saved_state.Tx) {
    receipts_are_fixed = after.receipts.all_old_rows(before.receipts, _ => false)
    tx.guard_rule("a receipt is never changed or removed", receipts_are_fixed)

    adds_up = totals_agree(before, after, used => used.water_ml)
      and totals_agree(before, after, used => used.energy_joules)
    tx.guard_rule("the meters, the receipts and each roommate's tab agree", adds_up)
  }
}

fn totals_agree(before: State, after: State, amount: pure fn(Usage) -> Int) -> Bool {
  newly_charged = amount(after.washer.charged) - amount(before.washer.charged)
  after.receipts.total_change(before.receipts, receipt => amount(receipt.used)) == newly_charged
    and after.receipts.totals_match(
      before.receipts,
      key: receipt => receipt.order.roommate,
      amount: receipt => amount(receipt.used),
      totals: after.tabs,
      totals_before: before.tabs,
      total: tab => amount(tab.used),
    )
}

// Returns the new run's id. Room for its receipt and its tab is found now, so that it can always
// end.
pub fn State.start(edit self, take order: Order) -> Int {
  if @receipts.size() >= max_receipts { fail Refusal.records_full }
  if not @tabs.has(order.roommate) {
    if @tabs.size() >= max_roommates { fail Refusal.records_full }
    @tabs.insert(order.roommate, Tab {})
  }

  @washer.start(order)
}

pub fn State.advance(edit self, seconds: Seconds) {
  for _ in 0..seconds {
    if @washer.tick() is some(receipt) { @file(receipt) }
  }
}

fn State.file(edit self, take receipt: Run) {
  edit tab = @tabs.get_to_edit(receipt.order.roommate) else panic("`start` opens a tab")
  tab.cycles += 1
  tab.used = tab.used.plus(receipt.used)
  @receipts.insert(receipt.id, receipt)
}
