// These tests break each rule in `State.rules` on purpose, which the commands never do.
import ./washer { read_saved }

// Returns whether the rules allow this edit, when Bo has had a turn and Ann's is running.
fn is_allowed(make_edit: fn(edit State)) -> Bool {
  var before = State.new()
  before.washer.close_door()
  _ = before.start(Order { roommate: "bo", program: :rinse, detergent_ml: 0 })
  before.advance(3_600)
  _ = before.start(Order { roommate: "ann", program: :rinse, detergent_ml: 0 })

  var after = copy before, tx = saved_state.fake_tx("", Moment.epoch())
  make_edit(edit after)
  saved_state.run_rules(before, after, edit tx)
  tx.broken_rule is none
}

fn State.finish_unfiled(edit self) -> Run {
  loop {
    if @washer.tick() is some(receipt) { return receipt }
  }
}

test "a cycle's receipt has to be filed, for the full amount" {
  expect is_allowed(state => state.advance(3_600))
  expect not is_allowed(state => { _ = state.finish_unfiled() })
  expect not is_allowed(state => {
    var receipt = state.finish_unfiled()
    receipt.used.energy_joules -= 1
    state.file(receipt)
  })
}

test "a charge can't move from one tab to another" {
  expect not is_allowed(state => {
    _ = state.tabs.update("bo", tab => { tab.used.water_ml -= 1 })
    _ = state.tabs.update("ann", tab => { tab.used.water_ml += 1 })
  })
}

test "a tab's count of cycles only moves with its receipts" {
  expect not is_allowed(state => {
    _ = state.tabs.update("bo", tab => { tab.cycles += 1 })
  })

  expect not is_allowed(state => {
    state.advance(3_600)
    _ = state.tabs.update("ann", tab => { tab.cycles -= 1 })
  })
}

test "a receipt can't be changed" {
  expect not is_allowed(state => {
    _ = state.receipts.update(1, receipt => { receipt.started_at += 1 })
  })
}

// ## A washer that was saved before there was a history

// This lost power 200 seconds into `spin`, and has waited for 500.
fn saved_in_a_cut() -> State {
  saved = read_saved(
    "hQdk/pw6qTKuRrKFyATYXbtjjHc2nYIraunGABl8tQGDIltPW1uFQ2FubsAN0QAAicYjzivdLJtS6mUIgeLT"
      + "zt4r5AAYyBl4BYKWJ9hpAACIEwV3Eg0Tliexe6qNTs86/hnkAcBxCmLADdHAtuEAhA8qT1vQhlq/GUAfwA3R"
      + "gg8qJUEAAAAZvAJkwOE9AMDBRhmGAhgewELbAeAAAYIraunGAACJlCmoL/FGXXDclg3qDvMY/G/8AIaFGw8q"
      + "sFxsbViMP7sAAAAAAACB9glgAMCFjhl8tQCDyxFex0T4wJtRwJtRwJtRARm8Ag=="
  )
  var state = State { washer: saved }
  state.tabs.insert("ann", Tab {})
  state
}

test "a cycle that was saved in a power cut tells only what happens from then on" {
  var state = saved_in_a_cut()
  state.advance(40)
  expect state.history.last_id == 0

  state.operate(washer => washer.set_power(true))
  state.advance(600)
  expect state.history.page(0).map(((_, event)) => (event.at, event.change)) == [
    (740, :power(true)),
    (740, :delay(1, :power_cut, 40, 1_170)),
    (770, :stage(1, :spin)),
    (1_070, :stage(1, :stop)),
    (1_170, :ended(1, :finished)),
    (1_170, :door(:closed)),
  ]
}

test "a cycle that was saved in a power cut can be released" {
  var state = saved_in_a_cut()
  state.advance(40)
  state.release()
  expect state.history.page(0).map(((_, event)) => event.change) == [
    :canceled(1),
    :delay(1, :power_cut, 40, 1_170),
    :delay(1, :stopped_early, -430, 740),
    :ended(1, :canceled),
    :door(:closed),
  ]
  expect state.receipts.get(1)?.used == state.washer.meters()
}
