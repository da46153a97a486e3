// The newest events. Their ids count from 1, with no gaps.
import server/store
import ./counters { max_count }
import ./events { Event }
import ./refusal { Refusal }
import ./tallies { Tally }

const max_kept = 10_000
const page_size = 100

pub type History {
  pub readonly last_id: Int = 0,
  pub readonly events: store.Table<Int, Event> = store.Table(),
}

pub History is store.Tables

pub fn History.new() -> History { History {} }

// It has the newest 10,000 events, and no others.
pub spec fn History.has_newest(self) -> Bool {
  @last_id >= 0 and every id: Int {
    (@events.row(id) is not none) == (max(@last_id - 10_000, 0) < id <= @last_id)
  }
}

// No id has been taken back, and no earlier event that's still among the newest has been altered.
pub spec fn History.continues(self, earlier: History) -> Bool {
  @last_id >= earlier.last_id and (if earlier.has_newest() { @has_newest() }) and every id: Int {
    if @last_id - 10_000 < id <= earlier.last_id {
      identical(@events.row(id), earlier.events.row(id))
    }
  }
}

// Whether none of the events after this id has been dropped.
pub spec fn History.reaches(self, after: Int) -> Bool { 0 <= @last_id - after <= 10_000 }

// What the events after this id add to a tally of the cycle.
pub spec fn History.total(self, after: Int, tally: Tally, cycle: Int) -> Int {
  range_list(after, @last_id).sum(id => tally.of_event(cycle, @events.row(id + 1)))
}

pub fn History.add(edit self, take event: Event) {
  claim @last_id == old @last_id + 1 and @continues(old self)
  claim every after: Int, tally: Tally, cycle: Int {
    if @reaches(after) and after < @last_id {
      @total(after, tally, cycle)
        == (old self).total(after, tally, cycle) + tally.of_event(cycle, old event)
    }
  }

  if @last_id >= max_count { counters.are_full() }
  @last_id += 1
  @events.put(@last_id, event)
  if @last_id > max_kept { @events.remove(@last_id - max_kept) }
}

// Returns the next events after this id, each with its own.
pub fn History.page(self, after: Int) -> List<(Int, Event)> {
  if after > @last_id { fail Refusal.no_such_event }
  if after < @last_id - max_kept { fail Refusal.events_gone }
  @events.all().after(after).limit(page_size).to_list()
}
