// The newest events. Their ids count from 1, with no gaps.
import server/store
import ./counters { max_count }
import ./events { Event }
import ./refusal { Refusal }

const max_kept = 10_000
const page_size = 100

pub type History {
  pub readonly last_id: Int = 0,
  pub readonly events: store.Table<Int, Event> = store.Table(),
}

pub History is store.Tables

pub fn History.new() -> History { History {} }

pub fn History.add(edit self, take event: Event) {
  if @last_id >= max_count { counters.are_full() }
  @last_id += 1
  @events.put(@last_id, event)
  if @last_id > max_kept { @events.remove(@last_id - max_kept) }
}

// Returns the next events after this id, each with its own.
pub fn History.page(self, after: Int) -> List<(Int, Event)> {
  if after > @last_id { fail Refusal.no_such_event }
  if after < @last_id - max_kept { fail Refusal.events_gone }
  @events.all().after(after).limit(page_size).to_list()
}
