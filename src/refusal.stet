// Why a request was refused. Nothing has changed.
pub type Refusal =
  | unknown_command
  | bad_arguments  // There are too many or too few, or one is malformed or out of range.
  | drum_full      // The garment wouldn't fit.
  | door_open
  | door_closed
  | door_locked
  | no_power
  | busy  // A cycle is running.
  | not_running
  | no_such_receipt
  | no_such_event
  | events_gone   // Some that were asked for have been dropped.
  | records_full  // There's no room to record another cycle, or another roommate.
  | not_saved     // Memory is short, or the disk can't be written.

pub fn Refusal.reply(self) -> Text { "ERR {@name}" }
