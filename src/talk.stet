// Handles one connection. A command gets its reply only once it's safely on disk, and a query sees
// only what's on disk.
import error
import net
import server/listener
import ./commands
import ./protocol
import ./queries
import ./refusal { Refusal }
import ./saving
import ./state { database }

const max_line_size = 256

// A shutdown doesn't interrupt a wait, so a wait looks for one this often.
const shutdown_check_interval = 200ms

pub const options: listener.Options = listener.Options {
  idle_timeout: 10m,
  request_read_timeout: 30s,
  shutdown_timeout: 4s,
}

pub fn handle_connection(edit connection: listener.Connection) {
  loop {
    connection.mark_idle()  // A shutdown doesn't wait for a connection that is between requests.
    line = connection.read_line(max_line_size)
    reply = respond(edit connection, line) catch e {
      match e {
        // The client may be speaking another protocol, so its later lines mustn't run as commands.
        Refusal(:unknown_command) => return connection.send("{Refusal.unknown_command.reply()}\n")
        Refusal(reason) => reason.reply()
        listener.EndReason(reason) => fail reason
        error.Error(failure) => {
          Log.line("can't save a change: {failure}")
          if failure.had_no_effect() { Refusal.not_saved.reply() } else { "ERR maybe_saved" }
        }
      }
    }

    connection.send("{reply}\n")
  }
}

fn respond(edit connection: listener.Connection, line: [u8]) -> Text {
  match protocol.parse(line) {
    :query(query) => {
      if query is :events(after, wait) { wait_for_event(edit connection, after, wait) }
      queries.run(database.state(), query)
    }
    :command(command) => saving.change(state => commands.run(edit state, command))
  }
}

// Waits for as long as `after` is the newest event that's saved, unless the peer sends more, the
// time is up or the server is shutting down. A peer that closes its side may still be reading, so
// that doesn't end the wait.
fn wait_for_event(edit connection: listener.Connection, after: Int, wait: Duration) {
  deadline = Clock.monotonic() + wait
  var may_send_more = true
  while database.state().history.last_id == after and not listener.is_draining() {
    left = deadline - Clock.monotonic()
    if left <= 0s { return }
    connection.flush()  // The replies to earlier requests may have been held back.
    news = database.watch(state => state.history.last_id != after) catch _ {
      fail listener.EndReason.aborted
    }

    timeout = min(left, shutdown_check_interval)
    if may_send_more {
      cause = connection.wait_for_input_or(news.key, timeout, () => news.is_due()) catch :closed {
        may_send_more = false
        continue
      }

      if cause is :input { return }
    } else {
      _ = connection.wait_for(news.key, timeout, () => news.is_due())
    }
  }
}

// The listener calls this whenever a connection ends, unless handle_connection returned normally.
pub fn send_goodbye(socket: net.Conn, reason: listener.EndReason) {
  match reason {
    :full => _ = Net.write(socket, "ERR too_many_connections\n")
    :too_long => _ = Net.write(socket, "ERR line_too_long\n")
    :draining | :idle | :stopped(_) | :closed | :aborted => {}
  }
}
