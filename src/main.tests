// These tests run the real main on a simulated network, disk and clock.
import tasks
import server/scenarios { power_loss, set_disk_fault, start, write_bytes }

with scenarios

fn with_server(scenario: fn()) {
  scenarios.run(main, settings: ["--listen", "127.0.0.1:8090"], scenario)
}

// Sends a request on the named connection, which stays open. Returns the reply, which is empty if
// there wasn't one.
fn send(connection: Str, request: Str) -> Text {
  write_bytes(connection, "{request}\n", 10s).bytes().utf8_lossy().trim_end()
}

test "what was loaded is still there after the server loses power" {
  with_server(() => {
    expect send("before", "LOAD towel 600 300") == "OK"
    power_loss()
    start([])
    expect send("after", "DRUM").contains(`"name":"towel","grams":600,"absorbency":300`)
  })
}

test "a command that can't be saved says so, and changes nothing" {
  with_server(() => {
    set_disk_fault(:full)
    expect send("ann", "LOAD towel 600 300") == "ERR not_saved"
    expect send("ann", "DRUM") == `OK {"garments":[]}`
  })
}

test "a line that isn't a command closes the connection, and the lines after it aren't run" {
  with_server(() => {
    reply = write_bytes("stranger", "HELLO\nLOAD sock 30 100\n", 1s)
    expect reply.bytes() == "ERR unknown_command\n"
    expect reply.is_closed()
    expect send("ann", "DRUM") == `OK {"garments":[]}`
  })
}

test "a line that's too long closes the connection" {
  with_server(() => {
    reply = write_bytes("ann", "LOAD {"x".repeat(300)} 1 1\n", 1s)
    expect reply.bytes() == "ERR line_too_long\n"
    expect reply.is_closed()
  })
}

test "when three roommates start at once, just one gets the machine" {
  with_server(() => {
    simulate(only: [], () => {
      expect send("ann", "CLOSE") == "OK"
      replies = tasks.map(["ann", "bo", "cy"], name => send(name, "START {name} quick 30"))
      expect replies.sorted() == ["ERR busy", "ERR busy", "OK 1"]
    })
  })
}

test "when one roommate opens the door as another starts, just one of them succeeds" {
  with_server(() => {
    simulate(only: [], () => {
      expect send("ann", "CLOSE") == "OK"
      (started, opened) =
        tasks.all(() => send("ann", "START ann quick 30"), () => send("bo", "OPEN"))
      expect (started, opened) is ("OK 1", "ERR door_locked") | ("ERR door_open", "OK")
    })
  })
}
