// These tests run the real main on a simulated network, disk and clock.
import json
import tasks
import server/scenarios {
  checkpoint, close, DiskFault, kill, power_loss, send_sigterm, set_disk_fault, start, wait,
  write_bytes,
}

with scenarios

fn with_server_at(speed: Int, scenario: fn()) {
  scenarios.run(main, settings: ["--listen", "127.0.0.1:8090", "--speed", "{speed}"], scenario)
}

// This server's clock only moves for ADVANCE.
fn with_server(scenario: fn()) { with_server_at(0, scenario) }

// Sends the text, which may be empty, on the named connection, which stays open. Returns what
// arrives within the limit, which may be nothing.
fn listen(connection: Str, text: Str, limit: Duration) -> Text {
  write_bytes(connection, text, limit).bytes().utf8_lossy().trim_end()
}

fn send(connection: Str, request: Str) -> Text { listen(connection, "{request}\n", 10s) }

// Each command has to get `OK`. Only a start or an advance has a number after that.
fn send_all(connection: Str, commands: [Str]) {
  for command in commands {
    (word, number) = send(connection, command).cut(' ')
    expect word == "OK" and (number is not none) == (command.cut(' ').0 is "START" | "ADVANCE")
  }
}

test "what was loaded is still there after the server loses power" {
  with_server(() => {
    expect send("before", "LOAD towel 600 300") == "OK"
    power_loss()
    start([])
    expect send("after", "DRUM").contains(`"name":"towel","grams":600,"absorbency":300`)
  })
}

test "wet laundry is sensed in full after the server is killed between cycles" {
  with_server(() => {
    for _ in 0..30 { send_all("before", ["LOAD t 200 250"]) }
    send_all("before", ["CLOSE", "START ann cotton 60", "ADVANCE 200", "CANCEL", "ADVANCE 200"])
    kill()
    start([])
    send_all("after", ["START ann cotton 0", "ADVANCE 25200"])

    receipt = send("after", "RECEIPT 2")
    expect receipt.contains(`"sensed_load_grams":7500,`) and receipt.contains(`"load_size":749`)
    expect not receipt.contains("slow_heat")
  })
}

test "a command that can't be saved says so, and changes nothing" {
  with_server(() => {
    set_disk_fault(:full)
    expect send("ann", "LOAD towel 600 300") == "ERR not_saved"
    expect send("ann", "DRUM") == `OK {"garments":[]}`
  })
}

// Does what README.md says to do after `maybe_saved` or no reply, and returns the query's reply.
fn look_after_doubt(connection: Str, query: Str) -> Text {
  while not send(connection, "ADVANCE 0").starts_with("OK") { wait(1s) }
  send(connection, query)
}

test "a caller who gives up waiting for a slow disk doesn't load their towel twice" {
  with_server(() => {
    set_disk_fault(:slow(5s))
    expect listen("ann", "LOAD towel 600 300\n", 1s) == ""
    if not look_after_doubt("ann-again", "DRUM").contains("towel") {
      _ = send("ann-again", "LOAD towel 600 300")
    }

    wait(20s)
    expect send("bo", "DRUM").count("towel") == 1
  })
}

test "whatever kept a command from being confirmed, what its caller then sees is final" {
  with_server(() => {
    expect send("ann", "CLOSE") == "OK"
    set_disk_fault(each(DiskFault.slow(5s), :error, :full))
    reply = listen("ann", each("OPEN\n", "START ann quick 0\n", "ADVANCE 1000\n"), 1s)
    expect not reply.starts_with("OK")
    set_disk_fault(:ok)

    seen = look_after_doubt("ann-again", "STATUS")
    wait(20s)
    expect send("bo", "STATUS") == seen
    if each(false, true) { power_loss() } else { kill() }
    start([])
    expect send("cy", "STATUS") == seen
  })
}

test "a line that isn't a command closes the connection, and the lines after it aren't run" {
  with_server(() => {
    reply = write_bytes("stranger", "HELLO\nLOAD sock 30 100\n", 1s)
    expect reply.bytes() == "ERR unknown_command\n"
    expect reply.is_closed()
    expect send("ann", "DRUM") == `OK {"garments":[]}`
  })
}

test "a line that's too long closes the connection" {
  with_server(() => {
    reply = write_bytes("ann", "LOAD {"x".repeat(300)} 1 1\n", 1s)
    expect reply.bytes() == "ERR line_too_long\n"
    expect reply.is_closed()
  })
}

test "a line may have 256 bytes, not counting its LF or CRLF" {
  with_server(() => {
    ending = each("\n", "\r\n")
    expect listen("ann", "{"CLOSE".pad_end(256)}{ending}", 1s) == "OK"
    expect listen("ann", "{"CLOSE".pad_end(257)}{ending}", 1s) == "ERR line_too_long"
  })
}

test "a line that isn't finished within 30 seconds closes the connection, with no reply" {
  with_server(() => {
    expect not write_bytes("ann", "CLO", 29s).is_closed()
    reply = write_bytes("ann", "", 2s)
    expect reply.is_closed() and reply.bytes().is_empty()
  })
}

test "when three roommates start at once, just one gets the machine" {
  with_server(() => {
    simulate(only: [], () => {
      expect send("ann", "CLOSE") == "OK"
      replies = tasks.map(["ann", "bo", "cy"], name => send(name, "START {name} quick 30"))
      expect replies.sorted() == ["ERR busy", "ERR busy", "OK 1"]
    })
  })
}

test "when one roommate opens the door as another starts, just one of them succeeds" {
  with_server(() => {
    simulate(only: [], () => {
      expect send("ann", "CLOSE") == "OK"
      (started, opened) =
        tasks.all(() => send("ann", "START ann quick 30"), () => send("bo", "OPEN"))
      expect (started, opened) is ("OK 1", "ERR door_locked") | ("ERR door_open", "OK")
    })
  })
}

// This runs many times, each with a different fault inside `simulate`: a crash, a power loss, a
// full disk or a failed sync, at each write and sync in turn.
test "whatever fails as a cycle ends, it's charged once, and a confirmed advance is kept" {
  with_server(() => {
    send_all("ann", ["CLOSE", "START ann rinse 0", "ADVANCE 200"])

    reply = simulate(() => send("ann", "ADVANCE 1000"))
    if look_after_doubt("bo", "STATUS").starts_with(`OK {"now":200,`) {
      expect reply != "OK 1200" and send("bo", "OPEN") == "ERR door_locked"
      expect send("bo", "ADVANCE 1000") == "OK 1200"
    } else {
      expect reply != "ERR not_saved"
    }

    expect send("bo", "STATUS").starts_with(`OK {"now":1200,`)
    expect send("bo", "TOTALS").contains(`"ann":{"cycles":1,"used":{"water_ml":12000,`)
  })
}

test "when several clients advance at once, each second passes once" {
  with_server(() => {
    simulate(only: [], () => {
      send_all("ann", ["CLOSE", "START ann rinse 0"])

      replies = tasks.map_index(3, i => send("client-{i}", "ADVANCE 1000"))
      expect replies.sorted() == ["OK 1000", "OK 2000", "OK 3000"]
      expect send("ann", "TOTALS").contains(`"ann":{"cycles":1,"used":{"water_ml":12000,`)
    })
  })
}

// ## Releasing the door in a power cut

test "a released cycle is charged once, and doesn't resume after a crash or with the power" {
  with_server(() => {
    send_all("before", [
      "LOAD jeans 700 150",
      "LOAD towel 600 300",
      "LOAD shirt 200 150",
      "CLOSE",
      "START ann cotton 250",
      "ADVANCE 4000",
      "POWER off",
      "ADVANCE 600",
      "RELEASE",
      "OPEN",
      "UNLOAD",
    ])

    if each(false, true) { power_loss() } else { kill() }
    start([])
    send_all("after", ["POWER on", "ADVANCE 7200"])
    expect send("after", "STATUS").contains(`"cycle":null`)

    receipt = send("after", "RECEIPT 1")
    expect receipt.contains(`"state":"canceled"`) and receipt.contains(`"finish_at":4600,`)
    expect receipt.contains(
      `"delays":{"load_size":-517,"extra_rinse":294,"retumble":75,"power_cut":983,`
        + `"stopped_early":-610}`
    )

    used = `{"water_ml":50800,"energy_joules":1455872}`
    expect send("after", "TOTALS").replace(used, "USED")
      == `OK {"meters":USED,"running":{"water_ml":0,"energy_joules":0},`
        + `"roommates":{"ann":{"cycles":1,"used":USED}}}`
    expect send("after", "EVENTS 35").replace(used, "USED")
      == `OK {"events":[{"id":36,"at":4600,"kind":"door","meters":USED,"door":"open"},`
        + `{"id":37,"at":4600,"kind":"unloaded","meters":USED,"garments":3},`
        + `{"id":38,"at":4600,"kind":"power","meters":USED,"has_power":true}],"last_event":38}`
  })
}

// This leaves the drum still, and the history at 9 events.
fn cut_power_in_a_spin() {
  send_all("ann", ["CLOSE", "START ann spin 0", "ADVANCE 200", "POWER off", "ADVANCE 3600"])
}

const one_released_spin = `"ann":{"cycles":1,"used":{"water_ml":0,"energy_joules":46460}}`

test "when three roommates release at once, the cycle ends once, and a follower hears of it" {
  with_server(() => {
    simulate(only: [], () => {
      cut_power_in_a_spin()
      (heard, replies) = tasks.all(
        () => send("follower", "EVENTS 9 5"),
        () => tasks.map(["ann", "bo", "cy"], name => send(name, "RELEASE")),
      )
      expect replies == ["OK", "OK", "OK"]
      expect heard.ends_with(`"last_event":14}`) and send("ann", "EVENTS 9") == heard
      expect send("ann", "TOTALS").contains(one_released_spin)
    })
  })
}

test "when the power comes back as a roommate releases, the cycle either ends or resumes" {
  with_server(() => {
    simulate(only: [], () => {
      cut_power_in_a_spin()
      (released, restored) = tasks.all(() => send("ann", "RELEASE"), () => send("bo", "POWER on"))
      expect restored == "OK" and send("ann", "ADVANCE 600") == "OK 4400"
      receipt = json.parse(send("ann", "RECEIPT 1").trim_prefix("OK "))
      expect (released, receipt.at("state").text(), receipt.at("finish_at").int()) is (
        "OK",
        "canceled",
        3_800,
      ) | ("ERR door_locked", "finished", 4_230)
    })
  })
}

test "whatever fails in a release, the door, the receipt and the events are saved together" {
  with_server(() => {
    cut_power_in_a_spin()
    reply = simulate(() => send("ann", "RELEASE"))
    status = look_after_doubt("bo", "STATUS")
    if send("bo", "RECEIPT 1").starts_with("OK") {
      expect reply != "ERR not_saved"
      expect status.contains(`"door":"closed"`) and status.ends_with(`null,"last_event":14}`)
    } else {
      expect reply != "OK"
      expect status.contains(`"door":"locked"`) and status.ends_with(`}},"last_event":9}`)
    }

    expect send("bo", "RELEASE") == "OK" and send("bo", "STATUS").ends_with(`"last_event":14}`)
    expect send("bo", "TOTALS").contains(one_released_spin)
  })
}

// ## The running clock

fn simulated_now(connection: Str) -> Int {
  json.parse(send(connection, "STATUS").trim_prefix("OK ")).at("now").int()
}

test "a cycle runs by itself at the speed that was asked for, even on a slow disk" {
  with_server_at(60, () => {
    send_all("ann", ["CLOSE", "START ann spin 0"])
    set_disk_fault(:slow(100ms))
    before = simulated_now("ann")
    wait(20s)
    expect simulated_now("ann") - before == 20 * 60
    expect send("ann", "RECEIPT 1").contains(`"state":"finished"`)
  })
}

test "the clock stands still while the disk is full, and then carries on" {
  with_server_at(1, () => {
    set_disk_fault(:full)
    before = simulated_now("ann")
    wait(30s)
    expect simulated_now("ann") == before
    set_disk_fault(:ok)
    wait(5s)
    expect simulated_now("ann") == before + 5
  })
}

test "the clock doesn't make up the time that the disk hung for" {
  with_server_at(1, () => {
    before = simulated_now("ann")
    set_disk_fault(:slow(20s))
    wait(10s)
    set_disk_fault(:ok)
    wait(20s)

    // The step that hung was due after 1 s, and ends after 21 s. Then come those of 21 s to 30 s.
    expect simulated_now("ann") == before + 1 + 10
  })
}

type RunningSpeed = Int where 1 <= it <= 3_600
type SyncMs = Int where 1 <= it <= 90_000
type TroubleSeconds = Int where 2 <= it <= 20
type Trouble = full | slow(SyncMs)
type Troubles = List<(Trouble, TroubleSeconds)> where 1 <= it.size <= 3

// Looks at the clock about once a second. Between two looks it may gain a step for each second,
// one for a part of a second, and one that was waiting to be saved.
fn watch_clock(speed: Int, looks: Int) {
  var looked_at = checkpoint().at, now = simulated_now("ann")
  for _ in 0..looks {
    wait(1s)
    (earlier_at, earlier) = (looked_at, now)
    looked_at = checkpoint().at
    now = simulated_now("ann")
    expect now - earlier <= ((checkpoint().at - earlier_at) / 1_000 + 2) * speed
  }
}

test "whatever holds up the disk, the clock never races, and it gets going again" (
  speed: RunningSpeed,
  troubles: Troubles,
) {
  set_time_limit(120s)
  with_server_at(speed, () => {
    for (trouble, seconds) in troubles {
      match trouble {
        :full => set_disk_fault(:full)
        :slow(ms) => set_disk_fault(:slow(1ms * ms))
      }

      watch_clock(speed, looks: seconds)
    }

    set_disk_fault(:ok)
    before = simulated_now("ann")
    watch_clock(speed, looks: 40)
    expect simulated_now("ann") > before
  })
}

test "the door is still locked after the server loses power in a spin" {
  with_server_at(1, () => {
    send_all("before", ["CLOSE", "START ann spin 0", "ADVANCE 200"])
    power_loss()
    start([])
    expect send("after", "STATUS").contains(`"door":"locked","rpm":1400`)
    expect send("after", "OPEN") == "ERR door_locked"
  })
}

test "a shutdown doesn't wait for the clock, or for an idle client" {
  with_server_at(1, () => {
    expect send("ann", "CLOSE") == "OK"
    since = checkpoint()
    send_sigterm()
    expect since.exit_codes() == [0] and checkpoint().at - since.at < 1_000
  })
}

// ## Following the history

const door_closed = `OK {"events":[{"id":1,"at":10,"kind":"door",`
  + `"meters":{"water_ml":0,"energy_joules":0},"door":"closed"}],"last_event":1}`

test "callers wait for an event without holding up another, and all get it at once" {
  with_server(() => {
    for name in ["ann", "bo"] { expect listen(name, "EVENTS 0 30\n", 1s) == "" }
    expect listen("cy", "STATUS\n", 10ms).starts_with("OK")
    expect listen("cy", "ADVANCE 10\n", 10ms) == "OK 10"
    expect listen("cy", "CANCEL\n", 10ms) == "ERR not_running"
    for name in ["ann", "bo"] { expect listen(name, "", 1s) == "" }

    // This is sooner than a wait that only looked now and then would notice.
    (ann, bo, cy) = tasks.all(
      () => listen("ann", "", 10ms),
      () => listen("bo", "", 10ms),
      () => listen("cy", "CLOSE\n", 10ms),
    )
    expect ann == door_closed and bo == door_closed and cy == "OK"
    expect listen("ann", "EVENTS 0 30\n", 10ms) == door_closed
    expect listen("ann", "EVENTS 2 30\n", 10ms) == "ERR no_such_event"
    expect listen("ann", "EVENTS 1 0\n", 10ms) == `OK {"events":[],"last_event":1}`
  })
}

test "a wait ends with an empty list when its time is up, however often the clock is saved" {
  seconds = each(1, 60)
  with_server_at(each(0, 1), () => {
    expect listen("ann", "EVENTS 0 {seconds}\n", 1s * seconds - 10ms) == ""
    expect listen("ann", "", 20ms) == `OK {"events":[],"last_event":0}`
    expect send("ann", "CLOSE") == "OK"
  })
}

const no_events = `OK {"events":[],"last_event":0}`

test "a wait doesn't hold back earlier replies, and part of a line ends it, however late" {
  with_server(() => {
    expect listen("ann", "ADVANCE 10\nEVENTS 0 60\n", 1s) == "OK 10"
    wait(50s)
    expect listen("ann", "RECEI", 10ms) == no_events
    wait(20s)
    expect send("bo", "CLOSE") == "OK"
    expect listen("ann", "PT 1\nEVENTS 0 60\nOPEN\n", 1s)
      == "ERR no_such_receipt\n{door_closed}\nOK"
  })
}

test "a request that follows a wait ends it, and both are answered at once" {
  with_server(() => {
    is_together = each(false, true)
    if not is_together { expect listen("ann", "EVENTS 0 60\n", 1s) == "" }
    first = if is_together { "EVENTS 0 60\n" } else { "" }
    expect listen("ann", "{first}LOAD towel 600 300\n", 10ms) == "{no_events}\nOK"
  })
}

test "a caller who gives up on a command behind a wait doesn't load their towel twice" {
  with_server(() => {
    _ = listen("ann", "EVENTS 0 60\nLOAD towel 600 300\n", 2s)
    close("ann")
    if not look_after_doubt("ann-again", "DRUM").contains("towel") {
      _ = send("ann-again", "LOAD towel 600 300")
    }

    wait(70s)
    expect send("bo", "DRUM").count("towel") == 1
  })
}

// None of these makes an event, so only what follows a wait can end it.
table Asked | line: Str {
  waiting   | "EVENTS 0 60\n"
  command   | "ADVANCE 1\n"
  query     | "RECEIPT 1\r\n"
}

type Requests = List<Asked> where it.size <= 6
type PieceSize = Int where 1 <= it <= 40
type PieceSizes = List<PieceSize> where 1 <= it.size <= 4

// The replies that are due once so many bytes of these requests have been sent.
fn replies_due(requests: [Asked], sent: Int) -> Text {
  var replies = "", end = 0, now = 0
  for request in requests {
    end += request.line.size
    if end > sent or end == sent and request is :waiting { break }
    if request is :command { now += 1 }
    replies += match request {
      :waiting => "{no_events}\n"
      :command => "OK {now}\n"
      :query => "ERR no_such_receipt\n"
    }
  }

  replies
}

test "however requests are split up, each is answered at once, unless it's a wait that came last" (
  requests: Requests,
  sizes: PieceSizes,
) {
  set_time_limit(120s)
  with_server(() => {
    text = requests.map(request => request.line).join("")
    var sent = 0, pieces = 0, heard = List<u8>()
    while sent < text.size {
      piece = text[sent..].first_bytes(sizes[pieces % sizes.size])
      heard.append(write_bytes("ann", piece, 100ms).bytes())  // Time to save a few commands.
      sent += piece.size
      pieces += 1
      expect heard.utf8_lossy() == replies_due(requests, sent)
    }
  })
}

// Sends the text and closes the sending side. Returns all that comes back, and the seconds it took.
fn send_and_half_close(text: Str) -> (Text, Int) {
  :ok(socket) = Net.connect("127.0.0.1", 8090) else panic("the server is listening")
  began = Clock.monotonic()
  expect Net.write(socket, text) is :sent
  Net.shutdown(socket)
  var received = List<u8>()
  while Net.read(socket, edit received, 4_096) is :ok(_) {}
  (received.utf8_lossy().trim_end(), (Clock.monotonic() - began).seconds())
}

test "closing only the sending side doesn't end a wait, whatever others ask meanwhile" {
  with_server(() => {
    expect send("bo", "LOAD towel 600 300") == "OK"
    (heard, _) = tasks.all(
      () => send_and_half_close("EVENTS 1 2\n"),
      () => {
        wait(1s)
        send("bo", "STATUS")
      },
    )
    expect heard == (`OK {"events":[],"last_event":1}`, 2)
  })
}

test "a caller who has closed their sending side is still woken by an event" {
  with_server(() => {
    expect send("bo", "ADVANCE 10") == "OK 10"
    (heard, _) = tasks.all(
      () => send_and_half_close("EVENTS 0 60\n"),
      () => {
        wait(45s)
        send("bo", "CLOSE")
      },
    )
    expect heard == (door_closed, 45)
  })
}

test "the running clock ends a wait, and tells what ADVANCE would" {
  with_server_at(7, () => {
    send_all("ann", ["CLOSE", "START ann spin 0"])
    expect send("ann", "EVENTS 4 60").contains(`[{"id":5,"at":54,"kind":"stage",`)
    wait(70s)
    expect send("ann", "EVENTS 7").starts_with(
      `OK {"events":[{"id":8,"at":484,"kind":"ended",`
        + `"meters":{"water_ml":0,"energy_joules":133260},"cycle":1,"state":"finished"},`
    )
  })
}

test "a shutdown ends a wait with an empty list, and isn't held up by it" {
  with_server(() => {
    expect listen("ann", "EVENTS 0 60\nEVENTS 0 60\n", 1s) == no_events
    expect listen("bo", "EVENTS 0 60\n", 1s) == ""
    since = checkpoint()
    send_sigterm()
    expect since.exit_codes() == [0] and checkpoint().at - since.at < 1_000
    for name in ["ann", "bo"] { expect listen(name, "", 1s) == no_events }
  })
}

test "events are the same after a crash, and a power cut that spans one is told in full" {
  with_server(() => {
    send_all("before", ["CLOSE", "START ann spin 0", "ADVANCE 200", "POWER off", "ADVANCE 86400"])

    events = send("before", "EVENTS 0")
    if each(false, true) { power_loss() } else { kill() }
    start([])
    expect send("after", "EVENTS 0") == events and events.ends_with(`"last_event":9}`)
    send_all("after", ["POWER off", "POWER on"])
    expect send("after", "EVENTS 10")
      .ends_with(`"reason":"power_cut","seconds":86400,"finish_at":87030}],"last_event":11}`)
  })
}

test "an event isn't told while it's still being saved, or if it couldn't be" {
  with_server(() => {
    expect send("ann", "ADVANCE 10") == "OK 10"
    expect listen("bo", "EVENTS 0 60\n", 1s) == ""
    set_disk_fault(:full)
    expect send("ann", "LOAD sock 40 200") == "ERR not_saved"
    set_disk_fault(:slow(5s))
    expect listen("ann", "CLOSE\n", 1s) == "" and listen("bo", "", 1s) == ""
    expect send("cy", "EVENTS 0") == `OK {"events":[],"last_event":0}`
    expect send("cy", "STATUS").ends_with(`"last_event":0}`)
    expect listen("bo", "", 30s) == door_closed
  })
}

test "whatever fails as a cycle ends, it's saved with its events, and what was told stays true" {
  with_server(() => {
    send_all("ann", ["CLOSE", "START ann spin 0", "ADVANCE 400"])

    (heard, _) =
      simulate(() => tasks.all(() => send("bo", "EVENTS 7 2"), () => send("ann", "ADVANCE 100")))
    has_ended = look_after_doubt("cy", "RECEIPT 1").starts_with("OK")
    events = send("cy", "EVENTS 7")
    expect events.ends_with(if has_ended { `"last_event":9}` } else { `"last_event":7}` })
    if heard.contains("ended") { expect events == heard }
  })
}

// Follows the history as README.md says to, and returns the ids and the names of what was loaded.
fn follow_loads(connection: Str, count: Int) -> List<(Int, Text)> {
  var loads = List<(Int, Text)>()
  while loads.size < count {
    reply = json.parse(send(connection, "EVENTS {loads.last()?.0 else 0} 5").trim_prefix("OK "))
    for event in reply.at("events").items() {
      loads.push((event.at("id").int(), event.at("name").text()))
    }
  }

  loads
}

test "when roommates act at once, every follower hears of each act once, in the same order" {
  with_server(() => {
    simulate(only: [], () => {
      names: List<Text> = ["ann", "bo", "cy"]
      (first, second, _) = tasks.all(
        () => follow_loads("first", 3),
        () => follow_loads("second", 3),
        () => tasks.map(names, name => send(name, "LOAD {name} 40 200")),
      )
      expect first == second and first.map(load => load.0) == [1, 2, 3]
      expect first.map(load => load.1).sorted() == names
    })
  })
}
