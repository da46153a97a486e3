#!/bin/bash
# Runs the built server on real sockets and a real disk. The test runner sets PROGRAM and PORT.
set -e
trap 'kill "$pid" 2> /dev/null || true' EXIT

# Opens a connection as file descriptor 3.
connect() { exec 3<> "/dev/tcp/127.0.0.1/$PORT"; }

start_server() {
  "$PROGRAM" --listen "127.0.0.1:$PORT" "$@" &
  pid=$!
  for _ in $(seq 100); do
    (connect) 2> /dev/null && break
    sleep 0.1
  done
  connect
}

crash_server() {
  kill -9 "$pid"
  wait "$pid" 2> /dev/null || true
}

ask() {
  printf '%s\n' "$1" >&3
  read -r -t 20 reply <&3 || reply='no reply'
}

# Sends the request $1, and exits with an error unless the reply matches the pattern $2.
expect_reply() {
  ask "$1"
  [[ $reply == $2 ]] || { echo "$1 gave $reply"; exit 1; }
}

# The largest load, on the longest program, with a crash in the middle of the wash.
start_server --speed 0
for _ in $(seq 100); do expect_reply 'LOAD a-name-that-takes-all-32-letters 120 250' OK; done
expect_reply 'LOAD sock 1 0' 'ERR drum_full'
expect_reply CLOSE OK
expect_reply 'START ann hot 200' 'OK 1'
expect_reply 'ADVANCE 5000' 'OK 5000'
crash_server
start_server --speed 0
expect_reply OPEN 'ERR door_locked'
expect_reply STATUS 'OK {"now":5000,*"celsius":60,*"stage":"wash"*'
expect_reply 'ADVANCE 86400' 'OK 91400'
expect_reply 'RECEIPT 1' 'OK *"state":"finished"*"extra_rinse":*"sensed_load_grams":15000,*'
expect_reply DRUM 'OK {"garments":*}]}'

# The longest page of events, and a wait that another caller ends.
expect_reply 'EVENTS 0' 'OK {"events":?{"id":1,*},{"id":100,*"absorbency":250}],"last_event":*}'
last=${reply##*:}
last=${last%\}}
expect_reply "EVENTS $last 1" "OK {\"events\":??,\"last_event\":$last}"
(sleep 0.3; connect; expect_reply 'PART inlet weak' OK) &
expect_reply "EVENTS $last 60" 'OK {"events":?{*"kind":"part",*"condition":"weak"}],*'
wait $!

# The caller's own next request ends a wait too.
printf 'EVENTS %s 60\n' $((last + 1)) >&3
sleep 0.3
expect_reply 'ADVANCE 0' 'OK {"events":??,*'
read -r -t 20 reply <&3
[[ $reply == 'OK 91400' ]] || { echo "the request behind a wait gave $reply"; exit 1; }

code=0
timeout 20 "$PROGRAM" --listen 127.0.0.1:0 || code=$?
[ $code = 3 ] || { echo "a second server on the same data exited with $code"; exit 1; }

# With the clock running, a cycle ends without being pushed.
crash_server
start_server --speed 3600
expect_reply 'START bo spin 0' 'OK 2'
for _ in $(seq 200); do
  ask 'RECEIPT 2'
  [[ $reply == OK* ]] && break
  sleep 0.1
done
expect_reply TOTALS 'OK *"ann":{"cycles":1,*"bo":{"cycles":1,*'

# The largest load is released after a day without power, and stays so through a crash.
crash_server
start_server --speed 0
expect_reply 'START cy spin 0' 'OK 3'
expect_reply 'ADVANCE 70' 'OK *'
expect_reply 'POWER off' OK
expect_reply RELEASE 'ERR door_locked'
expect_reply 'ADVANCE 86400' 'OK *'
expect_reply RELEASE OK
crash_server
start_server --speed 3600
expect_reply 'RECEIPT 3' 'OK *"state":"canceled"*"remaining_seconds":0,*"stopped_early":-430}*'
expect_reply OPEN OK

# A wait doesn't hold up a shutdown.
ask STATUS
last=${reply##*:}
printf 'EVENTS %s 60\n' "${last%\}}" >&3
sleep 0.3
kill "$pid"
read -r -t 20 reply <&3 || reply='no reply'
[[ $reply == 'OK {"events":[],'* ]] || { echo "a wait gave $reply at shutdown"; exit 1; }
wait "$pid" || { echo "the server didn't exit cleanly on SIGTERM"; exit 1; }
