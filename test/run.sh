#!/bin/bash
# Runs the built server on real sockets and a real disk. The test runner sets PROGRAM.
source "$(dirname "$0")/client.sh"

# The largest load, on the longest program, with a crash in the middle of the wash.
start_server --speed 0
for _ in $(seq 100); do expect_reply 'LOAD a-name-that-takes-all-32-letters 120 250' OK; done
expect_reply 'LOAD sock 1 0' 'ERR drum_full'
expect_reply CLOSE OK
expect_reply 'START ann hot 200' 'OK 1'
expect_reply 'ADVANCE 5000' 'OK 5000'
stop_server KILL
start_server --speed 0
expect_reply OPEN 'ERR door_locked'
expect_reply STATUS 'OK {"now":5000,*"celsius":60,*"stage":"wash"*'
expect_reply 'ADVANCE 86400' 'OK 91400'
expect_reply 'RECEIPT 1' 'OK *"state":"finished"*"extra_rinse":*"sensed_load_grams":15000,*'
expect_reply DRUM 'OK {"garments":*}]}'

# The longest page of events, and a wait that another caller ends.
expect_reply 'EVENTS 0' 'OK {"events":?{"id":1,*},{"id":100,*"absorbency":250}],"last_event":*}'
last=${reply##*:}
last=${last%\}}
expect_reply "EVENTS $last 1" "OK {\"events\":??,\"last_event\":$last}"
(sleep 0.3; connect; expect_reply 'PART inlet weak' OK) &
expect_reply "EVENTS $last 60" 'OK {"events":?{*"kind":"part",*"condition":"weak"}],*'
wait $!

# The caller's own next request ends a wait too.
send "EVENTS $((last + 1)) 60"
sleep 0.3
expect_reply 'ADVANCE 0' 'OK {"events":??,*'
receive
check_reply 'the request behind a wait' 'OK 91400'

code=0
timeout 20 "$PROGRAM" --listen 127.0.0.1:0 || code=$?
[ $code = 3 ] || fail "a second server on the same data exited with $code"

# With the clock running, a cycle ends without being pushed.
stop_server KILL
start_server --speed 3600
expect_reply 'START bo spin 0' 'OK 2'
await_reply 'RECEIPT 2' 'OK *'
expect_reply TOTALS 'OK *"ann":{"cycles":1,*"bo":{"cycles":1,*'

# The largest load is released after a day without power, and stays so through a crash.
stop_server KILL
start_server --speed 0
expect_reply 'START cy spin 0' 'OK 3'
expect_reply 'ADVANCE 70' 'OK *'
expect_reply 'POWER off' OK
expect_reply RELEASE 'ERR door_locked'
expect_reply 'ADVANCE 86400' 'OK *'
expect_reply RELEASE OK
stop_server KILL
start_server --speed 3600
expect_reply 'RECEIPT 3' 'OK *"state":"canceled"*"remaining_seconds":0,*"stopped_early":-430}*'
expect_reply OPEN OK

# A wait doesn't hold up a shutdown.
ask STATUS
last=${reply##*:}
send "EVENTS ${last%\}} 60"
sleep 0.3
stop_server
receive
check_reply 'a wait at shutdown' 'OK {"events":\[\],*'
[ $exit_code = 0 ] || fail "the server exited with $exit_code on SIGTERM"
