#!/bin/bash
# Runs the built server on real sockets and a real disk. The test runner sets PROGRAM and PORT.
set -e
trap 'kill "$pid" 2> /dev/null || true' EXIT

# Opens a connection as file descriptor 3.
connect() { exec 3<> "/dev/tcp/127.0.0.1/$PORT"; }

start_server() {
  "$PROGRAM" --listen "127.0.0.1:$PORT" "$@" &
  pid=$!
  for _ in $(seq 100); do
    (connect) 2> /dev/null && break
    sleep 0.1
  done
  connect
}

crash_server() {
  kill -9 "$pid"
  wait "$pid" 2> /dev/null || true
}

ask() {
  printf '%s\n' "$1" >&3
  read -r -t 20 reply <&3 || reply='no reply'
}

# Sends the request $1, and exits with an error unless the reply matches the pattern $2.
expect_reply() {
  ask "$1"
  [[ $reply == $2 ]] || { echo "$1 gave $reply"; exit 1; }
}

start_server
expect_reply 'LOAD towel 600 300' OK
crash_server
start_server
expect_reply DRUM 'OK *"name":"towel"*'

kill "$pid"
wait "$pid" || { echo "the server didn't exit cleanly on SIGTERM"; exit 1; }
