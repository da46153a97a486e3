#!/bin/bash
# Fills 32 MB with receipts, and checks that only a start is refused. It syncs the disk some 300,000
# times, so it isn't in the gate. After `stet build`, run it from the project's top.
set -e
data=$(mktemp -d)
trap 'kill "$server_PID"; wait; rm -r "$data"' EXIT

# $1 is the washer's folder, and $2 the memory limit.
start_server() {
  if [ -n "$server_PID" ]; then kill "$server_PID"; wait; fi
  coproc server { STET_MEMORY=$2 exec tmp/main --listen 127.0.0.1:0 --speed 0 --data "$data/$1"; }
  read -r listening <&"${server[0]}"
  exec 3<> "/dev/tcp/127.0.0.1/${listening##*:}"
}

succeeds() {
  printf '%s\n' "$1" >&3
  read -r -t 20 reply <&3 || reply='no reply'
  [[ $reply == OK* ]]
}

expect_ok() {
  for request; do succeeds "$request" || { echo "$request gave $reply"; exit 1; }; done
}

# Ends each cycle with these requests, until a start is refused.
fill_memory() {
  expect_ok CLOSE
  for _ in $(seq 100000); do
    succeeds 'START ann spin 0' || break
    expect_ok "$@"
  done
  [[ $reply == 'ERR not_saved' ]] || { echo "the last start gave $reply"; exit 1; }
  expect_ok OPEN CLOSE
}

start_server advanced 32M
fill_memory 'ADVANCE 600'
start_server released 32M
fill_memory 'POWER off' RELEASE 'POWER on'

# Under this limit those receipts take 76% of the memory, so the rest has to use the store's reserve.
start_server released 64M
expect_ok 'START ann spin 0'
start_server released 27392K
for _ in $(seq 1000); do expect_ok 'POWER off' 'POWER on'; done
expect_ok 'ADVANCE 200' 'PART pump weak' CANCEL 'ADVANCE 600' OPEN
echo passed
