#!/bin/bash
# Fills the smallest memory limit with receipts, and then ends a cycle in each way that one can end.
# The test runner sets PROGRAM.
set -e
trap 'kill "$server_PID" 2> /dev/null || true' EXIT

# $1 is the memory limit, and $2 the speed.
restart_server() {
  if [ -n "$server_PID" ]; then kill "$server_PID"; wait; fi
  coproc server { STET_MEMORY=$1 exec "$PROGRAM" --listen 127.0.0.1:0 --speed "$2"; }
  read -r listening <&"${server[0]}"
  exec 3<> "/dev/tcp/127.0.0.1/${listening##*:}"
}

ask() {
  printf '%s\n' "$1" >&3
  read -r -t 20 reply <&3 || reply='no reply'
}

# Sends the request $1, and exits with an error unless the reply matches the pattern $2.
expect_reply() {
  ask "$1"
  [[ $reply == $2 ]] || { echo "$1 gave $reply"; exit 1; }
}

expect_ok() {
  for request; do expect_reply "$request" 'OK*'; done
}

# Cycles are sent 500 at a time, until none of those starts.
restart_server 16M 0
expect_ok CLOSE
for _ in $(seq 100); do
  printf 'START ann spin 0\nADVANCE 600\n%.0s' $(seq 500) >&3
  timeout 60 head -n 1000 <&3 | paste - - > replies
  ended=$(cut -f 2 replies | grep -c ^OK || true)
  [ "$ended" = 500 ] || { echo "only $ended of 500 cycles could end"; exit 1; }
  grep -q ^OK replies || break
done
expect_reply 'START ann spin 0' 'ERR not_saved'
expect_reply 'START bo spin 0' 'ERR not_saved'
expect_reply OPEN OK
expect_reply 'START ann spin 0' 'ERR door_open'

# Starts a cycle with memory to spare, and leaves it running without, at the speed $1.
run_short_of_memory() {
  restart_server 64M 0
  expect_ok 'POWER on' 'PART inlet ok' CLOSE 'START ann rinse 0'
  restart_server 16M "$1"
}

for ending in 'ADVANCE 86400' 'CANCEL,ADVANCE 100' 'POWER off,RELEASE' 'PART inlet dead,ADVANCE 900'; do
  run_short_of_memory 0
  IFS=, read -r -a requests <<< "$ending"
  expect_ok "${requests[@]}" OPEN
done

run_short_of_memory 3600
for _ in $(seq 200); do
  ask OPEN
  [[ $reply == OK ]] && break
  sleep 0.1
done
expect_reply OPEN OK
