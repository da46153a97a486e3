#!/bin/bash
# Fills the smallest memory limit with receipts, and then ends a cycle in each way that one can end.
# The test runner sets PROGRAM.
source "$(dirname "$0")/client.sh"

# Cycles are sent 500 at a time, until none of those starts.
STET_MEMORY=16M start_server --speed 0
expect_ok CLOSE
for _ in $(seq 100); do
  printf 'START ann spin 0\nADVANCE 600\n%.0s' $(seq 500) >&3
  timeout 60 head -n 1000 <&3 | paste - - > replies
  ended=$(cut -f 2 replies | grep -c ^OK || true)
  [ "$ended" = 500 ] || fail "only $ended of 500 cycles could end"
  grep -q ^OK replies || break
done
expect_reply 'START ann spin 0' 'ERR not_saved'
expect_reply 'START bo spin 0' 'ERR not_saved'
expect_reply OPEN OK
expect_reply 'START ann spin 0' 'ERR door_open'

# Starts a cycle with memory to spare, and leaves it running without, at the speed $1.
run_short_of_memory() {
  STET_MEMORY=64M start_server --speed 0
  expect_ok 'POWER on' 'PART inlet ok' CLOSE 'START ann rinse 0'
  STET_MEMORY=16M start_server --speed "$1"
}

for ending in 'ADVANCE 86400' 'CANCEL,ADVANCE 100' 'POWER off,RELEASE' 'PART inlet dead,ADVANCE 900'; do
  run_short_of_memory 0
  IFS=, read -r -a requests <<< "$ending"
  expect_ok "${requests[@]}" OPEN
done

run_short_of_memory 3600
await_reply OPEN OK
