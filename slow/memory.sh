#!/bin/bash
# Fills 32 MB with receipts, and checks that only a start is refused. It syncs the disk some 300,000
# times, so it isn't in the gate. After `stet build`, run it from the project's top.
PROGRAM=tmp/main
source "$(dirname "$0")/../test/client.sh"
data=$(mktemp -d)
trap 'stop_server; rm -r "$data"' EXIT

limit_kb=32768

# The last step needs a limit under which the store only saves from its reserve. That's when the data
# takes from about 75% to 77% of the memory, so this aims for 76%. Filling stops 2 MB short of 70% of
# the first limit (src/saving.stet), so the data's size doesn't depend on a receipt's.
#
# If those figures change, find the range again by trying limits 128 KB apart. Below it this script
# fails. Above it, it passes even with `allow_when_full` taken out of src/saving.stet.
filled_kb=$((limit_kb * 70 / 100 - 2048))
reserve_limit_kb=$((filled_kb * 100 / 76))

# Ends each cycle with these requests, until a start is refused.
fill_memory() {
  expect_ok CLOSE
  for _ in $(seq 100000); do
    ask 'START ann spin 0'
    [[ $reply == OK* ]] || break
    expect_ok "$@"
  done
  check_reply 'the last start' 'ERR not_saved'
  expect_ok OPEN CLOSE
}

STET_MEMORY=${limit_kb}K start_server --speed 0 --data "$data/advanced"
fill_memory 'ADVANCE 600'
STET_MEMORY=${limit_kb}K start_server --speed 0 --data "$data/released"
fill_memory 'POWER off' RELEASE 'POWER on'

# One more cycle starts with memory to spare, and has to end on the reserve.
STET_MEMORY=64M start_server --speed 0 --data "$data/released"
expect_ok 'START ann spin 0'
STET_MEMORY=${reserve_limit_kb}K start_server --speed 0 --data "$data/released"
for _ in $(seq 1000); do expect_ok 'POWER off' 'POWER on'; done
expect_ok 'ADVANCE 200' 'PART pump weak' CANCEL 'ADVANCE 600' OPEN
echo passed
