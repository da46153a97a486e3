#!/bin/bash
# Fills a small memory limit with receipts, and checks that the history still refuses no command.
# It syncs the disk some 120,000 times, so it isn't in the gate. After `stet build`, run it from the
# project's top.
set -e
data=$(mktemp -d)
coproc server { STET_MEMORY=32M exec tmp/main --listen 127.0.0.1:0 --speed 0 --data "$data/data"; }
trap 'kill "$server_PID"; wait; rm -r "$data"' EXIT
read -r listening <&"${server[0]}"
exec 3<> "/dev/tcp/127.0.0.1/${listening##*:}"

succeeds() {
  printf '%s\n' "$1" >&3
  read -r -t 20 reply <&3 || reply='no reply'
  [[ $reply == OK* ]]
}

expect_ok() { succeeds "$1" || { echo "$1 gave $reply"; exit 1; }; }

expect_ok CLOSE
for _ in $(seq 100000); do
  expect_ok 'START ann spin 0'
  succeeds 'ADVANCE 600' || break
done
[[ $reply == 'ERR not_saved' ]] || { echo "the last cycle's end gave $reply"; exit 1; }

for _ in $(seq 1000); do
  expect_ok 'POWER off'
  expect_ok 'POWER on'
done
for request in 'ADVANCE 200' 'PART pump weak' CANCEL; do expect_ok "$request"; done
echo passed
