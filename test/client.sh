# The client that the scripts in test/ and slow/ share. Source it from bash, with the built server's
# path in PROGRAM. It has no #! line, so that the test runner doesn't take it for a test.
set -e
trap stop_server EXIT

fail() {
  echo "$1"
  exit 1
}

# Starts a server with these options, in place of any that's running, and connects to it. To limit
# its memory, set STET_MEMORY for the call.
start_server() {
  stop_server
  coproc server { exec "$PROGRAM" --listen 127.0.0.1:0 "$@"; }
  server_pid=$server_PID
  read -r -t 60 listening <&"${server[0]}" || fail "the server didn't start"
  connect
}

# Sends the signal $1, or else TERM, to any server that's running. Waits for it to exit, and leaves
# its exit code in `exit_code`.
stop_server() {
  [ -n "$server_pid" ] || return 0
  exit_code=0
  kill -s "${1:-TERM}" "$server_pid" 2> /dev/null || true
  wait "$server_pid" 2> /dev/null || exit_code=$?
  server_pid=
}

# Opens a connection as file descriptor 3.
connect() { exec 3<> "/dev/tcp/127.0.0.1/${listening##*:}"; }

send() { printf '%s\n' "$1" >&3; }

# Leaves the next reply in `reply`.
receive() { read -r -t 20 reply <&3 || reply='no reply'; }

ask() {
  send "$1"
  receive
}

# Fails unless the last reply, which was to $1, matches the pattern $2.
check_reply() { [[ $reply == $2 ]] || fail "$1 gave $reply"; }

expect_reply() {
  ask "$1"
  check_reply "$1" "$2"
}

expect_ok() {
  for request; do expect_reply "$request" 'OK*'; done
}

# Like expect_reply, but asks again for up to 20 seconds, while the running clock does its work.
await_reply() {
  for _ in $(seq 200); do
    ask "$1"
    [[ $reply == $2 ]] && return
    sleep 0.1
  done
  check_reply "$1" "$2"
}
