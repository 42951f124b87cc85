# How the scripts in this folder run the built server. Each of them reads this in, and the test
# runner sets PROGRAM and PORT.
set -e
trap 'kill "$pid" 2> /dev/null || true' EXIT
export INSTRUCTOR_TOKEN=a-token-just-for-this-script

fail() { echo "rollcall: $1"; exit 1; }
connect() { exec 3<> "/dev/tcp/127.0.0.1/$PORT"; }

# Sends the request $1. It leaves the reply's last line in $status, and the others in the file reply.
send() {
  printf '%s\n' "$1" >&3
  while IFS= read -r -t 30 status <&3 && [[ $status == "  "* ]]; do echo "$status"; done > reply
}

# Starts the server on the folder data, with any further flags, and signs in.
start_server() {
  "$PROGRAM" --listen "127.0.0.1:$PORT" --data data --min-minutes 0 "$@" &
  pid=$!
  for _ in $(seq 300); do
    (connect) 2> /dev/null && break
    sleep 0.1
  done
  connect
  send "LOGIN $INSTRUCTOR_TOKEN"
  [[ $status == 'OK signed in' && ! -s reply ]] || fail "LOGIN gave '$status'"
}

crash() {
  kill -9 "$pid"
  wait "$pid" 2> /dev/null || true
}
