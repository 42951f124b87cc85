#!/bin/bash
# Starts the built server on a data folder that the last version without a register wrote. That had
# Ana, Beto and Caro enrolled, and --min-minutes 0. It was sent these requests, all on 2027-01-09:
#   OPEN; HERE ana beto; PROPOSE; ANNOUNCE; CLOSE
#   OPEN; HERE ana caro; PROPOSE; ANNOUNCE; LEFT ana
set -e
trap 'kill "$pid" 2> /dev/null || true' EXIT
export INSTRUCTOR_TOKEN=a-token-just-for-this-script
tar -xzf "$(dirname "$0")/saved/before_the_register.tar.gz" --no-same-owner

connect() { exec 3<> "/dev/tcp/127.0.0.1/$PORT"; }

# Sends the request $1, and expects the other arguments as the lines of its reply.
ask() {
  local reply=
  printf '%s\n' "$1" >&3
  while IFS= read -r -t 30 line <&3 && [[ $line == "  "* ]]; do reply+="${line:2}"$'\n'; done
  diff <(printf '%s\n' "${@:2}") <(echo "$reply$line") || { echo "rollcall: after $1"; exit 1; }
}

start_server() {
  "$PROGRAM" --listen "127.0.0.1:$PORT" --data data --min-minutes 0 &
  pid=$!
  for _ in $(seq 300); do
    (connect) 2> /dev/null && break
    sleep 0.1
  done
  connect
  ask "LOGIN $INSTRUCTOR_TOKEN" 'OK signed in'
}

start_server
ask 'DAY 1' 'Ana: present, with Beto (took the lead)' 'Beto: present, with Ana' \
  'OK day 1, 2027-01-09'
ask 'HISTORY ana' '2027-01-09: with Beto (took the lead)' 'OK Ana led on 1 of 1 day'

ask CLOSE 'Ana + Caro (lead): 0 min, counts' 'OK closed 2027-01-09, and recorded 1 partnership'
ask 'DAY 2' 'Ana: present, with Caro' 'Beto: absent' 'Caro: present, with Ana (took the lead)' \
  'OK day 2, 2027-01-09'

kill -9 "$pid"
wait "$pid" 2> /dev/null || true
start_server
ask DAYS 'day 1, 2027-01-09: 2 present, 0 late, 0 excused, 0 absent' \
  'day 2, 2027-01-09: 2 present, 0 late, 0 excused, 1 absent' 'OK 2 days'
