#!/bin/bash
# Runs the largest class through the built server: 200 students with the longest names, and 2,000
# requests to stay apart. Set DAYS for a longer term.
source "$(dirname "$0")/server.bash"
days=${DAYS:-5}

# Sends the request $1, and expects a status that begins with $2, or else with OK.
ask() {
  send "$1"
  [[ $status == "${2:-OK}"* ]] || fail "${1:0:80} gave '$status'"
}

for value in 24:00 4pm; do
  code=0
  timeout 10 "$PROGRAM" --listen "127.0.0.1:$PORT" --class-ends "$value" 2> refusal || code=$?
  [ "$code" = 2 ] && grep -q 'class-ends.*00:00 to 23:59' refusal || fail "$value wasn't refused"
done

start_server --class-ends 16:00

# Exactly half of them bring a laptop, so each pair needs one of each kind.
names=() laptop=(yes no)
for i in $(seq 0 199); do
  names+=("$(printf 's%063d' "$i")")
  ask "ENROLL ${names[i]} $((i % 5 + 1)) ${laptop[i % 2]}"
done
ask 'ENROLL extra 1 no' 'ERR full'

for i in $(seq 0 199); do
  for step in $(seq 10); do ask "APART ${names[i]} ${names[(i + step) % 200]}"; done
done
ask "APART ${names[0]} ${names[100]}" 'ERR full'

for _ in $(seq "$days"); do
  for request in OPEN "HERE ${names[*]}" PROPOSE ANNOUNCE CLOSE; do ask "$request"; done
  sed -E 's/ \(lead\)//; s/^  s([0-9]+) \+ s([0-9]+):.*/\1 \2/' reply >> pairs
done
[ "$(sort -u pairs | wc -l)" = $((100 * days)) ] || fail "each day should have 100 new pairs"
awk '$2 - $1 <= 10 || $2 - $1 >= 190 { exit 1 }' pairs || fail "a request wasn't honored"

for request in OPEN "HERE ${names[*]:1}" PROPOSE ANNOUNCE; do ask "$request"; done
ask "HERE ${names[0]}" 'OK 200 here'
[ "$(grep -c desk reply)" = 2 ] || fail "a latecomer should turn the one trio into two pairs"

# One student turns out to have worked with everyone on day 1, and then not to have come at all.
for name in "${names[@]:2}"; do ask "AMEND 1 WORKED ${names[1]} $name ${names[0]}"; done
ask "AMEND 1 MARK ${names[1]} absent"
[ "$(wc -l < reply)" = 200 ] || fail "everyone should have lost a partner"

# One student is confirmed to have followed everyone today, and is then named as a lead.
for name in "${names[@]:1}"; do ask "WORKED $name ${names[0]}"; done
ask "LEAD ${names[0]}"
[ "$(grep -c 'still recorded' reply)" = 1 ] || fail "LEAD should warn of their one partner"

# Everyone leaves, and is said to have a laptop before they come back.
ask "LEFT ${names[*]}" 'OK 0 here'
for name in "${names[@]}"; do ask "LAPTOP $name yes"; done
ask "WITHDRAW ${names[1]}"
ask "ENROLL ${names[1]} 2 no" "OK enrolled ${names[1]} again"
ask "HERE ${names[*]}" 'OK 200 here'
ask PLAN
! grep -q 'no laptop' reply || fail "a LAPTOP was forgotten"
ask BOARD
mv reply board

# The student who worked with everyone, today and on day 1, goes from first in order of name to last.
renamed=z${names[0]:1}
ask "RENAME ${names[0]} $renamed" "OK renamed ${names[0]} to $renamed"
sed -i "s/${names[0]}/$renamed/" board
for request in ROSTER REQUESTS PLAN REVIEW REGISTER "HISTORY ${names[2]}" 'DAY 1'; do
  ask "$request"
  grep -q "$renamed" reply && ! grep -q "${names[0]}" reply || fail "$request has the old name"
done
mv reply day

crash
start_server --class-ends 16:00
ask BOARD
cmp reply board || fail "the board changed in a crash"
ask "HISTORY $renamed"
[ "$(wc -l < reply)" = "$days" ] || fail "history was lost in a crash"
ask 'DAY 1'
cmp reply day || fail "an amended day changed in a crash"
ask DAYS "OK $days day"
grep -q '^  day 1, .*: 199 present, 0 late, 0 excused, 1 absent$' reply || fail "day 1's totals"
ask REGISTER 'OK 200 students'
[ "$(grep -c ' 0 absent, 100%$' reply)" = 199 ] || fail "only one student has missed a day"

kill "$pid"
wait "$pid" || fail "it didn't exit cleanly on SIGTERM"
