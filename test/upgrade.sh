#!/bin/bash
# Starts the built server on three data folders that earlier versions wrote, all on 2027-01-09 and
# with --min-minutes 0.
#
# before_the_register and before_rename are from the last versions without those. Each had Ana, Beto
# and Caro enrolled, and was sent:
#   OPEN; HERE ana beto; PROPOSE; ANNOUNCE; CLOSE
#   OPEN; HERE ana caro; PROPOSE; ANNOUNCE; LEFT ana
#
# before_all_day_laptops is from the last version whose LAPTOP held only until the student left. It
# had Álvaro, beto, Zoe, Yıldız, Łukasz, Søren, Soren and Đoan enrolled, all but beto with a laptop,
# and was sent:
#   APART Soren Zoe; OPEN; HERE zoe beto alvaro; PROPOSE; ANNOUNCE; CLOSE
#   WITHDRAW Đoan; OPEN; HERE zoe beto; LAPTOP zoe no; PROPOSE
source "$(dirname "$0")/server.bash"

unpack() { rm -rf data; tar -xzf "$(dirname "$0")/saved/$1.tar.gz" --no-same-owner; }

# Sends the request $1, and expects the other arguments as the lines of its reply.
ask() {
  send "$1"
  diff <(printf '%s\n' "${@:2}") <(sed 's/^  //' reply; echo "$status") || fail "after $1"
}

unpack before_the_register
start_server
ask 'DAY 1' 'Ana: present, with Beto (took the lead)' 'Beto: present, with Ana' \
  'OK day 1, 2027-01-09'
ask 'HISTORY ana' '2027-01-09: with Beto (took the lead)' 'OK Ana led on 1 of 1 day'

for request in 'DAY 0' 'DAY 2' 'AMEND 2 MARK ana late'; do
  ask "$request" "ERR unknown-day: there's no closed day ${request//[^0-9]/}"
done
ask 'AMEND 1 MARK ana sick' 'ERR bad-value: expected present, late, excused or absent'
ask 'AMEND 1 MARK nobody late' "ERR unknown-student: nobody isn't on the roster"
ask 'AMEND 1 WORKED ana ana' 'ERR not-a-group: name each student only once'
ask 'AMEND 1 WORKED ana caro' "ERR absent: Caro isn't marked present or late that day"
ask 'DAY 1' 'Ana: present, with Beto (took the lead)' 'Beto: present, with Ana' \
  'OK day 1, 2027-01-09'
ask 'AMEND 1 STRIKE ana beto' 'Ana: present' 'Beto: present' 'OK amended day 1'

# Abel comes first, so the day's date is now read from his entry.
ask 'ENROLL Abel 3 yes' 'FLAGGED: Caro' 'OK enrolled Abel'
ask 'AMEND 1 MARK abel excused' 'Abel: excused' 'OK amended day 1'

ask CLOSE 'Ana + Caro (lead): 0 min, counts' 'OK closed 2027-01-09, and recorded 1 partnership'
ask 'DAY 2' 'Ana: present, with Caro' 'Beto: absent' 'Caro: present, with Ana (took the lead)' \
  'OK day 2, 2027-01-09'

crash
start_server
ask DAYS 'day 1, 2027-01-09: 2 present, 0 late, 1 excused, 0 absent' \
  'day 2, 2027-01-09: 2 present, 0 late, 0 excused, 1 absent' 'OK 2 days'

for version in before_the_register before_rename; do
  crash
  unpack "$version"
  start_server
  ask 'RENAME ana Zoe' 'OK renamed Ana to Zoe'
  crash
  start_server

  # Only the later version marked those who didn't come.
  caro=() absences='0 absent'
  if [ "$version" = before_rename ]; then caro=('Caro: absent') absences='1 absent, 0%'; fi
  ask 'DAY 1' 'Beto: present, with Zoe' "${caro[@]}" 'Zoe: present, with Beto (took the lead)' \
    'OK day 1, 2027-01-09'
  ask REGISTER 'Beto: 1 present, 0 late, 0 excused, 0 absent, 100%' \
    "Caro: 0 present, 0 late, 0 excused, $absences" \
    'Zoe: 1 present, 0 late, 0 excused, 0 absent, 100%' 'OK 3 students'
  ask 'HISTORY zoe' '2027-01-09: with Beto (took the lead)' 'OK Zoe led on 1 of 1 day'
  for request in 'HISTORY ana' 'AMEND 1 MARK ana late'; do
    ask "$request" "ERR unknown-student: ana isn't on the roster"
  done

  ask CLOSE 'Caro (lead) + Zoe: 0 min, counts' 'OK closed 2027-01-09, and recorded 1 partnership'
  ask 'DAY 2' 'Beto: absent' 'Caro: present, with Zoe (took the lead)' 'Zoe: present, with Caro' \
    'OK day 2, 2027-01-09'
done

# Zoe's forgotten laptop outlasts the upgrade, and her leaving.
crash
unpack before_all_day_laptops
start_server
ask 'LEFT zoe' 'FLAGGED: beto' 'OK 1 here'
ask 'SPARES 1' 'FLAGGED: beto' 'OK 1 spare laptop'
ask 'HERE zoe' 'desk 1: beto (lead) + Zoe, on a spare laptop' 'OK 2 here'
ask 'HISTORY zoe' '2027-01-09: with Álvaro, beto (took the lead)' 'OK Zoe led on 1 of 1 day'

# Søren and Soren now count as the same name, but are still two students.
usual='skill 3, brings a laptop'
ask ROSTER "Álvaro: $usual" 'beto: skill 3, no laptop' "Łukasz: $usual" "Soren: $usual" \
  "Søren: $usual" "Yıldız: $usual" "Zoe: $usual" 'OK 7 students'
ask REQUESTS 'Soren and Zoe' 'OK 1 request'
ask 'LEFT zoe beto' 'desk 1 is free' 'OK 0 here'
ask 'ENROLL doan 3 yes' \
  "OK enrolled Đoan again, with the withdrawn Đoan's marks, partners and requests"
ask 'HERE YILDIZ lukasz' 'desk 1: Łukasz (lead) + Yıldız' 'OK 2 here'
ask 'RENAME zoe YILDIZ' 'ERR name-taken: another student, enrolled or withdrawn, is called Yıldız'
ask 'HERE Søren zoe' 'desk 2: Søren (lead) + Zoe' 'OK 4 here'

crash
start_server
ask 'HERE Soren' 'desk 1: Łukasz (lead) + Yıldız + Soren' 'OK 5 here'
ask 'PIN Soren zoe' 'ERR kept-apart: that would go against a request to stay apart'
