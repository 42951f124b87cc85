#!/bin/bash
# Sends the built server each request of README.md's example, and expects the replies that it shows,
# apart from the date.
source "$(dirname "$0")/server.bash"

undated() { sed -E 's/[0-9]{4}-[0-9]{2}-[0-9]{2}/DATE/'; }

# A passage begins with an indented >, and ends at a blank line.
sed -n '/^    > /,/^$/s/^    //p' "$(dirname "$0")/../README.md" > shown
grep -q '^> CLOSE$' shown || fail "README.md has no example"
INSTRUCTOR_TOKEN=$(sed -n 's/^> LOGIN //p' shown)
start_server

sed -n 's/^> //p' shown | while IFS= read -r request; do
  send "$request"
  echo "> $request"
  cat reply
  echo "$status"
done > seen
diff <(undated < shown) <(undated < seen) || fail "README.md's example doesn't run as shown"
