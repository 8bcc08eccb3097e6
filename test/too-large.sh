#!/bin/sh
# One number that's far too large gets a stand refused within 10 s.
set -eu

# Reads a stand from standard input, and expects it to be refused for the rule with this name.
expect_refusal() {
  code=0
  timeout 10 "$PROGRAM" - > out 2> err || code=$?
  if [ "$code" != 1 ] || [ -s out ] || [ "$(wc -l < err)" != 1 ] ||
    ! grep -q "\"$1\" is too large to solve.* try " err; then
    echo "$1: expected a refusal, but got exit code $code: $(cat out err)"
    exit 1
  fi
}

# Takes the boat's seats, and a rule's name and window.
solos_and_couples() {
  cat <<END
{
  "parties": [
    {"name": "solo", "people": 1, "bags": 0, "share": 1},
    {"name": "couple", "people": 2, "bags": 0, "share": 1}
  ],
  "boats": [{"name": "taxi", "seats": $1, "bags": 0}],
  "rules": [{"name": "$2", "window": $3}],
  "allowed": {"passes": 1}
}
END
}

sed 's/{"name": "first of 3"/{"name": "everyone", "window": 20}, &/' \
  "$(dirname "$0")/../examples/airport.json" | expect_refusal everyone
solos_and_couples 3 far 1000 | expect_refusal far
solos_and_couples 1000000000 next 2 | expect_refusal 'strict order'
