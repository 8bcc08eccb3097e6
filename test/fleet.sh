#!/bin/sh
# Solves a fleet that's listed boat by boat. The boats are alike, so each fares as one alone would.
set -eu

stand_with_boats() {
  cat <<END
{
  "parties": [
    {"name": "solo", "people": 1, "bags": 1, "share": 20},
    {"name": "couple", "people": 2, "bags": 2, "share": 35},
    {"name": "cruise pair", "people": 2, "bags": 4, "share": 15},
    {"name": "family", "people": 4, "bags": 5, "share": 22},
    {"name": "group", "people": 6, "bags": 6, "share": 8}
  ],
  "boats": [$(seq -s , -f '{"name": "taxi %g", "seats": 10, "bags": 12}' "$1")],
  "rules": [{"name": "first of 3", "window": 3, "max_passes": 2}],
  "allowed": {"passes": 2}
}
END
}

stand_with_boats 1 | "$PROGRAM" --exact - > one
stand_with_boats 400 > fleet.json
timeout 40 "$PROGRAM" --exact fleet.json > fleet || { echo "400 boats: exit code $?"; exit 1; }

sed -n '/^Exact figures/,$p' one > expected
sed -n '/^Exact figures/,$p' fleet | grep -v 'empty seats on' | diff expected -
empty_seats=$(sed -n 's/^  empty seats: //p' one | tail -n 1)
[ "$(grep -c "^  empty seats on taxi [0-9]*: $empty_seats\$" fleet)" = 400 ]
