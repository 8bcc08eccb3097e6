#!/bin/sh
# Solves a fleet that's listed boat by boat. The boats are alike, so each fares as one alone would.
. "$(dirname "$0")/helpers.sh"

# Takes the number of boats, and prints the exact figures.
figures_with_boats() {
  stand boats="$(airport_fleet "$1")" rules="$(rule 'first of 3' 3 2)" allowed='{"passes": 2}' |
    solve_within 40 --exact
  sed -n '/^Exact figures/,$p' out
}

figures_with_boats 1 > one
figures_with_boats 400 > fleet

grep -v 'empty seats on' fleet | diff one -
empty_seats=$(sed -n 's/^  empty seats: //p' one | tail -n 1)
[ "$(grep -c "^  empty seats on taxi [0-9]*: $empty_seats\$" fleet)" = 400 ]
