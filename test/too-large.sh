#!/bin/sh
# One number that's far too large gets a stand refused, and soon.
. "$(dirname "$0")/helpers.sh"

stand rules="$(echo "$airport_rules"; rule everyone 20; rule last 2)" |
  refuse_within 10 '"everyone" is too large to solve.* try '

# Takes the boat's seats, and a rule's name and window.
one_rule() {
  stand parties="$(solos_and_couples 1 1)" boats="$(boat taxi "$1" 0)" rules="$(rule "$2" "$3")" \
    allowed='{"passes": 1}'
}

one_rule 3 far 1000 | refuse_within 10 '"far" is too large to solve.* try '
one_rule 1000000000 next 2 | refuse_within 10 '"strict order" is too large to solve.* try '

# Takes the search's window.
long_shares() {
  stand parties="$(solos_and_couples 1000000000000001 1000000000000000000)" \
    boats="$(boat taxi 2 0)" rules= search_window="$1" allowed='{"passes": 1}'
}

# A search's refusal names a window that's then solved.
long_shares 9223372036854775807 |
  refuse_within 75 '^water-taxis: the search is too large to solve: .* is [0-9]+$'
largest=$(sed 's/.* //' err)
long_shares "$largest" | solve_within 75
expect_line out "^Recommended: found: window $largest, first, "
