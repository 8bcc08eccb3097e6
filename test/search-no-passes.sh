#!/bin/sh
# No pass is allowed, so hundreds of listed rules with long fractions give a search nothing to do.
. "$(dirname "$0")/helpers.sh"

many_rules=$(for window in $(seq 2 301); do rule "r$window" "$window" 1; done)
ending_in_strict_order 0.2000 > expected

for window in 2 1; do
  stand parties="$(solos_and_couples 1000000000000000001 1000000000000000000)" \
    boats="$(boat taxi 2 0)" rules="$many_rules" search_window=$window allowed='{"passes": 0}' |
    solve
  [ "$(grep -c '^Not acceptable: ' out)" = 300 ]
  sed -n '/^Best rule/,$p' out | grep -v '^Not acceptable: ' | diff expected -
done
