#!/bin/sh
# No pass is allowed, so hundreds of listed rules with long fractions give a search nothing to do.
set -eu

# Takes the search's window.
solve() {
  "$PROGRAM" - <<END
{
  "parties": [
    {"name": "solo", "people": 1, "bags": 0, "share": 1000000000000000001},
    {"name": "couple", "people": 2, "bags": 0, "share": 1000000000000000000}
  ],
  "boats": [{"name": "taxi", "seats": 2, "bags": 0}],
  "rules": [$(seq 2 301 | sed 's/.*/{"name": "r&", "window": &, "max_passes": 1}/' | paste -s -d , -)],
  "search": {"window": $1},
  "allowed": {"passes": 0}
}
END
}

for window in 2 1; do
  solve $window > out
  [ "$(grep -c '^Not acceptable: ' out)" = 300 ]
  sed -n '/^Best rule/,$p' out | grep -v '^Not acceptable: ' > tables
  diff - tables <<'END'
Best rule for each limit on passes
Rule          Limit  Empty seats    Gain
strict order      0       0.2000  0.0000

Best rule for each limit on chance
Rule          Limit  Empty seats    Gain
strict order  0.00%       0.2000  0.0000

Decimals are rounded from exact fractions, which --exact prints.

Recommended: strict order. No acceptable rule leaves fewer empty seats.
END
done
