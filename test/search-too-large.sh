#!/bin/sh
# A search that's far too large is refused, and the window that it names is solved.
set -eu

search() {
  timeout 75 "$PROGRAM" - > out 2> err <<END
{
  "parties": [
    {"name": "solo", "people": 1, "bags": 0, "share": 1000000000000001},
    {"name": "couple", "people": 2, "bags": 0, "share": 1000000000000000000}
  ],
  "boats": [{"name": "taxi", "seats": 2, "bags": 0}],
  "search": {"window": $1},
  "allowed": {"passes": 1}
}
END
}

code=0
search 9223372036854775807 || code=$?
cat err
[ "$code" = 1 ] || { echo "expected a refusal, but got exit code $code"; exit 1; }
[ ! -s out ] || { echo "a refused search printed: $(cat out)"; exit 1; }
[ "$(wc -l < err)" = 1 ]
largest=$(sed -n 's/^water-taxis: the search is too large to solve: .* is \([0-9]*\)$/\1/p' err)

search "$largest"
grep -q "^Recommended: found: window $largest, first, " out
