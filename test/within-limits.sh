#!/bin/sh
# The limits on work and memory have to leave room for these stands.
set -eu

airport=$(dirname "$0")/../examples/airport.json

sed 's/{"name": "first of 3"/{"name": "capped", "window": 8, "max_passes": 2}, &/
  s/{"name": "anyone of 4"/{"name": "uncapped", "window": 6}, &/' "$airport" | "$PROGRAM" - > out
cat out
grep -Eq '^capped +0\.6747 ' out
grep -Eq '^uncapped +0\.5646 ' out

boats=$(seq -s , -f '{"name": "taxi %g", "seats": 10, "bags": 12}' 100)
sed "s/{\"name\": \"taxi\".*/$boats/" "$airport" | "$PROGRAM" - > out
grep -q ' taxi 100$' out
grep -q '^Recommended: largest of 3\. It fills 0\.7533 ' out
