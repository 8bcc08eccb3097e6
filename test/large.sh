#!/bin/sh
# Solves a stand with tens of thousands of states and fractions of hundreds of digits.
set -eu

cat > stand.json <<'END'
{
  "parties": [
    {"name": "solo", "people": 1, "bags": 1, "share": 13},
    {"name": "hiker", "people": 1, "bags": 3, "share": 7},
    {"name": "couple", "people": 2, "bags": 2, "share": 29},
    {"name": "cruise pair", "people": 2, "bags": 4, "share": 15},
    {"name": "trio", "people": 3, "bags": 3, "share": 11},
    {"name": "family", "people": 4, "bags": 5, "share": 14},
    {"name": "five", "people": 5, "bags": 4, "share": 6},
    {"name": "group", "people": 6, "bags": 7, "share": 5}
  ],
  "boats": [{"name": "taxi", "seats": 10, "bags": 12}],
  "rules": [
    {"name": "capped", "window": 4, "max_passes": 2},
    {"name": "uncapped", "window": 4}
  ],
  "allowed": {"passes": 2}
}
END

"$PROGRAM" --exact stand.json > out
cat out
grep -Eq '^capped +1\.0194 ' out
grep -Eq '^uncapped +0\.9732 ' out
grep -Eq '^uncapped +never .* 58\.39% \(14\)$' out
grep -Eq '^  empty seats: [0-9]{200,}/[0-9]{200,}$' out
grep -q '^Not acceptable: uncapped\.' out
grep -q '^Recommended: capped\.' out
