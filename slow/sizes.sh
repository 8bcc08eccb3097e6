#!/bin/sh
# Grows each number that a stand has, until the stand is refused. Every run has to end, solved or
# refused, within about a minute and 2 GB for each rule. Then it gives searches an endless window,
# and each has to end within the same. It takes about a quarter of an hour, and needs GNU time:
#
#     stet build -o tmp/water-taxis && PROGRAM=tmp/water-taxis slow/sizes.sh
set -eu

max_seconds_per_rule=75
max_kilobytes=2000000

dir=$(mktemp -d)
trap 'rm -r "$dir"' EXIT

# Takes the parties as "people,bags,share ...", the boats as "seats,bags ...", and a rule's fields.
stand() {
  parties=$(echo "$1" | tr ' ' '\n' | awk -F , '{
    printf "%s{\"name\": \"%d\", \"people\": %s, \"bags\": %s, \"share\": %s}", comma, NR, $1, $2, $3
    comma = ", "
  }')
  boats=$(echo "$2" | tr ' ' '\n' | awk -F , '{
    printf "%s{\"name\": \"%d\", \"seats\": %s, \"bags\": %s}", comma, NR, $1, $2
    comma = ", "
  }')
  echo "{\"parties\": [$parties], \"boats\": [$boats], \"allowed\": {\"passes\": 1},"
  echo " \"rules\": [{\"name\": \"rule\", $3}]}"
}

airport='1,1,20 2,2,35 2,4,15 4,5,22 6,6,8'
pairs='1,0,1 2,0,1'
repeat() { yes "$2" | head -n "$1"; }
mix() { seq "$1" | awk '{ print 1 + $1 % 6 "," $1 % 7 "," $1 }'; }

window() { stand "$airport" 10,12 "\"window\": $1"; }
capped_window() { stand "$airport" 10,12 "\"window\": $1, \"max_passes\": 2"; }
long_line() { stand "$pairs" 2,0 "\"window\": $1, \"max_passes\": 2"; }
passes() { stand "$pairs" 3,0 "\"window\": 100, \"max_passes\": $1"; }
seats() { stand "$pairs" "$1,0" '"window": 2'; }
seats_and_bags() { stand "$airport" "$1,$1" '"window": 2'; }
long_shares() { stand '1,0,1000000000000000001 2,0,1000000000000000000' "$1,0" '"window": 2'; }
types() { stand "$(mix "$1")" 10,12 '"window": 2'; }
boats() { stand "$airport" "$(repeat "$1" 10,12)" '"window": 3, "max_passes": 2'; }
unused_boats() { stand '2,0,1 3,0,2' "7,0 $(repeat "$1" 1,0)" '"window": 3'; }

# Tries a kind of stand from the first size on, each time this many percent larger.
grow() {
  size=$2
  while :; do
    "$1" "$size" > "$dir/stand.json"
    code=0
    env time -q -f '%e %M' -o "$dir/used" timeout $((2 * max_seconds_per_rule)) \
      "$PROGRAM" --exact "$dir/stand.json" > /dev/null 2> "$dir/err" || code=$?
    read -r seconds kilobytes < "$dir/used"
    echo "$1 $size: exit code $code after $seconds s and $((kilobytes / 1000)) MB"

    rules_tried=2
    if grep -q '"strict order"' "$dir/err"; then rules_tried=1; fi
    [ "${seconds%.*}" -lt $((rules_tried * max_seconds_per_rule)) ] || exit 1
    [ "$kilobytes" -le $max_kilobytes ] || exit 1
    if [ $code = 1 ] && grep -q 'too large to solve' "$dir/err"; then return; fi
    [ $code = 0 ] || exit 1
    size=$((size + 1 + size * $3 / 100))
  done
}

grow window 5 0
grow capped_window 7 0
grow long_line 250 100
grow passes 1 0
grow seats 6250 100
grow seats_and_bags 100 50
grow long_shares 1000 100
grow types 50 100
grow boats 200 50
grow unused_boats 10000 100

# Takes a name, the parties and boats as `stand` does, the limit on passes, and the number of any
# type of party that has no real limit.
search() {
  stand "$2" "$3" '"window": 1' |
    sed "s/{\"passes\": 1}/{\"passes\": $4}, \"search\": {\"window\": 1000000000}/
      s/\"${5:-none}\", \"people\": [0-9]*,/& \"allowed\": {\"passes\": 1000000},/" > "$dir/stand.json"
  code=0
  env time -q -f '%e %M' -o "$dir/used" timeout $max_seconds_per_rule \
    "$PROGRAM" --exact "$dir/stand.json" > /dev/null 2> "$dir/err" || code=$?
  read -r seconds kilobytes < "$dir/used"
  echo "search, $1: exit code $code after $seconds s and $((kilobytes / 1000)) MB"
  [ "$kilobytes" -le $max_kilobytes ] || exit 1
  [ $code = 1 ] && grep -q 'the search is too large to solve' "$dir/err" || exit 1
}

search 'two passes' "$airport" 10,12 2
search 'any passes' "$airport" 10,12 1000000
search 'long line' "$pairs" 2,0 2
search 'long waits' "$pairs" 3,0 1000000
search 'many passes' '1,0,1 200,0,1' 200,0 1000000
search 'long shares' '1,0,1000000000000000001 2,0,1000000000000000000' 2,0 1
search seats "$pairs" 3000,0 2
search types "$(mix 200)" 10,12 2
search sizes "$(seq -f '%g,0,1' 60)" 60,0 1000000
search boats "$airport" "$(repeat 100 10,12)" 2
search 'groups wait' "$airport" 10,12 2 5
search 'each rule dropped' "$pairs" 2,0 0 1
search 'dropped late' '1,0,1 3,0,1 400,0,1' 400,0 1 3
search 'dropped among many types' "$(mix 200)" 10,12 0 1
