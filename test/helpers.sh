# What the scripts share: writing a stand, and running the built program, $PROGRAM, on it. Each
# script starts in an empty folder, and a run leaves what it printed in the files out and err.
set -eu

project=$(dirname "$0")/..

fail() {
  echo "$*" >&2
  exit 1
}

# Prints a stand. It's the one in examples/airport.json, apart from the fields that are given, as in
# `stand search_window=3 rules=`. The parties, boats and rules have one on each line.
stand() (
  parties=$(airport_parties)
  boats=$(boat taxi 10 12)
  rules=$airport_rules
  search_window=
  allowed='{"passes": 2, "percent": 50}'
  for field; do
    case ${field%%=*} in
      parties | boats | rules | search_window | allowed) eval "${field%%=*}=\${field#*=}" ;;
      *) fail "a stand has no field ${field%%=*}" ;;
    esac
  done

  echo "{\"parties\": $(list "$parties"), \"boats\": $(list "$boats"),"
  [ -z "$rules" ] || echo " \"rules\": $(list "$rules"),"
  [ -z "$search_window" ] || echo " \"search\": {\"window\": $search_window},"
  echo " \"allowed\": $allowed}"
)

list() { echo "[$(echo "$1" | paste -s -d , -)]"; }

# Takes a name, the people, bags and share, and any `allowed` of the type's own.
party() {
  echo "{\"name\": \"$1\", \"people\": $2, \"bags\": $3, \"share\": $4${5:+, \"allowed\": $5}}"
}

# Takes a name, the seats and the bags.
boat() { echo "{\"name\": \"$1\", \"seats\": $2, \"bags\": $3}"; }

# Takes a name, the window and any max_passes.
rule() { echo "{\"name\": \"$1\", \"window\": $2${3:+, \"max_passes\": $3}}"; }

# Takes the share of each.
solos_and_couples() {
  party solo 1 0 "$1"
  party couple 2 0 "$2"
}

# Takes any `allowed` of a type's own, as in `airport_parties group='{"passes": 5}'`.
airport_parties() (
  solo= couple= cruise_pair= family= group=
  for own; do
    case ${own%%=*} in
      solo | couple | cruise_pair | family | group) eval "${own%%=*}=\${own#*=}" ;;
      *) fail "the airport has no type ${own%%=*}" ;;
    esac
  done

  party solo 1 1 20 "$solo"
  party couple 2 2 35 "$couple"
  party 'cruise pair' 2 4 15 "$cruise_pair"
  party family 4 5 22 "$family"
  party group 6 6 8 "$group"
)

# Prints this many of the airport's boat.
airport_fleet() {
  for number in $(seq "$1"); do boat "taxi $number" 10 12; done
}

airport_rules='{"name": "next solo", "window": 2, "max_people": 1}
{"name": "next party", "window": 2, "max_passes": 1}
{"name": "first of 3", "window": 3, "max_passes": 2}
{"name": "largest of 3", "window": 3, "max_passes": 2, "pick": "largest"}
{"name": "anyone of 4", "window": 4}'

# Takes an exit code, and a command that has to end with it.
expect_exit() {
  expected_code=$1
  shift
  code=0
  "$@" > out 2> err || code=$?
  [ "$code" = "$expected_code" ] ||
    fail "$*: expected exit code $expected_code, but got $code: $(cat err)"
}

# Takes a file, and an extended regular expression that one of its lines has to match.
expect_line() {
  grep -Eq -- "$2" "$1" || fail "expected '$2' in $1, but got: $(cat "$1")"
}

# These three read a stand from standard input. The first two pass any options on.
solve() { expect_exit 0 "$PROGRAM" "$@" -; }

solve_within() {
  seconds=$1
  shift
  expect_exit 0 timeout "$seconds" "$PROGRAM" "$@" -
}

# Takes the seconds, and a pattern for the one line that it may print.
refuse_within() {
  expect_exit 1 timeout "$1" "$PROGRAM" -
  [ ! -s out ] && [ "$(wc -l < err)" = 1 ] || fail "a refusal printed: $(cat out err)"
  expect_line err "$2"
}

# Prints how a report ends if its search finds nothing. Takes strict order's empty seats.
ending_in_strict_order() {
  cat <<END
Best rule for each limit on passes
Rule          Limit  Empty seats    Gain
strict order      0  $(printf %11s "$1")  0.0000

Best rule for each limit on chance
Rule          Limit  Empty seats    Gain
strict order  0.00%  $(printf %11s "$1")  0.0000

Decimals are rounded from exact fractions, which --exact prints.

Recommended: strict order. No acceptable rule leaves fewer empty seats.
END
}
