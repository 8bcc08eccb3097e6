#!/bin/sh
# Tests the examples, the messages and the exit codes of the built program.
. "$(dirname "$0")/helpers.sh"

expect_exit 0 "$PROGRAM" "$project/examples/airport.json"
expect_line out '^Recommended: largest of 3\. It fills 0\.7533 more seats per boat than strict order\.$'

# The airport that the other scripts vary is the one in that file.
mv out example
stand | solve
diff example out

# Prints what's in one of README.md's fenced blocks, by its language and its number among those.
readme_block() {
  awk -v fence="\`\`\`$1" -v wanted="$2" '
    /^```/ { is_inside = $0 == fence && ++seen == wanted; next }
    is_inside' "$project/README.md"
}

# README.md's examples run as shown.
readme_block json 1 | diff - "$project/examples/small.json"
expect_exit 0 "$PROGRAM" "$project/examples/small.json"
readme_block text 1 | diff - out

expect_exit 0 "$PROGRAM" "$project/examples/search.json"
readme_block text 2 | diff - out
expect_line out '^Recommended: found: window 2, first, max_people 1, max_passes 1\. It fills 0\.1091 '

stand parties="$(party solo 1 1 20; party group 11 6 8)" > too-large.json
expect_exit 1 "$PROGRAM" too-large.json
expect_line err 'no boat can carry the party "group"'

expect_exit 2 "$PROGRAM" missing
expect_line err 'no such file or folder'

expect_exit 0 "$PROGRAM" --help
expect_line out usage

if [ -w /dev/full ]; then
  expect_exit 3 sh -c '"$0" "$1" > /dev/full' "$PROGRAM" "$project/examples/airport.json"
fi
