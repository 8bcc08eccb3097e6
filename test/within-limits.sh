#!/bin/sh
# The limits on work and memory have to leave room for these stands.
. "$(dirname "$0")/helpers.sh"

stand rules="$(echo "$airport_rules"; rule capped 8 2; rule uncapped 6)" | solve
expect_line out '^capped +0\.6747 '
expect_line out '^uncapped +0\.5646 '

stand boats="$(airport_fleet 100)" | solve
expect_line out ' taxi 100$'
expect_line out '^Recommended: largest of 3\. It fills 0\.7533 '
