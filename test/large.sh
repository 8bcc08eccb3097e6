#!/bin/sh
# Solves a stand with tens of thousands of states and fractions of hundreds of digits.
. "$(dirname "$0")/helpers.sh"

eight_types() {
  party solo 1 1 13
  party hiker 1 3 7
  party couple 2 2 29
  party 'cruise pair' 2 4 15
  party trio 3 3 11
  party family 4 5 14
  party five 5 4 6
  party group 6 7 5
}

stand parties="$(eight_types)" rules="$(rule capped 4 2; rule uncapped 4)" allowed='{"passes": 2}' |
  solve --exact
expect_line out '^capped +1\.0194 '
expect_line out '^uncapped +0\.9732 '
expect_line out '^uncapped +never .* 58\.39% \(14\)$'
expect_line out '^  empty seats: [0-9]{200,}/[0-9]{200,}$'
expect_line out '^Not acceptable: uncapped\.'
expect_line out '^Recommended: capped\.'
