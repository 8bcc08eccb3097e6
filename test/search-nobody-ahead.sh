#!/bin/sh
# Nobody could step ahead on these ferries, where strict order takes much of a search's budget.
. "$(dirname "$0")/helpers.sh"

# Takes the number of sizes of party, the bags of each party, and the ferry's seats and bags.
ferry() {
  stand parties="$(for people in $(seq "$1"); do party "party of $people" "$people" "$2" 1; done)" \
    boats="$(boat ferry "$3" "$4")" rules= search_window=2 allowed='{"passes": 1}'
}

# The luggage always runs out first.
ferry 8 1 1200 150 | solve
diff - out <<END
Per boat
Rule          Empty seats  Exactly    Gain  Seats filled  Leave full  Spare bags
strict order     525.0000      525  0.0000        56.25%       0.00%      0.0000

Chance of being passed over (and the most times it can happen to one party)
Rule          party of 1  party of 2  party of 3  party of 4  party of 5  party of 6  party of 7  party of 8
strict order       never       never       never       never       never       never       never       never

$(ending_in_strict_order 525.0000)
END

ferry 1 0 25000 0 | solve
ending_in_strict_order 0.0000 > expected
sed -n '/^Best rule/,$p' out | diff expected -
