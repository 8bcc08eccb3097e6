#!/bin/sh
# Nobody could step ahead on these ferries, where strict order alone takes much of a search's limit.
set -eu

# Takes the number of sizes of party, the bags of each party, and the ferry's seats and bags.
search() {
  party="{\"name\": \"party of &\", \"people\": &, \"bags\": $2, \"share\": 1}"
  "$PROGRAM" - > out <<END
{
  "parties": [$(seq "$1" | sed "s/.*/$party/" | paste -s -d , -)],
  "boats": [{"name": "ferry", "seats": $3, "bags": $4}],
  "search": {"window": 2},
  "allowed": {"passes": 1}
}
END
}

# The luggage always runs out first.
search 8 1 1200 150
diff - out <<'END'
Per boat
Rule          Empty seats  Exactly    Gain  Seats filled  Leave full  Spare bags
strict order     525.0000      525  0.0000        56.25%       0.00%      0.0000

Chance of being passed over (and the most times it can happen to one party)
Rule          party of 1  party of 2  party of 3  party of 4  party of 5  party of 6  party of 7  party of 8
strict order       never       never       never       never       never       never       never       never

Best rule for each limit on passes
Rule          Limit  Empty seats    Gain
strict order      0     525.0000  0.0000

Best rule for each limit on chance
Rule          Limit  Empty seats    Gain
strict order  0.00%     525.0000  0.0000

Decimals are rounded from exact fractions, which --exact prints.

Recommended: strict order. No acceptable rule leaves fewer empty seats.
END

search 1 0 25000 0
sed -n '/^Best rule/,$p' out > tables
diff - tables <<'END'
Best rule for each limit on passes
Rule          Limit  Empty seats    Gain
strict order      0       0.0000  0.0000

Best rule for each limit on chance
Rule          Limit  Empty seats    Gain
strict order  0.00%       0.0000  0.0000

Decimals are rounded from exact fractions, which --exact prints.

Recommended: strict order. No acceptable rule leaves fewer empty seats.
END
