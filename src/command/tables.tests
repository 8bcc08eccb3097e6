// The rows and columns of a report on listed rules, and its exact figures.
import server/scenarios
import ./inputs { Input, report_on, solos_and_couples }

with scenarios

test "with no rules to compare, strict order is still measured" {
  expect report_on(Input { rules: "" }).lines().last()
    == "Recommended: strict order. No acceptable rule leaves fewer empty seats."
}

test "leaving the rules out lists none" {
  expect report_on(Input { rules: none }) == """
    Per boat
    Rule          Empty seats  Exactly    Gain  Seats filled  Leave full  Spare bags
    strict order       0.2000      1/5  0.0000        90.00%      80.00%      0.0000

    Chance of being passed over (and the most times it can happen to one party)
    Rule           solo  couple
    strict order  never   never

    Decimals are rounded from exact fractions, which --exact prints.

    Recommended: strict order. No acceptable rule leaves fewer empty seats.

    """
}

test "without a search, a found rule can be listed under its own name" {
  input = Input {
    rules: `
      {"name": "found: window 2, first, max_people 1, max_passes 1",
        "window": 2, "max_people": 1, "max_passes": 1},
      {"name": "never", "window": 3, "max_passes": 0}
      `,
    allowed: `{"passes": 1, "percent": 20}`,
  }

  expect report_on(input) == """
    Per boat
    Rule                                                Empty seats  Exactly    Gain  Seats filled  Leave full  Spare bags
    strict order                                             0.2000      1/5  0.0000        90.00%      80.00%      0.0000
    found: window 2, first, max_people 1, max_passes 1       0.0909     1/11  0.1091        95.45%      90.91%      0.0000
    never                                                    0.2000      1/5  0.0000        90.00%      80.00%      0.0000

    Chance of being passed over (and the most times it can happen to one party)
    Rule                                                 solo      couple
    strict order                                        never       never
    found: window 2, first, max_people 1, max_passes 1  never  14.29% (1)
    never                                               never       never

    Decimals are rounded from exact fractions, which --exact prints.

    Recommended: found: window 2, first, max_people 1, max_passes 1. It fills 0.1091 more seats per boat than strict order.

    """
}

// By hand, in strict order: the skiff leaves empty whenever a couple is at the front. That's half
// of the time, or always if the taxi left one behind, which it does after half of its solos.
test "each boat of a fleet has its own column" {
  report = report_on(Input { boats: [("taxi", 2, 0), ("skiff", 1, 0)] }, "--exact")
  expect report.lines()[5..8]
    == ["Empty seats on each boat", "Rule            taxi   skiff", "strict order  0.1111  0.5556"]
  expect report.lines().has("  empty seats on skiff: 5/9")
}

test "--exact prints every figure as a fraction" {
  expect report_on(Input {}, "--exact").contains("""
    next
      empty seats: 1/11
      gain: 6/55
      seats filled: 21/22
      leave full: 10/11
      spare bags: 0
      solo passed over: 0
      couple passed over: 1/7

    """)
}

test "a fraction that's too long for the table is left to --exact" {
  expect report_on(Input { parties: solos_and_couples(1_000_000_000_000, 1) }).lines()[1]
    == "Rule          Empty seats    Gain  Seats filled  Leave full  Spare bags"
}
