// Which huge windows are solved. The scripts in test/ have the stands that take long to refuse.
import server/scenarios
import ./inputs { Input, error_on, report_on }

with scenarios

test "a huge window is solved if nobody could step ahead" {
  input = Input {
    parties: [("couple", 2, 0, 1)],
    boats: [("taxi", 3, 0)],
    rules: `{"name": "far", "window": 1000000000}`,
  }

  expect report_on(input) == """
    Per boat
    Rule          Empty seats  Exactly    Gain  Seats filled  Leave full  Spare bags
    strict order       1.0000        1  0.0000        66.67%       0.00%      0.0000
    far                1.0000        1  0.0000        66.67%       0.00%      0.0000

    Chance of being passed over (and the most times it can happen to one party)
    Rule          couple
    strict order   never
    far            never

    Decimals are rounded from exact fractions, which --exact prints.

    Recommended: strict order. No acceptable rule leaves fewer empty seats.

    """
}

test "a huge search is solved if each type's own limit is 0 passes" {
  input = Input {
    own: [("solo", `{"passes": 0}`), ("couple", `{"passes": 0}`)],
    search_window: 1_000_000,
    allowed: `{"passes": 3}`,
  }

  expect report_on(input) == """
    Per boat
    Rule          Empty seats  Exactly    Gain  Seats filled  Leave full  Spare bags
    strict order       0.2000      1/5  0.0000        90.00%      80.00%      0.0000
    next               0.0909     1/11  0.1091        95.45%      90.91%      0.0000

    Chance of being passed over (and the most times it can happen to one party)
    Rule           solo      couple
    strict order  never       never
    next          never  14.29% (1)

    Best rule for each limit on passes
    Rule          Limit  Empty seats    Gain
    strict order      0       0.2000  0.0000

    Best rule for each limit on chance
    Rule          Limit  Empty seats    Gain
    strict order  0.00%       0.2000  0.0000

    Decimals are rounded from exact fractions, which --exact prints.

    Not acceptable: next. "couple" can be passed 1 time, and the limit is 0.
    Recommended: strict order. No acceptable rule leaves fewer empty seats.

    """
}

test "a huge search is refused if only some types are held to 0 passes" {
  set_time_limit(120s)
  input = Input { own: [("couple", `{"passes": 0}`)], rules: none, search_window: 1_000_000 }
  expect error_on(input)
    == "water-taxis: the search is too large to solve: "
      + "the largest search window that would be solved is 33030\n"
}
