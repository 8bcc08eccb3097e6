// The two tables that a search adds, and the exact figures of the rules that they name.
import server/scenarios
import ./inputs { Input, report_on }

with scenarios

test "a search with a window of 1 finds nothing, and still shows the limits" {
  expect report_on(Input { search_window: 1 }).lines()[10..20] == [
    "Best rule for each limit on passes",
    "Rule          Limit  Empty seats    Gain",
    "strict order      0       0.2000  0.0000",
    "next              1       0.0909  0.1091",
    "",
    "Best rule for each limit on chance",
    "Rule           Limit  Empty seats    Gain",
    "strict order   0.00%       0.2000  0.0000",
    "next          14.29%       0.0909  0.1091",
    "",
  ]
}

test "a table of limits names listed rules too, even beyond the search's window" {
  input = Input {
    rules: `{"name": "next", "window": 2}, {"name": "far", "window": 4}`,
    search_window: 3,
    allowed: `{"passes": 1, "percent": 15}`,
  }

  expect report_on(input) == """
    Per boat
    Rule          Empty seats  Exactly    Gain  Seats filled  Leave full  Spare bags
    strict order       0.2000      1/5  0.0000        90.00%      80.00%      0.0000
    next               0.0909     1/11  0.1091        95.45%      90.91%      0.0000
    far                0.0213     1/47  0.1787        98.94%      97.87%      0.0000

    Chance of being passed over (and the most times it can happen to one party)
    Rule           solo      couple
    strict order  never       never
    next          never  14.29% (1)
    far           never  35.48% (1)

    Best rule for each limit on passes
    Rule          Limit  Empty seats    Gain
    strict order      0       0.2000  0.0000
    next              1       0.0909  0.1091

    Best rule for each limit on chance
    Rule                                                 Limit  Empty seats    Gain
    strict order                                         0.00%       0.2000  0.0000
    next                                                14.29%       0.0909  0.1091
    found: window 3, first, max_people 1, max_passes 1  26.67%       0.0435  0.1565
    far                                                 35.49%       0.0213  0.1787

    Decimals are rounded from exact fractions, which --exact prints.

    Not acceptable: far. "couple" has a 35.48% chance of being passed, which is over 15.00%.
    Recommended: next. It fills 0.1091 more seats per boat than strict order.

    """
}

test "a table of limits may begin with a rule that a type's own limits allow" {
  input = Input {
    own: [("couple", `{"passes": 1, "percent": 20}`)],
    rules: none,
    search_window: 3,
    allowed: `{"passes": 0}`,
  }

  expect report_on(input).ends_with("""
    Best rule for each limit on passes
    Rule                                                Limit  Empty seats    Gain
    found: window 2, first, max_people 1, max_passes 1      0       0.0909  0.1091

    Best rule for each limit on chance
    Rule                                                Limit  Empty seats    Gain
    found: window 2, first, max_people 1, max_passes 1  0.00%       0.0909  0.1091

    Decimals are rounded from exact fractions, which --exact prints.

    Recommended: found: window 2, first, max_people 1, max_passes 1. It fills 0.1091 more seats per boat than strict order.

    """)
}

test "a found rule that's only in a table of limits still has exact figures" {
  input = Input { rules: none, search_window: 2, allowed: `{"passes": 1, "percent": 14.28}` }
  expect report_on(input, "--exact") == """
    Per boat
    Rule          Empty seats  Exactly    Gain  Seats filled  Leave full  Spare bags
    strict order       0.2000      1/5  0.0000        90.00%      80.00%      0.0000

    Chance of being passed over (and the most times it can happen to one party)
    Rule           solo  couple
    strict order  never   never

    Best rule for each limit on passes
    Rule          Limit  Empty seats    Gain
    strict order      0       0.2000  0.0000

    Best rule for each limit on chance
    Rule                                                 Limit  Empty seats    Gain
    strict order                                         0.00%       0.2000  0.0000
    found: window 2, first, max_people 1, max_passes 1  14.29%       0.0909  0.1091

    Exact figures
    strict order
      empty seats: 1/5
      gain: 0
      seats filled: 9/10
      leave full: 4/5
      spare bags: 0
      solo passed over: 0
      couple passed over: 0
    found: window 2, first, max_people 1, max_passes 1
      empty seats: 1/11
      gain: 6/55
      seats filled: 21/22
      leave full: 10/11
      spare bags: 0
      solo passed over: 0
      couple passed over: 1/7

    Recommended: strict order. No acceptable rule leaves fewer empty seats.

    """
}

test "each found rule has one block of exact figures, in the order first named" {
  input = Input {
    parties: [("solo", 1, 0, 1), ("couple", 2, 1, 1)],
    boats: [("small", 2, 1), ("large", 3, 1)],
    rules: `{"name": "mine", "window": 1}`,
    search_window: 3,
    allowed: `{"passes": 2}`,
  }

  expect report_on(input, "--exact") == """
    Per boat
    Rule                                                Empty seats  Exactly    Gain  Seats filled  Leave full  Spare bags
    strict order                                             0.2727     3/11  0.0000        89.09%      72.73%      0.2576
    mine                                                     0.2727     3/11  0.0000        89.09%      72.73%      0.2576
    found: window 3, first, max_people 1, max_passes 2       0.0840   79/940  0.1887        96.64%      91.60%      0.1947

    Empty seats on each boat
    Rule                                                 small   large
    strict order                                        0.1515  0.3939
    mine                                                0.1515  0.3939
    found: window 3, first, max_people 1, max_passes 2  0.0298  0.1383

    Chance of being passed over (and the most times it can happen to one party)
    Rule                                                 solo      couple
    strict order                                        never       never
    mine                                                never       never
    found: window 3, first, max_people 1, max_passes 2  never  38.51% (2)

    Best rule for each limit on passes
    Rule                                                Limit  Empty seats    Gain
    strict order                                            0       0.2727  0.0000
    found: window 3, first, max_people 1, max_passes 1      1       0.0948  0.1779
    found: window 3, first, max_people 1, max_passes 2      2       0.0840  0.1887

    Best rule for each limit on chance
    Rule                                                 Limit  Empty seats    Gain
    strict order                                         0.00%       0.2727  0.0000
    found: window 2, first, max_people 1, max_passes 1  18.85%       0.1477  0.1250
    found: window 3, first, max_people 1, max_passes 1  37.91%       0.0948  0.1779
    found: window 3, first, max_people 1, max_passes 2  38.51%       0.0840  0.1887

    Exact figures
    strict order
      empty seats: 3/11
      empty seats on small: 5/33
      empty seats on large: 13/33
      gain: 0
      seats filled: 49/55
      leave full: 8/11
      spare bags: 17/66
      solo passed over: 0
      couple passed over: 0
    mine
      empty seats: 3/11
      empty seats on small: 5/33
      empty seats on large: 13/33
      gain: 0
      seats filled: 49/55
      leave full: 8/11
      spare bags: 17/66
      solo passed over: 0
      couple passed over: 0
    found: window 3, first, max_people 1, max_passes 2
      empty seats: 79/940
      empty seats on small: 7/235
      empty seats on large: 13/94
      gain: 1951/10340
      seats filled: 2271/2350
      leave full: 861/940
      spare bags: 183/940
      solo passed over: 0
      couple passed over: 583/1514
    found: window 3, first, max_people 1, max_passes 1
      empty seats: 11/116
      empty seats on small: 7/232
      empty seats on large: 37/232
      gain: 227/1276
      seats filled: 279/290
      leave full: 105/116
      spare bags: 23/116
      solo passed over: 0
      couple passed over: 47/124
    found: window 2, first, max_people 1, max_passes 1
      empty seats: 13/88
      empty seats on small: 3/44
      empty seats on large: 5/22
      gain: 1/8
      seats filled: 207/220
      leave full: 75/88
      spare bags: 19/88
      solo passed over: 0
      couple passed over: 13/69

    Recommended: found: window 3, first, max_people 1, max_passes 2. It fills 0.1887 more seats per boat than strict order.

    """
}
