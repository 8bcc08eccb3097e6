// Which rules a search finds.
import server/scenarios
import ./inputs { Input, report_on }

with scenarios

test "a search finds the rule, and shows what each limit buys" {
  input = Input { rules: none, search_window: 3 }
  expect report_on(input) == """
    Per boat
    Rule                                                Empty seats  Exactly    Gain  Seats filled  Leave full  Spare bags
    strict order                                             0.2000      1/5  0.0000        90.00%      80.00%      0.0000
    found: window 3, first, max_people 1, max_passes 1       0.0435     1/23  0.1565        97.83%      95.65%      0.0000

    Chance of being passed over (and the most times it can happen to one party)
    Rule                                                 solo      couple
    strict order                                        never       never
    found: window 3, first, max_people 1, max_passes 1  never  26.67% (1)

    Best rule for each limit on passes
    Rule                                                Limit  Empty seats    Gain
    strict order                                            0       0.2000  0.0000
    found: window 3, first, max_people 1, max_passes 1      1       0.0435  0.1565

    Best rule for each limit on chance
    Rule                                                 Limit  Empty seats    Gain
    strict order                                         0.00%       0.2000  0.0000
    found: window 2, first, max_people 1, max_passes 1  14.29%       0.0909  0.1091
    found: window 3, first, max_people 1, max_passes 1  26.67%       0.0435  0.1565

    Decimals are rounded from exact fractions, which --exact prints.

    Recommended: found: window 3, first, max_people 1, max_passes 1. It fills 0.1565 more seats per boat than strict order.

    """
}

test "with a huge limit on passes, a found rule still has both of its numbers" {
  input = Input {
    parties: [("solo", 1, 0, 2), ("couple", 2, 0, 1), ("family", 4, 0, 1)],
    boats: [("taxi", 4, 0)],
    rules: none,
    search_window: 3,
    allowed: `{"passes": 1000000}`,
  }

  expect report_on(input) == """
    Per boat
    Rule                                                  Empty seats           Exactly    Gain  Seats filled  Leave full  Spare bags
    strict order                                               0.5988           100/167  0.0000        85.03%      67.07%      0.0000
    found: window 3, largest, max_people 2, max_passes 3       0.0912  1231036/13494161  0.5076        97.72%      92.88%      0.0000

    Chance of being passed over (and the most times it can happen to one party)
    Rule                                                       solo      couple      family
    strict order                                              never       never       never
    found: window 3, largest, max_people 2, max_passes 3  2.57% (1)  12.53% (1)  54.11% (3)

    Best rule for each limit on passes
    Rule                                                  Limit  Empty seats    Gain
    strict order                                              0       0.5988  0.0000
    found: window 3, largest, max_people 2, max_passes 1      1       0.2330  0.3658
    found: window 3, largest, max_people 2, max_passes 2      2       0.1108  0.4880
    found: window 3, largest, max_people 2, max_passes 3      3       0.0912  0.5076

    Best rule for each limit on chance
    Rule                                                   Limit  Empty seats    Gain
    strict order                                           0.00%       0.5988  0.0000
    found: window 2, first, max_people 1, max_passes 3    26.27%       0.3416  0.2572
    found: window 2, first, max_people 2, max_passes 3    34.57%       0.2297  0.3691
    found: window 3, first, max_people 1, max_passes 3    46.70%       0.2080  0.3908
    found: window 3, first, max_people 2, max_passes 3    54.05%       0.0982  0.5006
    found: window 3, largest, max_people 2, max_passes 3  54.11%       0.0912  0.5076

    Decimals are rounded from exact fractions, which --exact prints.

    Recommended: found: window 3, largest, max_people 2, max_passes 3. It fills 0.5076 more seats per boat than strict order.

    """
}

test "a search sees that only the second boat's luggage lets anyone ahead" {
  input = Input {
    parties: [("day couple", 2, 0, 1), ("hotel couple", 2, 2, 1)],
    boats: [("large", 4, 4), ("small", 4, 2)],
    rules: none,
    search_window: 2,
  }

  expect report_on(input) == """
    Per boat
    Rule                                                Empty seats  Exactly    Gain  Seats filled  Leave full  Spare bags
    strict order                                             0.2500      1/4  0.0000        93.75%      87.50%      1.1250
    found: window 2, first, max_people 2, max_passes 1       0.1250      1/8  0.1250        96.88%      93.75%      1.0625

    Empty seats on each boat
    Rule                                                 large   small
    strict order                                        0.0000  0.5000
    found: window 2, first, max_people 2, max_passes 1  0.0000  0.2500

    Chance of being passed over (and the most times it can happen to one party)
    Rule                                                day couple  hotel couple
    strict order                                             never         never
    found: window 2, first, max_people 2, max_passes 1       never     6.45% (1)

    Best rule for each limit on passes
    Rule                                                Limit  Empty seats    Gain
    strict order                                            0       0.2500  0.0000
    found: window 2, first, max_people 2, max_passes 1      1       0.1250  0.1250

    Best rule for each limit on chance
    Rule                                                Limit  Empty seats    Gain
    strict order                                        0.00%       0.2500  0.0000
    found: window 2, first, max_people 2, max_passes 1  6.46%       0.1250  0.1250

    Decimals are rounded from exact fractions, which --exact prints.

    Recommended: found: window 2, first, max_people 2, max_passes 1. It fills 0.1250 more seats per boat than strict order.

    """
}

// With max_passes at 2 or 3, the best rule passes a day couple too often.
test "a search goes on past a max_passes that isn't acceptable" {
  input = Input {
    parties: [("day couple", 2, 1, 2), ("solo", 1, 1, 1), ("hotel couple", 2, 2, 1)],
    own: [("solo", `{"passes": 1000000}`), ("hotel couple", `{"passes": 1000000}`)],
    boats: [("small", 3, 3), ("launch", 7, 1)],
    rules: none,
    search_window: 3,
  }

  expect report_on(input) == """
    Per boat
    Rule                                                  Empty seats          Exactly    Gain  Seats filled  Leave full  Spare bags
    strict order                                               3.1739            73/23  0.0000        36.52%      17.39%      0.6957
    found: window 3, largest, max_people 2, max_passes 4       2.8280  5107033/1805912  0.3460        43.44%      25.94%      0.4485

    Empty seats on each boat
    Rule                                                   small  launch
    strict order                                          0.6522  5.6957
    found: window 3, largest, max_people 2, max_passes 4  0.4812  5.1747

    Chance of being passed over (and the most times it can happen to one party)
    Rule                                                  day couple       solo  hotel couple
    strict order                                               never      never         never
    found: window 3, largest, max_people 2, max_passes 4  23.46% (1)  2.56% (1)    70.62% (4)

    Best rule for each limit on passes
    Rule                                                  Limit  Empty seats    Gain
    strict order                                              0       3.1739  0.0000
    found: window 3, largest, max_people 2, max_passes 4      1       2.8280  0.3460

    Best rule for each limit on chance
    Rule                                                   Limit  Empty seats    Gain
    strict order                                           0.00%       3.1739  0.0000
    found: window 2, first, max_people 1, max_passes 1    14.64%       3.1231  0.0508
    found: window 2, first, max_people 1, max_passes 2    14.66%       3.1199  0.0540
    found: window 3, first, max_people 1, max_passes 1    32.49%       3.1021  0.0719
    found: window 2, first, max_people 2, max_passes 1    48.61%       2.9855  0.1884
    found: window 2, first, max_people 2, max_passes 2    49.82%       2.9454  0.2285
    found: window 3, first, max_people 2, max_passes 4    70.46%       2.8378  0.3361
    found: window 3, largest, max_people 2, max_passes 4  70.63%       2.8280  0.3460

    Decimals are rounded from exact fractions, which --exact prints.

    Recommended: found: window 3, largest, max_people 2, max_passes 4. It fills 0.3460 more seats per boat than strict order.

    """
}
