// Which listed rule is recommended, and why another isn't acceptable.
import server/scenarios
import ./inputs { Input, report_on, solos_and_couples }

with scenarios

const rare_solos_tables = """
  Per boat
  Rule          Empty seats        Exactly    Gain  Seats filled  Leave full  Spare bags
  strict order       0.0050      199/40199  0.0000        99.75%      99.50%      0.0000
  next               0.0049  39601/8079401  0.0000        99.75%      99.51%      0.0000

  Chance of being passed over (and the most times it can happen to one party)
  Rule           solo     couple
  strict order  never      never
  next          never  0.00% (1)

  Decimals are rounded from exact fractions, which --exact prints.


  """

test "a rule that goes over either limit isn't recommended" {
  fallback = "Recommended: strict order. No acceptable rule leaves fewer empty seats."
  expect report_on(Input { allowed: `{"passes": 0}` }).lines().last_items(2)
    == [`Not acceptable: next. "couple" can be passed 1 time, and the limit is 0.`, fallback]
  expect report_on(Input { allowed: `{"passes": 1, "percent": 14.28}` }).lines().last_items(2) == [
    `Not acceptable: next. "couple" has a 14.29% chance of being passed, which is over 14.28%.`,
    fallback,
  ]
  expect report_on(Input { allowed: `{"passes": 1, "percent": 14.29}` }).lines().last()
    == "Recommended: next. It fills 0.1091 more seats per boat than strict order."
}

test "a chance that's just over the limit gets the places to show it" {
  (couples, limit, chance, printed_limit) = each(
    (199, "0", "0.002%", "0.00%"),
    (2, "7.14", "7.143%", "7.14%"),
    (9, "0.84", "0.8403%", "0.84%"),
  )
  parties = solos_and_couples(1, couples)
  unlimited = report_on(Input { parties })
  expect report_on(Input { parties, allowed: "\{\"passes\": 1, \"percent\": {limit}}" })
    == unlimited.cut_text("Recommended").0
      + "Not acceptable: next. \"couple\" has a {chance} chance of being passed, "
      + "which is over {printed_limit}.\n"
      + "Recommended: strict order. No acceptable rule leaves fewer empty seats.\n"
}

test "a gain that's too small to print still wins, and isn't called nothing" {
  expect report_on(Input { parties: solos_and_couples(1, 199) })
    == rare_solos_tables
      + "Recommended: next. It fills less than 0.0001 more seats per boat than strict order.\n"
}

test "of two rules that leave as many seats empty, the milder worst case wins" {
  input = Input {
    parties: [("solo", 1, 2, 2), ("day trio", 3, 0, 1)],
    boats: [("taxi", 5, 5)],
    rules: `{"name": "next", "window": 2}, {"name": "once of 3", "window": 3, "max_passes": 1}`,
    allowed: `{"passes": 3}`,
  }

  expect report_on(input) == """
    Per boat
    Rule          Empty seats    Exactly    Gain  Seats filled  Leave full  Spare bags
    strict order       1.1852      32/27  0.0000        76.30%      44.44%      1.9481
    next               0.8035  1280/1593  0.3817        83.93%      62.52%      1.6428
    once of 3          0.8035  1280/1593  0.3817        83.93%      61.32%      1.6428

    Chance of being passed over (and the most times it can happen to one party)
    Rule                solo    day trio
    strict order       never       never
    next           4.79% (1)  33.96% (2)
    once of 3     16.75% (1)  34.11% (1)

    Decimals are rounded from exact fractions, which --exact prints.

    Recommended: once of 3. It fills 0.3817 more seats per boat than strict order.

    """
}

test "of two rules that are also as mild, the one that's listed first wins" {
  input = Input {
    parties: [("trio", 3, 3, 3), ("couple", 2, 2, 2), ("solo", 1, 2, 1)],
    boats: [("launch", 5, 1), ("taxi", 6, 5)],
    rules: `
      {"name": "next solo", "window": 2, "max_people": 1},
      {"name": "of 3", "window": 3, "max_passes": 1},
      {"name": "next", "window": 2}
      `,
  }

  expect report_on(input, "--exact") == """
    Per boat
    Rule          Empty seats  Exactly    Gain  Seats filled  Leave full  Spare bags
    strict order       3.5556     32/9  0.0000        35.35%       0.00%      0.9167
    next solo          3.5312   113/32  0.0243        35.80%       0.00%      0.8906
    of 3               3.4583    83/24  0.0972        37.12%       0.00%      0.8125
    next               3.4583    83/24  0.0972        37.12%       0.00%      0.8125

    Empty seats on each boat
    Rule          launch    taxi
    strict order  5.0000  2.1111
    next solo     5.0000  2.0625
    of 3          5.0000  1.9167
    next          5.0000  1.9167

    Chance of being passed over (and the most times it can happen to one party)
    Rule                trio  couple   solo
    strict order       never   never  never
    next solo      7.41% (1)   never  never
    of 3          42.86% (1)   never  never
    next          28.57% (1)   never  never

    Exact figures
    strict order
      empty seats: 32/9
      empty seats on launch: 5
      empty seats on taxi: 19/9
      gain: 0
      seats filled: 35/99
      leave full: 0
      spare bags: 11/12
      trio passed over: 0
      couple passed over: 0
      solo passed over: 0
    next solo
      empty seats: 113/32
      empty seats on launch: 5
      empty seats on taxi: 33/16
      gain: 7/288
      seats filled: 63/176
      leave full: 0
      spare bags: 57/64
      trio passed over: 2/27
      couple passed over: 0
      solo passed over: 0
    of 3
      empty seats: 83/24
      empty seats on launch: 5
      empty seats on taxi: 23/12
      gain: 7/72
      seats filled: 49/132
      leave full: 0
      spare bags: 13/16
      trio passed over: 3/7
      couple passed over: 0
      solo passed over: 0
    next
      empty seats: 83/24
      empty seats on launch: 5
      empty seats on taxi: 23/12
      gain: 7/72
      seats filled: 49/132
      leave full: 0
      spare bags: 13/16
      trio passed over: 2/7
      couple passed over: 0
      solo passed over: 0

    Recommended: of 3. It fills 0.0972 more seats per boat than strict order.

    """
}
