// A type of party's own limits on being passed, with listed rules.
import server/scenarios
import ./inputs { Input, report_on }

with scenarios

const airport = Input {
  parties: [
    ("solo", 1, 1, 20),
    ("couple", 2, 2, 35),
    ("cruise pair", 2, 4, 15),
    ("family", 4, 5, 22),
    ("group", 6, 6, 8),
  ],
  boats: [("taxi", 10, 12)],
  rules: `
    {"name": "next solo", "window": 2, "max_people": 1},
    {"name": "next party", "window": 2, "max_passes": 1},
    {"name": "first of 3", "window": 3, "max_passes": 2},
    {"name": "largest of 3", "window": 3, "max_passes": 2, "pick": "largest"},
    {"name": "anyone of 4", "window": 4}
    `,
}

const airport_tables = """
  Per boat
  Rule          Empty seats    Gain  Seats filled  Leave full  Spare bags
  strict order       1.5631  0.0000        84.37%      31.61%      1.8493
  next solo          1.4126  0.1505        85.87%      36.89%      1.6683
  next party         1.1123  0.4508        88.88%      42.23%      1.3070
  first of 3         0.8350  0.7281        91.65%      51.66%      0.9733
  largest of 3       0.8098  0.7533        91.90%      52.96%      0.9430
  anyone of 4        0.6840  0.8790        93.16%      57.87%      0.7917

  Chance of being passed over (and the most times it can happen to one party)
  Rule               solo     couple  cruise pair      family        group
  strict order      never      never        never       never        never
  next solo         never  1.65% (1)    4.57% (3)   6.49% (4)    9.94% (5)
  next party        never  1.61% (1)    9.49% (1)  15.93% (1)   32.41% (1)
  first of 3        never  4.03% (1)   21.44% (2)  31.69% (2)   47.59% (2)
  largest of 3  5.39% (2)  4.17% (2)   21.55% (2)  31.54% (2)   47.95% (2)
  anyone of 4       never  7.40% (1)   30.63% (6)  41.97% (7)  56.21% (13)

  Decimals are rounded from exact fractions, which --exact prints.


  """

const two_rules = `{"name": "next", "window": 2}, {"name": "of 3", "window": 3, "max_passes": 1}`

const two_rules_tables = """
  Per boat
  Rule          Empty seats  Exactly    Gain  Seats filled  Leave full  Spare bags
  strict order       0.2000      1/5  0.0000        90.00%      80.00%      0.0000
  next               0.0909     1/11  0.1091        95.45%      90.91%      0.0000
  of 3               0.0435     1/23  0.1565        97.83%      95.65%      0.0000

  Chance of being passed over (and the most times it can happen to one party)
  Rule           solo      couple
  strict order  never       never
  next          never  14.29% (1)
  of 3          never  26.67% (1)

  Decimals are rounded from exact fractions, which --exact prints.


  """

test "a type may accept a higher chance than the operator's" {
  input = Input {
    ..airport,
    own: [("group", `{"percent": 50}`)],
    allowed: `{"passes": 2, "percent": 35}`,
  }

  expect report_on(input) == airport_tables + """
    Not acceptable: next solo. "cruise pair" can be passed 3 times, and the limit is 2.
    Not acceptable: anyone of 4. "cruise pair" can be passed 6 times, and the limit is 2.
    Recommended: largest of 3. It fills 0.7533 more seats per boat than strict order.

    """
}

test "a type may accept more passes than the operator's" {
  input = Input {
    ..airport,
    own: [("group", `{"passes": 5}`)],
    allowed: `{"passes": 4, "percent": 10}`,
  }

  expect report_on(input) == airport_tables + """
    Not acceptable: next party. "family" has a 15.93% chance of being passed, which is over 10.00%.
    Not acceptable: first of 3. "cruise pair" has a 21.44% chance of being passed, which is over 10.00%.
    Not acceptable: largest of 3. "cruise pair" has a 21.55% chance of being passed, which is over 10.00%.
    Not acceptable: anyone of 4. "cruise pair" can be passed 6 times, and the limit is 4.
    Recommended: next solo. It fills 0.1505 more seats per boat than strict order.

    """
}

test "a type may be treated more gently, and a reason gives its own limit" {
  input = Input {
    ..airport,
    own: [("cruise pair", `{"percent": 20}`), ("group", `{"passes": 1}`)],
    allowed: `{"passes": 2, "percent": 50}`,
  }

  expect report_on(input) == airport_tables + """
    Not acceptable: next solo. "cruise pair" can be passed 3 times, and the limit is 2.
    Not acceptable: first of 3. "group" can be passed 2 times, and the limit is 1.
    Not acceptable: largest of 3. "group" can be passed 2 times, and the limit is 1.
    Not acceptable: anyone of 4. "cruise pair" can be passed 6 times, and the limit is 2.
    Recommended: next party. It fills 0.4508 more seats per boat than strict order.

    """
}

test "a type's percent counts even if the operator gives none" {
  input = Input {
    ..airport,
    own: [("group", `{"percent": 28.09}`)],
    rules: `
      {"name": "next small", "window": 2, "max_people": 2, "max_passes": 2},
      {"name": "solo once", "window": 2, "max_people": 1, "max_passes": 1}
      `,
    allowed: `{"passes": 2}`,
  }

  expect report_on(input) == """
    Per boat
    Rule          Empty seats    Gain  Seats filled  Leave full  Spare bags
    strict order       1.5631  0.0000        84.37%      31.61%      1.8493
    next small         1.0665  0.4966        89.34%      44.47%      1.2518
    solo once          1.4307  0.1324        85.69%      35.99%      1.6900

    Chance of being passed over (and the most times it can happen to one party)
    Rule           solo     couple  cruise pair      family       group
    strict order  never      never        never       never       never
    next small    never  1.56% (1)    9.47% (2)  15.50% (2)  28.09% (2)
    solo once     never  1.67% (1)    4.57% (1)   6.52% (1)   9.98% (1)

    Decimals are rounded from exact fractions, which --exact prints.

    Not acceptable: next small. "group" has a 28.093% chance of being passed, which is over 28.09%.
    Recommended: solo once. It fills 0.1324 more seats per boat than strict order.

    """
}

test "a type may be passed even if the operator allows nothing" {
  input = Input {
    own: [("solo", `{}`), ("couple", `{"passes": 1, "percent": 14.29}`)],
    rules: two_rules,
    allowed: `{"passes": 0, "percent": 0}`,
  }

  expect report_on(input) == two_rules_tables + """
    Not acceptable: of 3. "couple" has a 26.67% chance of being passed, which is over 14.29%.
    Recommended: next. It fills 0.1091 more seats per boat than strict order.

    """
}

test "a type's limit of 0 passes isn't taken for no limit" {
  input = Input {
    own: [("couple", `{"passes": 0}`)],
    rules: two_rules,
    allowed: `{"passes": 3, "percent": 100}`,
  }

  expect report_on(input) == two_rules_tables + """
    Not acceptable: next. "couple" can be passed 1 time, and the limit is 0.
    Not acceptable: of 3. "couple" can be passed 1 time, and the limit is 0.
    Recommended: strict order. No acceptable rule leaves fewer empty seats.

    """
}

test "a type's limit that's null is the operator's" {
  input = Input {
    own: [("couple", `{"passes": null, "percent": null}`)],
    rules: `{"name": "next", "window": 2}, {"name": "of 3", "window": 3}`,
    allowed: `{"passes": 1, "percent": 20}`,
  }

  expect report_on(input) == two_rules_tables + """
    Not acceptable: of 3. "couple" has a 26.67% chance of being passed, which is over 20.00%.
    Recommended: next. It fills 0.1091 more seats per boat than strict order.

    """
}
