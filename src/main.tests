// These tests run the real main on a simulated machine.
import server/scenarios { CommandResult, run_command, start_command }

const small = `
  {
    "parties": [
      {"name": "solo", "people": 1, "bags": 0, "share": 1},
      {"name": "couple", "people": 2, "bags": 0, "share": 1}
    ],
    "boats": [{"name": "taxi", "seats": 2, "bags": 0}],
    "rules": [{"name": "next", "window": 2}],
    "allowed": {"passes": 1}
  }
  `

fn with_tool(scene: fn()) {
  scenarios.run(main, autostart: false, files: [("small.json", small)], scene)
}

// figures.tests works these numbers out by hand.
const small_report = """
  Per boat
  Rule          Empty seats  Exactly    Gain  Seats filled  Leave full  Spare bags
  strict order       0.2000      1/5  0.0000        90.00%      80.00%      0.0000
  next               0.0909     1/11  0.1091        95.45%      90.91%      0.0000

  Chance of being passed over (and the most times it can happen to one party)
  Rule           solo      couple
  strict order  never       never
  next          never  14.29% (1)

  Decimals are rounded from exact fractions, which --exact prints.

  Recommended: next. It fills 0.1091 more seats per boat than strict order.

  """

test "a file and standard input give the same report" with scenarios {
  with_tool(() => {
    expected = CommandResult { stdout: small_report }
    expect run_command("small.json") == expected
    expect run_command("-", input: small) == expected
  })
}

// Runs the small example after an edit, and returns the report's lines.
fn report_after(before: Str, after: Str, options: Str = "") -> List<Text> {
  run = run_command("{options} -", input: small.replace(before, after))
  expect run.exit_code == 0 and run.stderr == ""
  run.stdout.lines().map(line => "{line}")
}

test "a rule that goes over either limit isn't recommended" with scenarios {
  with_tool(() => {
    fallback = "Recommended: strict order. No acceptable rule leaves fewer empty seats."
    expect report_after(`"passes": 1`, `"passes": 0`).last_items(2)
      == [`Not acceptable: next. "couple" can be passed 1 time, and the limit is 0.`, fallback]
    expect report_after(`"passes": 1`, `"passes": 1, "percent": 14.28`).last_items(2) == [
      `Not acceptable: next. "couple" has a 14.29% chance of being passed, which is over 14.28%.`,
      fallback,
    ]
    expect report_after(`"passes": 1`, `"passes": 1, "percent": 14.29`).last()
      == "Recommended: next. It fills 0.1091 more seats per boat than strict order."
  })
}

// The small example, with one solo to this many couples.
fn with_couples(share: Int) -> Text {
  small.replace(
    `"people": 2, "bags": 0, "share": 1`,
    `"people": 2, "bags": 0, "share": ` + "{share}",
  )
}

const rare_solos_tables = """
  Per boat
  Rule          Empty seats        Exactly    Gain  Seats filled  Leave full  Spare bags
  strict order       0.0050      199/40199  0.0000        99.75%      99.50%      0.0000
  next               0.0049  39601/8079401  0.0000        99.75%      99.51%      0.0000

  Chance of being passed over (and the most times it can happen to one party)
  Rule           solo     couple
  strict order  never      never
  next          never  0.00% (1)

  Decimals are rounded from exact fractions, which --exact prints.


  """

test "a gain that's too small to print still wins, and isn't called nothing" with scenarios {
  with_tool(() => {
    expect run_command("-", input: with_couples(199)) == CommandResult {
      stdout: rare_solos_tables
        + "Recommended: next. It fills less than 0.0001 more seats per boat than strict order.\n",
    }
  })
}

test "a chance that's just over the limit gets the places to show it" with scenarios {
  (couples, limit, chance, printed_limit) = each(
    (199, "0", "0.002%", "0.00%"),
    (2, "7.14", "7.143%", "7.14%"),
    (9, "0.84", "0.8403%", "0.84%"),
  )
  with_tool(() => {
    input = with_couples(couples).replace(`"passes": 1`, `"passes": 1, "percent": ` + limit)
    (tables, _) = run_command("-", input: with_couples(couples)).stdout.cut_text("Recommended")
    expect run_command("-", input: input) == CommandResult {
      stdout: "{tables}Not acceptable: next. \"couple\" has a {chance} chance of being passed, "
        + "which is over {printed_limit}.\n"
        + "Recommended: strict order. No acceptable rule leaves fewer empty seats.\n",
    }
  })
}

test "with no rules to compare, strict order is still measured" with scenarios {
  with_tool(() => {
    expect report_after(`{"name": "next", "window": 2}`, "").last()
      == "Recommended: strict order. No acceptable rule leaves fewer empty seats."
  })
}

test "leaving the rules out lists none" with scenarios {
  with_tool(() => {
    input = small.replace(`"rules": [{"name": "next", "window": 2}],`, "")
    expect run_command("-", input: input) == CommandResult {
      stdout: """
        Per boat
        Rule          Empty seats  Exactly    Gain  Seats filled  Leave full  Spare bags
        strict order       0.2000      1/5  0.0000        90.00%      80.00%      0.0000

        Chance of being passed over (and the most times it can happen to one party)
        Rule           solo  couple
        strict order  never   never

        Decimals are rounded from exact fractions, which --exact prints.

        Recommended: strict order. No acceptable rule leaves fewer empty seats.

        """,
    }
  })
}

test "--exact prints every figure as a fraction" with scenarios {
  with_tool(() => {
    expect run_command("--exact small.json").stdout.contains("""
      next
        empty seats: 1/11
        gain: 6/55
        seats filled: 21/22
        leave full: 10/11
        spare bags: 0
        solo passed over: 0
        couple passed over: 1/7

      """)
  })
}

test "a fraction that's too long for the table is left to --exact" with scenarios {
  with_tool(() => {
    lines = report_after(`"share": 1},`, `"share": 1000000000000},`)
    expect lines[1] == "Rule          Empty seats    Gain  Seats filled  Leave full  Spare bags"
  })
}

// By hand, in strict order: the skiff leaves empty whenever a couple is at the front. That's half
// of the time, or always if the taxi left one behind, which it does after half of its solos.
test "each boat of a fleet has its own column" with scenarios {
  with_tool(() => {
    lines = report_after(
      `"bags": 0}]`,
      `"bags": 0}, {"name": "skiff", "seats": 1, "bags": 0}]`,
      "--exact",
    )
    expect lines[5..8] == [
      "Empty seats on each boat",
      "Rule            taxi   skiff",
      "strict order  0.1111  0.5556",
    ]
    expect lines.has("  empty seats on skiff: 5/9")
  })
}

test "a party that's too large is rejected, and nothing is reported" with scenarios {
  with_tool(() => {
    expect run_command("-", input: small.replace(`"people": 2`, `"people": 3`)) == CommandResult {
      exit_code: 1,
      stderr: "water-taxis: no boat can carry the party \"couple\", of 3 people with 0 bags\n",
    }
  })
}

test "with a search, a rule's name can't begin with found:" with scenarios {
  with_tool(() => {
    input = small
      .replace(`"next"`, `"Found: mine"`)
      .replace(`"allowed"`, `"search": {"window": 2}, "allowed"`)
    expect run_command("-", input: input) == CommandResult {
      exit_code: 1,
      stderr: "water-taxis: the name \"Found: mine\" is already taken\n",
    }
  })
}

// test/too-large.sh has the stands that are refused.
test "a huge window is solved if nobody could step ahead" with scenarios {
  with_tool(() => {
    couples = small
      .replace(`{"name": "solo", "people": 1, "bags": 0, "share": 1},`, "")
      .replace(`"seats": 2`, `"seats": 3`)
      .replace(`"next", "window": 2`, `"far", "window": 1000000000`)
    expect run_command("-", input: couples) == CommandResult {
      stdout: """
        Per boat
        Rule          Empty seats  Exactly    Gain  Seats filled  Leave full  Spare bags
        strict order       1.0000        1  0.0000        66.67%       0.00%      0.0000
        far                1.0000        1  0.0000        66.67%       0.00%      0.0000

        Chance of being passed over (and the most times it can happen to one party)
        Rule          couple
        strict order   never
        far            never

        Decimals are rounded from exact fractions, which --exact prints.

        Recommended: strict order. No acceptable rule leaves fewer empty seats.

        """,
    }
  })
}

test "a wrong description exits with 1, and a wrong command line with 2" with scenarios {
  with_tool(() => {
    expect run_command("-", input: small.replace(`"window": 2`, `"window": 0`)) == CommandResult {
      exit_code: 1,
      stderr: "water-taxis: \"rules[0].window\": must be 1 or more\n",
    }

    expect run_command("x")
      == CommandResult { exit_code: 2, stderr: "water-taxis: \"x\": no such file or folder\n" }
    expect run_command("").exit_code == 2
    expect run_command("--help").stdout.contains("usage")
  })
}

test "a reader that goes away ends the tool with 141" with scenarios {
  with_tool(() => {
    process = start_command("small.json")
    process.close_output()
    expect process.wait_for_exit(1m) == 141
  })
}

// The small example, with these fields in place of its rules and its limits.
fn small_with(fields: Str) -> Text { small.cut_text(`"rules"`).0 + fields + "}" }

test "a search finds the rule, and shows what each limit buys" with scenarios {
  input = small_with(`"search": {"window": 3}, "allowed": {"passes": 1}`)
  with_tool(() => {
    expect run_command("-", input: input) == CommandResult {
      stdout: """
        Per boat
        Rule                                                Empty seats  Exactly    Gain  Seats filled  Leave full  Spare bags
        strict order                                             0.2000      1/5  0.0000        90.00%      80.00%      0.0000
        found: window 3, first, max_people 1, max_passes 1       0.0435     1/23  0.1565        97.83%      95.65%      0.0000

        Chance of being passed over (and the most times it can happen to one party)
        Rule                                                 solo      couple
        strict order                                        never       never
        found: window 3, first, max_people 1, max_passes 1  never  26.67% (1)

        Best rule for each limit on passes
        Rule                                                Limit  Empty seats    Gain
        strict order                                            0       0.2000  0.0000
        found: window 3, first, max_people 1, max_passes 1      1       0.0435  0.1565

        Best rule for each limit on chance
        Rule                                                 Limit  Empty seats    Gain
        strict order                                         0.00%       0.2000  0.0000
        found: window 2, first, max_people 1, max_passes 1  14.29%       0.0909  0.1091
        found: window 3, first, max_people 1, max_passes 1  26.67%       0.0435  0.1565

        Decimals are rounded from exact fractions, which --exact prints.

        Recommended: found: window 3, first, max_people 1, max_passes 1. It fills 0.1565 more seats per boat than strict order.

        """,
    }
  })
}

test "a found rule that's only in a table of limits still has exact figures" with scenarios {
  input = small_with(`"search": {"window": 2}, "allowed": {"passes": 1, "percent": 14.28}`)
  with_tool(() => {
    expect run_command("--exact -", input: input) == CommandResult {
      stdout: """
        Per boat
        Rule          Empty seats  Exactly    Gain  Seats filled  Leave full  Spare bags
        strict order       0.2000      1/5  0.0000        90.00%      80.00%      0.0000

        Chance of being passed over (and the most times it can happen to one party)
        Rule           solo  couple
        strict order  never   never

        Best rule for each limit on passes
        Rule          Limit  Empty seats    Gain
        strict order      0       0.2000  0.0000

        Best rule for each limit on chance
        Rule                                                 Limit  Empty seats    Gain
        strict order                                         0.00%       0.2000  0.0000
        found: window 2, first, max_people 1, max_passes 1  14.29%       0.0909  0.1091

        Exact figures
        strict order
          empty seats: 1/5
          gain: 0
          seats filled: 9/10
          leave full: 4/5
          spare bags: 0
          solo passed over: 0
          couple passed over: 0
        found: window 2, first, max_people 1, max_passes 1
          empty seats: 1/11
          gain: 6/55
          seats filled: 21/22
          leave full: 10/11
          spare bags: 0
          solo passed over: 0
          couple passed over: 1/7

        Recommended: strict order. No acceptable rule leaves fewer empty seats.

        """,
    }
  })
}

test "a table of limits names listed rules too, even beyond the search's window" with scenarios {
  input = small_with(`
    "rules": [{"name": "next", "window": 2}, {"name": "far", "window": 4}],
    "search": {"window": 3},
    "allowed": {"passes": 1, "percent": 15}
    `)
  with_tool(() => {
    expect run_command("-", input: input) == CommandResult {
      stdout: """
        Per boat
        Rule          Empty seats  Exactly    Gain  Seats filled  Leave full  Spare bags
        strict order       0.2000      1/5  0.0000        90.00%      80.00%      0.0000
        next               0.0909     1/11  0.1091        95.45%      90.91%      0.0000
        far                0.0213     1/47  0.1787        98.94%      97.87%      0.0000

        Chance of being passed over (and the most times it can happen to one party)
        Rule           solo      couple
        strict order  never       never
        next          never  14.29% (1)
        far           never  35.48% (1)

        Best rule for each limit on passes
        Rule          Limit  Empty seats    Gain
        strict order      0       0.2000  0.0000
        next              1       0.0909  0.1091

        Best rule for each limit on chance
        Rule                                                 Limit  Empty seats    Gain
        strict order                                         0.00%       0.2000  0.0000
        next                                                14.29%       0.0909  0.1091
        found: window 3, first, max_people 1, max_passes 1  26.67%       0.0435  0.1565
        far                                                 35.49%       0.0213  0.1787

        Decimals are rounded from exact fractions, which --exact prints.

        Not acceptable: far. "couple" has a 35.48% chance of being passed, which is over 15.00%.
        Recommended: next. It fills 0.1091 more seats per boat than strict order.

        """,
    }
  })
}

test "with a huge limit on passes, a found rule still has both of its numbers" with scenarios {
  input = `
    {
      "parties": [
        {"name": "solo", "people": 1, "bags": 0, "share": 2},
        {"name": "couple", "people": 2, "bags": 0, "share": 1},
        {"name": "family", "people": 4, "bags": 0, "share": 1}
      ],
      "boats": [{"name": "taxi", "seats": 4, "bags": 0}],
      "search": {"window": 3},
      "allowed": {"passes": 1000000}
    }
    `
  with_tool(() => {
    expect run_command("-", input: input) == CommandResult {
      stdout: """
        Per boat
        Rule                                                  Empty seats           Exactly    Gain  Seats filled  Leave full  Spare bags
        strict order                                               0.5988           100/167  0.0000        85.03%      67.07%      0.0000
        found: window 3, largest, max_people 2, max_passes 3       0.0912  1231036/13494161  0.5076        97.72%      92.88%      0.0000

        Chance of being passed over (and the most times it can happen to one party)
        Rule                                                       solo      couple      family
        strict order                                              never       never       never
        found: window 3, largest, max_people 2, max_passes 3  2.57% (1)  12.53% (1)  54.11% (3)

        Best rule for each limit on passes
        Rule                                                  Limit  Empty seats    Gain
        strict order                                              0       0.5988  0.0000
        found: window 3, largest, max_people 2, max_passes 1      1       0.2330  0.3658
        found: window 3, largest, max_people 2, max_passes 2      2       0.1108  0.4880
        found: window 3, largest, max_people 2, max_passes 3      3       0.0912  0.5076

        Best rule for each limit on chance
        Rule                                                   Limit  Empty seats    Gain
        strict order                                           0.00%       0.5988  0.0000
        found: window 2, first, max_people 1, max_passes 3    26.27%       0.3416  0.2572
        found: window 2, first, max_people 2, max_passes 3    34.57%       0.2297  0.3691
        found: window 3, first, max_people 1, max_passes 3    46.70%       0.2080  0.3908
        found: window 3, first, max_people 2, max_passes 3    54.05%       0.0982  0.5006
        found: window 3, largest, max_people 2, max_passes 3  54.11%       0.0912  0.5076

        Decimals are rounded from exact fractions, which --exact prints.

        Recommended: found: window 3, largest, max_people 2, max_passes 3. It fills 0.5076 more seats per boat than strict order.

        """,
    }
  })
}

test "each found rule has one block of exact figures, in the order first named" with scenarios {
  input = `
    {
      "parties": [
        {"name": "solo", "people": 1, "bags": 0, "share": 1},
        {"name": "couple", "people": 2, "bags": 1, "share": 1}
      ],
      "boats": [{"name": "small", "seats": 2, "bags": 1}, {"name": "large", "seats": 3, "bags": 1}],
      "rules": [{"name": "mine", "window": 1}],
      "search": {"window": 3},
      "allowed": {"passes": 2}
    }
    `
  with_tool(() => {
    expect run_command("--exact -", input: input) == CommandResult {
      stdout: """
        Per boat
        Rule                                                Empty seats  Exactly    Gain  Seats filled  Leave full  Spare bags
        strict order                                             0.2727     3/11  0.0000        89.09%      72.73%      0.2576
        mine                                                     0.2727     3/11  0.0000        89.09%      72.73%      0.2576
        found: window 3, first, max_people 1, max_passes 2       0.0840   79/940  0.1887        96.64%      91.60%      0.1947

        Empty seats on each boat
        Rule                                                 small   large
        strict order                                        0.1515  0.3939
        mine                                                0.1515  0.3939
        found: window 3, first, max_people 1, max_passes 2  0.0298  0.1383

        Chance of being passed over (and the most times it can happen to one party)
        Rule                                                 solo      couple
        strict order                                        never       never
        mine                                                never       never
        found: window 3, first, max_people 1, max_passes 2  never  38.51% (2)

        Best rule for each limit on passes
        Rule                                                Limit  Empty seats    Gain
        strict order                                            0       0.2727  0.0000
        found: window 3, first, max_people 1, max_passes 1      1       0.0948  0.1779
        found: window 3, first, max_people 1, max_passes 2      2       0.0840  0.1887

        Best rule for each limit on chance
        Rule                                                 Limit  Empty seats    Gain
        strict order                                         0.00%       0.2727  0.0000
        found: window 2, first, max_people 1, max_passes 1  18.85%       0.1477  0.1250
        found: window 3, first, max_people 1, max_passes 1  37.91%       0.0948  0.1779
        found: window 3, first, max_people 1, max_passes 2  38.51%       0.0840  0.1887

        Exact figures
        strict order
          empty seats: 3/11
          empty seats on small: 5/33
          empty seats on large: 13/33
          gain: 0
          seats filled: 49/55
          leave full: 8/11
          spare bags: 17/66
          solo passed over: 0
          couple passed over: 0
        mine
          empty seats: 3/11
          empty seats on small: 5/33
          empty seats on large: 13/33
          gain: 0
          seats filled: 49/55
          leave full: 8/11
          spare bags: 17/66
          solo passed over: 0
          couple passed over: 0
        found: window 3, first, max_people 1, max_passes 2
          empty seats: 79/940
          empty seats on small: 7/235
          empty seats on large: 13/94
          gain: 1951/10340
          seats filled: 2271/2350
          leave full: 861/940
          spare bags: 183/940
          solo passed over: 0
          couple passed over: 583/1514
        found: window 3, first, max_people 1, max_passes 1
          empty seats: 11/116
          empty seats on small: 7/232
          empty seats on large: 37/232
          gain: 227/1276
          seats filled: 279/290
          leave full: 105/116
          spare bags: 23/116
          solo passed over: 0
          couple passed over: 47/124
        found: window 2, first, max_people 1, max_passes 1
          empty seats: 13/88
          empty seats on small: 3/44
          empty seats on large: 5/22
          gain: 1/8
          seats filled: 207/220
          leave full: 75/88
          spare bags: 19/88
          solo passed over: 0
          couple passed over: 13/69

        Recommended: found: window 3, first, max_people 1, max_passes 2. It fills 0.1887 more seats per boat than strict order.

        """,
    }
  })
}

test "a search with a window of 1 finds nothing, and still shows the limits" with scenarios {
  with_tool(() => {
    lines = report_after(`"allowed"`, `"search": {"window": 1}, "allowed"`)
    expect lines[10..20] == [
      "Best rule for each limit on passes",
      "Rule          Limit  Empty seats    Gain",
      "strict order      0       0.2000  0.0000",
      "next              1       0.0909  0.1091",
      "",
      "Best rule for each limit on chance",
      "Rule           Limit  Empty seats    Gain",
      "strict order   0.00%       0.2000  0.0000",
      "next          14.29%       0.0909  0.1091",
      "",
    ]
  })
}

// Gives the type of party with this name limits of its own.
fn with_own(input: Str, name: Str, allowed: Str) -> Text {
  input.replace("\"name\": \"{name}\",", "\"name\": \"{name}\", \"allowed\": {allowed},")
}

const airport_rules = `
  {"name": "next solo", "window": 2, "max_people": 1},
  {"name": "next party", "window": 2, "max_passes": 1},
  {"name": "first of 3", "window": 3, "max_passes": 2},
  {"name": "largest of 3", "window": 3, "max_passes": 2, "pick": "largest"},
  {"name": "anyone of 4", "window": 4}
  `

fn airport(allowed: Str, rules: Str = airport_rules) -> Text {
  parties_and_boats = `
    "parties": [
      {"name": "solo", "people": 1, "bags": 1, "share": 20},
      {"name": "couple", "people": 2, "bags": 2, "share": 35},
      {"name": "cruise pair", "people": 2, "bags": 4, "share": 15},
      {"name": "family", "people": 4, "bags": 5, "share": 22},
      {"name": "group", "people": 6, "bags": 6, "share": 8}
    ],
    "boats": [{"name": "taxi", "seats": 10, "bags": 12}]
    `
  "\{{parties_and_boats}, \"rules\": [{rules}], \"allowed\": {allowed}}"
}

const airport_tables = """
  Per boat
  Rule          Empty seats    Gain  Seats filled  Leave full  Spare bags
  strict order       1.5631  0.0000        84.37%      31.61%      1.8493
  next solo          1.4126  0.1505        85.87%      36.89%      1.6683
  next party         1.1123  0.4508        88.88%      42.23%      1.3070
  first of 3         0.8350  0.7281        91.65%      51.66%      0.9733
  largest of 3       0.8098  0.7533        91.90%      52.96%      0.9430
  anyone of 4        0.6840  0.8790        93.16%      57.87%      0.7917

  Chance of being passed over (and the most times it can happen to one party)
  Rule               solo     couple  cruise pair      family        group
  strict order      never      never        never       never        never
  next solo         never  1.65% (1)    4.57% (3)   6.49% (4)    9.94% (5)
  next party        never  1.61% (1)    9.49% (1)  15.93% (1)   32.41% (1)
  first of 3        never  4.03% (1)   21.44% (2)  31.69% (2)   47.59% (2)
  largest of 3  5.39% (2)  4.17% (2)   21.55% (2)  31.54% (2)   47.95% (2)
  anyone of 4       never  7.40% (1)   30.63% (6)  41.97% (7)  56.21% (13)

  Decimals are rounded from exact fractions, which --exact prints.


  """

test "a type may accept a higher chance than the operator's" with scenarios {
  input = with_own(airport(`{"passes": 2, "percent": 35}`), "group", `{"percent": 50}`)
  with_tool(() => {
    expect run_command("-", input: input) == CommandResult {
      stdout: airport_tables + """
        Not acceptable: next solo. "cruise pair" can be passed 3 times, and the limit is 2.
        Not acceptable: anyone of 4. "cruise pair" can be passed 6 times, and the limit is 2.
        Recommended: largest of 3. It fills 0.7533 more seats per boat than strict order.

        """,
    }
  })
}

test "a type may accept more passes than the operator's" with scenarios {
  input = with_own(airport(`{"passes": 4, "percent": 10}`), "group", `{"passes": 5}`)
  with_tool(() => {
    expect run_command("-", input: input) == CommandResult {
      stdout: airport_tables + """
        Not acceptable: next party. "family" has a 15.93% chance of being passed, which is over 10.00%.
        Not acceptable: first of 3. "cruise pair" has a 21.44% chance of being passed, which is over 10.00%.
        Not acceptable: largest of 3. "cruise pair" has a 21.55% chance of being passed, which is over 10.00%.
        Not acceptable: anyone of 4. "cruise pair" can be passed 6 times, and the limit is 4.
        Recommended: next solo. It fills 0.1505 more seats per boat than strict order.

        """,
    }
  })
}

test "a type may be treated more gently, and a reason gives its own limit" with scenarios {
  one = with_own(airport(`{"passes": 2, "percent": 50}`), "cruise pair", `{"percent": 20}`)
  input = with_own(one, "group", `{"passes": 1}`)
  with_tool(() => {
    expect run_command("-", input: input) == CommandResult {
      stdout: airport_tables + """
        Not acceptable: next solo. "cruise pair" can be passed 3 times, and the limit is 2.
        Not acceptable: first of 3. "group" can be passed 2 times, and the limit is 1.
        Not acceptable: largest of 3. "group" can be passed 2 times, and the limit is 1.
        Not acceptable: anyone of 4. "cruise pair" can be passed 6 times, and the limit is 2.
        Recommended: next party. It fills 0.4508 more seats per boat than strict order.

        """,
    }
  })
}

test "a type's percent counts even if the operator gives none" with scenarios {
  rules = `
    {"name": "next small", "window": 2, "max_people": 2, "max_passes": 2},
    {"name": "solo once", "window": 2, "max_people": 1, "max_passes": 1}
    `
  input = with_own(airport(`{"passes": 2}`, rules), "group", `{"percent": 28.09}`)
  with_tool(() => {
    expect run_command("-", input: input) == CommandResult {
      stdout: """
        Per boat
        Rule          Empty seats    Gain  Seats filled  Leave full  Spare bags
        strict order       1.5631  0.0000        84.37%      31.61%      1.8493
        next small         1.0665  0.4966        89.34%      44.47%      1.2518
        solo once          1.4307  0.1324        85.69%      35.99%      1.6900

        Chance of being passed over (and the most times it can happen to one party)
        Rule           solo     couple  cruise pair      family       group
        strict order  never      never        never       never       never
        next small    never  1.56% (1)    9.47% (2)  15.50% (2)  28.09% (2)
        solo once     never  1.67% (1)    4.57% (1)   6.52% (1)   9.98% (1)

        Decimals are rounded from exact fractions, which --exact prints.

        Not acceptable: next small. "group" has a 28.093% chance of being passed, which is over 28.09%.
        Recommended: solo once. It fills 0.1324 more seats per boat than strict order.

        """,
    }
  })
}

// The small example with a second rule, the operator's limits and the couples' own.
fn small_with_own(allowed: Str, couples: Str) -> Text {
  rules = `[{"name": "next", "window": 2}, {"name": "of 3", "window": 3, "max_passes": 1}]`
  with_own(small_with("\"rules\": {rules}, \"allowed\": {allowed}"), "couple", couples)
}

const two_rules_tables = """
  Per boat
  Rule          Empty seats  Exactly    Gain  Seats filled  Leave full  Spare bags
  strict order       0.2000      1/5  0.0000        90.00%      80.00%      0.0000
  next               0.0909     1/11  0.1091        95.45%      90.91%      0.0000
  of 3               0.0435     1/23  0.1565        97.83%      95.65%      0.0000

  Chance of being passed over (and the most times it can happen to one party)
  Rule           solo      couple
  strict order  never       never
  next          never  14.29% (1)
  of 3          never  26.67% (1)

  Decimals are rounded from exact fractions, which --exact prints.


  """

test "a type may be passed even if the operator allows nothing" with scenarios {
  input = small_with_own(`{"passes": 0, "percent": 0}`, `{"passes": 1, "percent": 14.29}`)
  with_tool(() => {
    expect run_command("-", input: with_own(input, "solo", `{}`)) == CommandResult {
      stdout: two_rules_tables + """
        Not acceptable: of 3. "couple" has a 26.67% chance of being passed, which is over 14.29%.
        Recommended: next. It fills 0.1091 more seats per boat than strict order.

        """,
    }
  })
}

test "a type's limit of 0 passes isn't taken for no limit" with scenarios {
  input = small_with_own(`{"passes": 3, "percent": 100}`, `{"passes": 0}`)
  with_tool(() => {
    expect run_command("-", input: input) == CommandResult {
      stdout: two_rules_tables + """
        Not acceptable: next. "couple" can be passed 1 time, and the limit is 0.
        Not acceptable: of 3. "couple" can be passed 1 time, and the limit is 0.
        Recommended: strict order. No acceptable rule leaves fewer empty seats.

        """,
    }
  })
}

test "a type's limit that's out of range is rejected" with scenarios {
  (own, message) = each(
    (`{"percent": 100.01}`, `"parties[1].allowed.percent": must be from 0 to 100`),
    (`{"passes": -1}`, `"parties[1].allowed.passes": can't be negative`),
  )
  with_tool(() => {
    expect run_command("-", input: small_with_own(`{"passes": 1}`, own))
      == CommandResult { exit_code: 1, stderr: "water-taxis: {message}\n" }
  })
}

test "a table of limits may begin with a rule that a type's own limits allow" with scenarios {
  searching = small_with(`"search": {"window": 3}, "allowed": {"passes": 0}`)
  input = with_own(searching, "couple", `{"passes": 1, "percent": 20}`)
  with_tool(() => {
    expect run_command("-", input: input).stdout.ends_with("""
      Best rule for each limit on passes
      Rule                                                Limit  Empty seats    Gain
      found: window 2, first, max_people 1, max_passes 1      0       0.0909  0.1091

      Best rule for each limit on chance
      Rule                                                Limit  Empty seats    Gain
      found: window 2, first, max_people 1, max_passes 1  0.00%       0.0909  0.1091

      Decimals are rounded from exact fractions, which --exact prints.

      Recommended: found: window 2, first, max_people 1, max_passes 1. It fills 0.1091 more seats per boat than strict order.

      """)
  })
}

test "a search sees that only the second boat's luggage lets anyone ahead" with scenarios {
  input = `
    {
      "parties": [
        {"name": "day couple", "people": 2, "bags": 0, "share": 1},
        {"name": "hotel couple", "people": 2, "bags": 2, "share": 1}
      ],
      "boats": [{"name": "large", "seats": 4, "bags": 4}, {"name": "small", "seats": 4, "bags": 2}],
      "search": {"window": 2},
      "allowed": {"passes": 1}
    }
    `
  with_tool(() => {
    expect run_command("-", input: input) == CommandResult {
      stdout: """
        Per boat
        Rule                                                Empty seats  Exactly    Gain  Seats filled  Leave full  Spare bags
        strict order                                             0.2500      1/4  0.0000        93.75%      87.50%      1.1250
        found: window 2, first, max_people 2, max_passes 1       0.1250      1/8  0.1250        96.88%      93.75%      1.0625

        Empty seats on each boat
        Rule                                                 large   small
        strict order                                        0.0000  0.5000
        found: window 2, first, max_people 2, max_passes 1  0.0000  0.2500

        Chance of being passed over (and the most times it can happen to one party)
        Rule                                                day couple  hotel couple
        strict order                                             never         never
        found: window 2, first, max_people 2, max_passes 1       never     6.45% (1)

        Best rule for each limit on passes
        Rule                                                Limit  Empty seats    Gain
        strict order                                            0       0.2500  0.0000
        found: window 2, first, max_people 2, max_passes 1      1       0.1250  0.1250

        Best rule for each limit on chance
        Rule                                                Limit  Empty seats    Gain
        strict order                                        0.00%       0.2500  0.0000
        found: window 2, first, max_people 2, max_passes 1  6.46%       0.1250  0.1250

        Decimals are rounded from exact fractions, which --exact prints.

        Recommended: found: window 2, first, max_people 2, max_passes 1. It fills 0.1250 more seats per boat than strict order.

        """,
    }
  })
}

test "a huge search is solved if each type's own limit is 0 passes" with scenarios {
  searching = small.replace(
    `"allowed": {"passes": 1}`,
    `"search": {"window": 1000000}, "allowed": {"passes": 3}`,
  )
  input = with_own(with_own(searching, "solo", `{"passes": 0}`), "couple", `{"passes": 0}`)
  with_tool(() => {
    expect run_command("-", input: input) == CommandResult {
      stdout: """
        Per boat
        Rule          Empty seats  Exactly    Gain  Seats filled  Leave full  Spare bags
        strict order       0.2000      1/5  0.0000        90.00%      80.00%      0.0000
        next               0.0909     1/11  0.1091        95.45%      90.91%      0.0000

        Chance of being passed over (and the most times it can happen to one party)
        Rule           solo      couple
        strict order  never       never
        next          never  14.29% (1)

        Best rule for each limit on passes
        Rule          Limit  Empty seats    Gain
        strict order      0       0.2000  0.0000

        Best rule for each limit on chance
        Rule          Limit  Empty seats    Gain
        strict order  0.00%       0.2000  0.0000

        Decimals are rounded from exact fractions, which --exact prints.

        Not acceptable: next. "couple" can be passed 1 time, and the limit is 0.
        Recommended: strict order. No acceptable rule leaves fewer empty seats.

        """,
    }
  })
}

// With max_passes at 2 or 3, the best rule passes a day couple too often.
test "a search goes on past a max_passes that isn't acceptable" with scenarios {
  input = `
    {
      "parties": [
        {"name": "day couple", "people": 2, "bags": 1, "share": 2},
        {"name": "solo", "people": 1, "bags": 1, "share": 1, "allowed": {"passes": 1000000}},
        {"name": "hotel couple", "people": 2, "bags": 2, "share": 1, "allowed": {"passes": 1000000}}
      ],
      "boats": [{"name": "small", "seats": 3, "bags": 3}, {"name": "launch", "seats": 7, "bags": 1}],
      "search": {"window": 3},
      "allowed": {"passes": 1}
    }
    `
  with_tool(() => {
    expect run_command("-", input: input) == CommandResult {
      stdout: """
        Per boat
        Rule                                                  Empty seats          Exactly    Gain  Seats filled  Leave full  Spare bags
        strict order                                               3.1739            73/23  0.0000        36.52%      17.39%      0.6957
        found: window 3, largest, max_people 2, max_passes 4       2.8280  5107033/1805912  0.3460        43.44%      25.94%      0.4485

        Empty seats on each boat
        Rule                                                   small  launch
        strict order                                          0.6522  5.6957
        found: window 3, largest, max_people 2, max_passes 4  0.4812  5.1747

        Chance of being passed over (and the most times it can happen to one party)
        Rule                                                  day couple       solo  hotel couple
        strict order                                               never      never         never
        found: window 3, largest, max_people 2, max_passes 4  23.46% (1)  2.56% (1)    70.62% (4)

        Best rule for each limit on passes
        Rule                                                  Limit  Empty seats    Gain
        strict order                                              0       3.1739  0.0000
        found: window 3, largest, max_people 2, max_passes 4      1       2.8280  0.3460

        Best rule for each limit on chance
        Rule                                                   Limit  Empty seats    Gain
        strict order                                           0.00%       3.1739  0.0000
        found: window 2, first, max_people 1, max_passes 1    14.64%       3.1231  0.0508
        found: window 2, first, max_people 1, max_passes 2    14.66%       3.1199  0.0540
        found: window 3, first, max_people 1, max_passes 1    32.49%       3.1021  0.0719
        found: window 2, first, max_people 2, max_passes 1    48.61%       2.9855  0.1884
        found: window 2, first, max_people 2, max_passes 2    49.82%       2.9454  0.2285
        found: window 3, first, max_people 2, max_passes 4    70.46%       2.8378  0.3361
        found: window 3, largest, max_people 2, max_passes 4  70.63%       2.8280  0.3460

        Decimals are rounded from exact fractions, which --exact prints.

        Recommended: found: window 3, largest, max_people 2, max_passes 4. It fills 0.3460 more seats per boat than strict order.

        """,
    }
  })
}

test "of two rules that leave as many seats empty, the milder worst case wins" with scenarios {
  input = `
    {
      "parties": [
        {"name": "solo", "people": 1, "bags": 2, "share": 2},
        {"name": "day trio", "people": 3, "bags": 0, "share": 1}
      ],
      "boats": [{"name": "taxi", "seats": 5, "bags": 5}],
      "rules": [{"name": "next", "window": 2}, {"name": "once of 3", "window": 3, "max_passes": 1}],
      "allowed": {"passes": 3}
    }
    `
  with_tool(() => {
    expect run_command("-", input: input) == CommandResult {
      stdout: """
        Per boat
        Rule          Empty seats    Exactly    Gain  Seats filled  Leave full  Spare bags
        strict order       1.1852      32/27  0.0000        76.30%      44.44%      1.9481
        next               0.8035  1280/1593  0.3817        83.93%      62.52%      1.6428
        once of 3          0.8035  1280/1593  0.3817        83.93%      61.32%      1.6428

        Chance of being passed over (and the most times it can happen to one party)
        Rule                solo    day trio
        strict order       never       never
        next           4.79% (1)  33.96% (2)
        once of 3     16.75% (1)  34.11% (1)

        Decimals are rounded from exact fractions, which --exact prints.

        Recommended: once of 3. It fills 0.3817 more seats per boat than strict order.

        """,
    }
  })
}

test "of two rules that are also as mild, the one that's listed first wins" with scenarios {
  input = `
    {
      "parties": [
        {"name": "trio", "people": 3, "bags": 3, "share": 3},
        {"name": "couple", "people": 2, "bags": 2, "share": 2},
        {"name": "solo", "people": 1, "bags": 2, "share": 1}
      ],
      "boats": [{"name": "launch", "seats": 5, "bags": 1}, {"name": "taxi", "seats": 6, "bags": 5}],
      "rules": [
        {"name": "next solo", "window": 2, "max_people": 1},
        {"name": "of 3", "window": 3, "max_passes": 1},
        {"name": "next", "window": 2}
      ],
      "allowed": {"passes": 1}
    }
    `
  with_tool(() => {
    expect run_command("--exact -", input: input) == CommandResult {
      stdout: """
        Per boat
        Rule          Empty seats  Exactly    Gain  Seats filled  Leave full  Spare bags
        strict order       3.5556     32/9  0.0000        35.35%       0.00%      0.9167
        next solo          3.5312   113/32  0.0243        35.80%       0.00%      0.8906
        of 3               3.4583    83/24  0.0972        37.12%       0.00%      0.8125
        next               3.4583    83/24  0.0972        37.12%       0.00%      0.8125

        Empty seats on each boat
        Rule          launch    taxi
        strict order  5.0000  2.1111
        next solo     5.0000  2.0625
        of 3          5.0000  1.9167
        next          5.0000  1.9167

        Chance of being passed over (and the most times it can happen to one party)
        Rule                trio  couple   solo
        strict order       never   never  never
        next solo      7.41% (1)   never  never
        of 3          42.86% (1)   never  never
        next          28.57% (1)   never  never

        Exact figures
        strict order
          empty seats: 32/9
          empty seats on launch: 5
          empty seats on taxi: 19/9
          gain: 0
          seats filled: 35/99
          leave full: 0
          spare bags: 11/12
          trio passed over: 0
          couple passed over: 0
          solo passed over: 0
        next solo
          empty seats: 113/32
          empty seats on launch: 5
          empty seats on taxi: 33/16
          gain: 7/288
          seats filled: 63/176
          leave full: 0
          spare bags: 57/64
          trio passed over: 2/27
          couple passed over: 0
          solo passed over: 0
        of 3
          empty seats: 83/24
          empty seats on launch: 5
          empty seats on taxi: 23/12
          gain: 7/72
          seats filled: 49/132
          leave full: 0
          spare bags: 13/16
          trio passed over: 3/7
          couple passed over: 0
          solo passed over: 0
        next
          empty seats: 83/24
          empty seats on launch: 5
          empty seats on taxi: 23/12
          gain: 7/72
          seats filled: 49/132
          leave full: 0
          spare bags: 13/16
          trio passed over: 2/7
          couple passed over: 0
          solo passed over: 0

        Recommended: of 3. It fills 0.0972 more seats per boat than strict order.

        """,
    }
  })
}

test "a type's limit that's null is the operator's" with scenarios {
  input = with_own(
    small_with(`
      "rules": [{"name": "next", "window": 2}, {"name": "of 3", "window": 3}],
      "allowed": {"passes": 1, "percent": 20}
      `),
    "couple",
    `{"passes": null, "percent": null}`,
  )
  with_tool(() => {
    expect run_command("-", input: input) == CommandResult {
      stdout: two_rules_tables + """
        Not acceptable: of 3. "couple" has a 26.67% chance of being passed, which is over 20.00%.
        Recommended: next. It fills 0.1091 more seats per boat than strict order.

        """,
    }
  })
}

test "without a search, a found rule can be listed under its own name" with scenarios {
  input = `
    {
      "parties": [
        {"name": "solo", "people": 1, "bags": 0, "share": 1},
        {"name": "couple", "people": 2, "bags": 0, "share": 1}
      ],
      "boats": [{"name": "taxi", "seats": 2, "bags": 0}],
      "rules": [
        {"name": "found: window 2, first, max_people 1, max_passes 1", "window": 2, "max_people": 1, "max_passes": 1},
        {"name": "never", "window": 3, "max_passes": 0}
      ],
      "allowed": {"passes": 1, "percent": 20}
    }
    `
  with_tool(() => {
    expect run_command("-", input: input) == CommandResult {
      stdout: """
        Per boat
        Rule                                                Empty seats  Exactly    Gain  Seats filled  Leave full  Spare bags
        strict order                                             0.2000      1/5  0.0000        90.00%      80.00%      0.0000
        found: window 2, first, max_people 1, max_passes 1       0.0909     1/11  0.1091        95.45%      90.91%      0.0000
        never                                                    0.2000      1/5  0.0000        90.00%      80.00%      0.0000

        Chance of being passed over (and the most times it can happen to one party)
        Rule                                                 solo      couple
        strict order                                        never       never
        found: window 2, first, max_people 1, max_passes 1  never  14.29% (1)
        never                                               never       never

        Decimals are rounded from exact fractions, which --exact prints.

        Recommended: found: window 2, first, max_people 1, max_passes 1. It fills 0.1091 more seats per boat than strict order.

        """,
    }
  })
}

test "a party is rejected if its seats are on one boat and its luggage on another" with scenarios {
  input = `
    {
      "parties": [
        {"name": "solo", "people": 1, "bags": 0, "share": 9},
        {"name": "family", "people": 4, "bags": 5, "share": 1}
      ],
      "boats": [
        {"name": "launch", "seats": 10, "bags": 4},
        {"name": "barge", "seats": 3, "bags": 12}
      ],
      "search": {"window": 2},
      "allowed": {"passes": 1}
    }
    `
  with_tool(() => {
    expect run_command("-", input: input) == CommandResult {
      exit_code: 1,
      stderr: "water-taxis: no boat can carry the party \"family\", of 4 people with 5 bags\n",
    }
  })
}

test "a misspelled field is rejected" with scenarios {
  input = small_with(`
    "rules": [{"name": "next", "window": 2}, {"name": "of 3", "window": 3, "max_pases": 1}],
    "allowed": {"passes": 1, "percent": 20}
    `)
  with_tool(() => {
    run = run_command("-", input: input)
    expect run.exit_code == 1 and run.stdout == ""
    expect run.stderr.contains("max_pases isn't allowed here. Did you mean max_passes?")
  })
}

test "a huge search is refused if only some types are held to 0 passes" with scenarios {
  set_time_limit(120s)
  searching = small_with(`"search": {"window": 1000000}, "allowed": {"passes": 1}`)
  with_tool(() => {
    expect run_command("-", input: with_own(searching, "couple", `{"passes": 0}`))
      == CommandResult {
        exit_code: 1,
        stderr: "water-taxis: the search is too large to solve: "
          + "the largest search window that would be solved is 33030\n",
      }
  })
}
