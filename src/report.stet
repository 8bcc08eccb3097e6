// The report that the operator reads.
import big { Integer }
import unicode { Align }
import ./advice { Advice }
import ./choice
import ./figures { Figures }
import ./fraction { Fraction }
import ./stand { Hundredths, Percent, Stand }
import ./tradeoff { Limit, Row }

// A longer fraction is only printed on request, since it can run to thousands of digits.
const max_fraction_width = 24

const rounding_note = "Decimals are rounded from exact fractions, which --exact prints.\n"

pub fn write(advice: Advice, is_exact: Bool) -> Text {
  // It ends by recommending the advice's rule.
  claim result.ends_with(recommendation(advice))

  Advice { stand, figures: rules, .. } = advice

  // Of the found rules, only one that's recommended joins the listed ones.
  var shown = List<Size>.filled_by(stand.rules.size, at => at)
  shown.push_unique(advice.recommended)

  var sections: List<Text> = [boats_table(advice, shown)]
  if stand.boats.size > 1 { sections.push(fleet_table(advice, shown)) }
  sections.push(passes_table(advice, shown))
  if stand.search is not none {
    for limit in Limit.all {
      rows = limit.rows(rules, stand.allowed)
      sections.push(limit_table(advice, limit, rows))

      // A found rule that's named here has exact figures too.
      for row in rows { shown.push_unique(row.rule) }
    }
  }

  sections.push(if is_exact { exact_figures(advice, shown) } else { rounding_note })
  sections.push(objections(stand, rules[..stand.rules.size]))
  sections.join("\n") + recommendation(advice)
}

// Lays out a row for the rule at each of these positions, with its name and then its cells.
fn table_of_rules(
  advice: Advice,
  shown: [Size],
  title: Str,
  headings: [Text],
  cells: fn(Size) -> List<Text>,
) -> Text {
  var rows: List<List<Text>> = [["Rule"]]
  rows[0].extend(headings)
  for at in shown {
    var row: List<Text> = [advice.rules[at].name]
    row.append(cells(at))
    rows.push(row)
  }

  alignments =
    List<Align>.filled_by(rows[0].size, column => if column == 0 { :left } else { :right })
  "{title}\n{unicode.format_table(rows, alignments)}"
}

fn seats_gained(rules: [Figures], at: Size) -> Fraction {
  rules[0].empty_seats.minus(rules[at].empty_seats)
}

fn boats_table(advice: Advice, shown: [Size]) -> Text {
  rules = advice.figures
  fractions = Map.of(shown, at => (at, rules[at].empty_seats.exact()))
  has_room = fractions.all((_, text) => text.size <= max_fraction_width)
  var headings: List<Text> = ["Empty seats", "Gain", "Seats filled", "Leave full", "Spare bags"]
  if has_room { headings.insert(1, "Exactly") }

  table_of_rules(advice, shown, "Per boat", headings, at => {
    var cells: List<Text> = [
      rules[at].empty_seats.decimal(),
      seats_gained(rules, at).decimal(),
      rules[at].seats_filled.percent(),
      rules[at].leaving_full.percent(),
      rules[at].spare_bags.decimal(),
    ]
    if has_room { cells.insert(1, fractions[at]) }
    cells
  })
}

fn fleet_table(advice: Advice, shown: [Size]) -> Text {
  headings = advice.stand.boats.map(boat => "{boat.name}")
  table_of_rules(advice, shown, "Empty seats on each boat", headings, at => {
    advice.figures[at].empty_seats_by_boat.map(seats => seats.decimal())
  })
}

fn passes_table(advice: Advice, shown: [Size]) -> Text {
  Advice { stand, figures: rules, .. } = advice
  title = "Chance of being passed over (and the most times it can happen to one party)"
  table_of_rules(advice, shown, title, stand.parties.map(party => "{party.name}"), at => {
    List.filled_by(stand.parties.size, kind => {
      most = rules[at].most_passes[kind]
      if most == 0 { "never" } else { "{rules[at].chance_passed[kind].percent()} ({most})" }
    })
  })
}

fn limit_table(advice: Advice, limit: Limit, rows: [Row]) -> Text {
  values = Map.of(rows, row => (row.rule, row.value))
  title = "Best rule for each limit on {limit.name}"
  table_of_rules(advice, rows.map(row => row.rule), title, ["Limit", "Empty seats", "Gain"], at => {
    value = match limit {
      :passes => "{values[at]}"
      :chance => "{Hundredths.units(values[at])}%"
    }

    [value, advice.figures[at].empty_seats.decimal(), seats_gained(advice.figures, at).decimal()]
  })
}

fn exact_figures(advice: Advice, shown: [Size]) -> Text {
  Advice { stand, figures: rules, .. } = advice
  var text = "Exact figures\n"
  for at in shown {
    rule = rules[at]
    text.add("{advice.rules[at].name}\n")
    text.add("  empty seats: {rule.empty_seats.exact()}\n")
    if stand.boats.size > 1 {
      for boat, seats in rule.empty_seats_by_boat {
        text.add("  empty seats on {stand.boats[boat].name}: {seats.exact()}\n")
      }
    }

    text.add("  gain: {seats_gained(rules, at).exact()}\n")
    text.add("  seats filled: {rule.seats_filled.exact()}\n")
    text.add("  leave full: {rule.leaving_full.exact()}\n")
    text.add("  spare bags: {rule.spare_bags.exact()}\n")
    for kind, chance in rule.chance_passed {
      text.add("  {stand.parties[kind].name} passed over: {chance.exact()}\n")
    }
  }

  text
}

fn objections(stand: Stand, rules: [Figures]) -> Text {
  var text = ""
  for at, rule in rules {
    if choice.objection(rule, stand.allowed) is some(objection) {
      text.add("Not acceptable: {stand.rules[at].name}. {reason(stand, rule, objection)}\n")
    }
  }

  text
}

fn recommendation(advice: Advice) -> Text {
  claim result.starts_with("Recommended: {advice.rules[advice.recommended].name}. ")

  var text = "Recommended: {advice.rules[advice.recommended].name}. "
  if advice.recommended == 0 {
    text.add("No acceptable rule leaves fewer empty seats.\n")
  } else {
    rounded = seats_gained(advice.figures, advice.recommended).decimal()
    gain = if rounded == "0.0000" { "less than 0.0001" } else { rounded }
    text.add("It fills {gain} more seats per boat than strict order.\n")
  }

  text
}

fn reason(stand: Stand, rule: Figures, objection: choice.Objection) -> Text {
  match objection {
    :too_many_passes(kind) => {
      name = stand.parties[kind].name
      times = rule.most_passes[kind].with_noun("time", "times")
      "\"{name}\" can be passed {times}, and the limit is {stand.allowed.for_kind(kind).passes}."
    }
    :too_likely(kind) => {
      name = stand.parties[kind].name
      limit = stand.allowed.for_kind(kind).percent else panic("only a limit can be exceeded")
      chance = percent_above(rule.chance_passed[kind], limit)
      "\"{name}\" has a {chance} chance of being passed, which is over {limit}%."
    }
  }
}

// Writes the chance with the fewest places, two or more, at which it rounds to more than the limit.
fn percent_above(chance: Fraction, limit: Percent) -> Text {
  require fraction.of(limit.units, 10_000).is_less_than(chance)

  var places: Size = 2, limit_units = Integer.from_int(limit.units)
  while chance.rounded(places + 2).compare(limit_units) <= 0 {
    places += 1
    limit_units = limit_units.mul_int(10)
  }

  chance.percent(places)
}
