// The report that the operator reads.
import big { Integer }
import unicode { Align }
import ./advice { Advice }
import ./choice
import ./figures { Candidate, Figures }
import ./fraction { Fraction }
import ./stand { Hundredths, Percent, Stand }
import ./tradeoff { Limit, Row }

// A longer fraction is only printed on request, since it can run to thousands of digits.
const max_fraction_width = 24

const rounding_note = "Decimals are rounded from exact fractions, which --exact prints.\n"

pub fn write(advice: Advice, is_exact: Bool) -> Text {
  // It ends by recommending the advice's rule.
  claim result.ends_with(recommendation(advice))

  Advice { stand, candidates, .. } = advice

  // Of the found rules, only one that's recommended joins the listed ones.
  var shown = List<Size>.filled_by(stand.rules.size, at => at)
  shown.push_unique(advice.recommended)

  var sections: List<Text> = [boats_table(advice, shown)]
  if stand.boats.size > 1 { sections.push(fleet_table(advice, shown)) }
  sections.push(passes_table(advice, shown))
  if stand.search is not none {
    for limit in Limit.all {
      rows = limit.rows(candidates, stand.allowed)
      sections.push(limit_table(advice, limit, rows))

      // A found rule that's named here has exact figures too.
      for row in rows { shown.push_unique(row.position) }
    }
  }

  sections.push(if is_exact { exact_figures(advice, shown) } else { rounding_note })
  sections.push(objections(stand, advice.listed()))
  sections.join("\n") + recommendation(advice)
}

// Lays out a row for the rule at each of these positions, with its name and then its cells.
fn table_of_rules(
  advice: Advice,
  shown: [Size],
  title: Str,
  headings: [Text],
  cells: fn(Size, Figures) -> List<Text>,
) -> Text {
  var rows: List<List<Text>> = [["Rule"]]
  rows[0].extend(headings)
  for at in shown {
    Candidate { rule, figures } = advice.candidates[at]
    var row: List<Text> = [rule.name]
    row.append(cells(at, figures))
    rows.push(row)
  }

  alignments =
    List<Align>.filled_by(rows[0].size, column => if column == 0 { :left } else { :right })
  "{title}\n{unicode.format_table(rows, alignments)}"
}

// Strict order is the first candidate.
fn seats_gained(advice: Advice, figures: Figures) -> Fraction {
  advice.candidates[0].figures.empty_seats.minus(figures.empty_seats)
}

fn boats_table(advice: Advice, shown: [Size]) -> Text {
  fractions = Map.of(shown, at => (at, advice.candidates[at].figures.empty_seats.exact()))
  has_room = fractions.all((_, text) => text.size <= max_fraction_width)
  var headings: List<Text> = ["Empty seats", "Gain", "Seats filled", "Leave full", "Spare bags"]
  if has_room { headings.insert(1, "Exactly") }

  table_of_rules(advice, shown, "Per boat", headings, (at, figures) => {
    var cells: List<Text> = [
      figures.empty_seats.decimal(),
      seats_gained(advice, figures).decimal(),
      figures.seats_filled.percent(),
      figures.leaving_full.percent(),
      figures.spare_bags.decimal(),
    ]
    if has_room { cells.insert(1, fractions[at]) }
    cells
  })
}

fn fleet_table(advice: Advice, shown: [Size]) -> Text {
  headings = advice.stand.boats.map(boat => "{boat.name}")
  table_of_rules(advice, shown, "Empty seats on each boat", headings, (_, figures) => {
    figures.empty_seats_by_boat.map(seats => seats.decimal())
  })
}

fn passes_table(advice: Advice, shown: [Size]) -> Text {
  stand = advice.stand
  title = "Chance of being passed over (and the most times it can happen to one party)"
  table_of_rules(advice, shown, title, stand.parties.map(party => "{party.name}"), (_, figures) => {
    List.filled_by(stand.parties.size, kind => {
      most = figures.most_passes[kind]
      if most == 0 { "never" } else { "{figures.chance_passed[kind].percent()} ({most})" }
    })
  })
}

fn limit_table(advice: Advice, limit: Limit, rows: [Row]) -> Text {
  values = Map.of(rows, row => (row.position, row.value))
  title = "Best rule for each limit on {limit.name}"
  shown = rows.map(row => row.position)
  table_of_rules(advice, shown, title, ["Limit", "Empty seats", "Gain"], (at, figures) => {
    value = match limit {
      :passes => "{values[at]}"
      :chance => "{Hundredths.units(values[at])}%"
    }

    [value, figures.empty_seats.decimal(), seats_gained(advice, figures).decimal()]
  })
}

fn exact_figures(advice: Advice, shown: [Size]) -> Text {
  stand = advice.stand
  var text = "Exact figures\n"
  for at in shown {
    Candidate { rule, figures } = advice.candidates[at]
    text.add("{rule.name}\n")
    text.add("  empty seats: {figures.empty_seats.exact()}\n")
    if stand.boats.size > 1 {
      for boat, seats in figures.empty_seats_by_boat {
        text.add("  empty seats on {stand.boats[boat].name}: {seats.exact()}\n")
      }
    }

    text.add("  gain: {seats_gained(advice, figures).exact()}\n")
    text.add("  seats filled: {figures.seats_filled.exact()}\n")
    text.add("  leave full: {figures.leaving_full.exact()}\n")
    text.add("  spare bags: {figures.spare_bags.exact()}\n")
    for kind, chance in figures.chance_passed {
      text.add("  {stand.parties[kind].name} passed over: {chance.exact()}\n")
    }
  }

  text
}

fn objections(stand: Stand, listed: [Candidate]) -> Text {
  var text = ""
  for candidate in listed {
    Candidate { rule, figures } = candidate
    if choice.objection(figures, stand.allowed) is some(objection) {
      text.add("Not acceptable: {rule.name}. {reason(stand, figures, objection)}\n")
    }
  }

  text
}

fn recommendation(advice: Advice) -> Text {
  claim result.starts_with("Recommended: {advice.candidates[advice.recommended].rule.name}. ")

  Candidate { rule, figures } = advice.candidates[advice.recommended]
  var text = "Recommended: {rule.name}. "
  if advice.recommended == 0 {
    text.add("No acceptable rule leaves fewer empty seats.\n")
  } else {
    rounded = seats_gained(advice, figures).decimal()
    gain = if rounded == "0.0000" { "less than 0.0001" } else { rounded }
    text.add("It fills {gain} more seats per boat than strict order.\n")
  }

  text
}

fn reason(stand: Stand, figures: Figures, objection: choice.Objection) -> Text {
  match objection {
    :too_many_passes(kind) => {
      name = stand.parties[kind].name
      times = figures.most_passes[kind].with_noun("time", "times")
      "\"{name}\" can be passed {times}, and the limit is {stand.allowed.for_kind(kind).passes}."
    }
    :too_likely(kind) => {
      name = stand.parties[kind].name
      limit = stand.allowed.for_kind(kind).percent else panic("only a limit can be exceeded")
      chance = percent_above(figures.chance_passed[kind], limit)
      "\"{name}\" has a {chance} chance of being passed, which is over {limit}%."
    }
  }
}

// Writes the chance with the fewest places, two or more, at which it rounds to more than the limit.
fn percent_above(chance: Fraction, limit: Percent) -> Text {
  require fraction.of(limit.units, 10_000).is_less_than(chance)

  var places: Size = 2, limit_units = Integer.from_int(limit.units)
  while chance.rounded(places + 2).compare(limit_units) <= 0 {
    places += 1
    limit_units = limit_units.mul_int(10)
  }

  chance.percent(places)
}
