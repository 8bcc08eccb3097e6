// The report that the operator reads.
import big { Integer }
import unicode { Align }
import ./advice { Advice }
import ./choice
import ./figures { Figures }
import ./fraction { Fraction }
import ./stand { Percent, Stand }

// A longer fraction is only printed on request, since it can run to thousands of digits.
const max_fraction_width = 24

const rounding_note = "Decimals are rounded from exact fractions, which --exact prints.\n"

pub fn write(advice: Advice, is_exact: Bool) -> Text {
  // It ends by recommending the advice's rule.
  claim result.ends_with(recommendation(advice))

  Advice { stand, figures: rules, .. } = advice
  var sections: List<Text> = [boats_table(stand, rules)]
  if stand.boats.size > 1 { sections.push(fleet_table(stand, rules)) }
  sections.push(passes_table(stand, rules))
  sections.push(if is_exact { exact_figures(stand, rules) } else { rounding_note })
  sections.push(objections(stand, rules))
  sections.join("\n") + recommendation(advice)
}

// Lays out a row for each rule, with its name and then its cells.
fn table_of_rules(
  stand: Stand,
  title: Str,
  headings: [Text],
  cells: fn(Size) -> List<Text>,
) -> Text {
  var rows: List<List<Text>> = [["Rule"]]
  rows[0].extend(headings)
  for at, rule in stand.rules {
    var row: List<Text> = [rule.name]
    row.append(cells(at))
    rows.push(row)
  }

  alignments =
    List<Align>.filled_by(rows[0].size, column => if column == 0 { :left } else { :right })
  "{title}\n{unicode.format_table(rows, alignments)}"
}

fn seats_gained(rules: [Figures], at: Size) -> Fraction {
  rules[0].empty_seats.minus(rules[at].empty_seats)
}

fn boats_table(stand: Stand, rules: [Figures]) -> Text {
  fractions = rules.map(rule => rule.empty_seats.exact())
  has_room = fractions.all(text => text.size <= max_fraction_width)
  var headings: List<Text> = ["Empty seats", "Gain", "Seats filled", "Leave full", "Spare bags"]
  if has_room { headings.insert(1, "Exactly") }

  table_of_rules(stand, "Per boat", headings, at => {
    var cells: List<Text> = [
      rules[at].empty_seats.decimal(),
      seats_gained(rules, at).decimal(),
      rules[at].seats_filled.percent(),
      rules[at].leaving_full.percent(),
      rules[at].spare_bags.decimal(),
    ]
    if has_room { cells.insert(1, fractions[at]) }
    cells
  })
}

fn fleet_table(stand: Stand, rules: [Figures]) -> Text {
  headings = stand.boats.map(boat => "{boat.name}")
  table_of_rules(stand, "Empty seats on each boat", headings, at => {
    rules[at].empty_seats_by_boat.map(seats => seats.decimal())
  })
}

fn passes_table(stand: Stand, rules: [Figures]) -> Text {
  title = "Chance of being passed over (and the most times it can happen to one party)"
  table_of_rules(stand, title, stand.parties.map(party => "{party.name}"), at => {
    List.filled_by(stand.parties.size, kind => {
      most = rules[at].most_passes[kind]
      if most == 0 { "never" } else { "{rules[at].chance_passed[kind].percent()} ({most})" }
    })
  })
}

fn exact_figures(stand: Stand, rules: [Figures]) -> Text {
  var text = "Exact figures\n"
  for at, rule in rules {
    text.add("{stand.rules[at].name}\n")
    text.add("  empty seats: {rule.empty_seats.exact()}\n")
    if stand.boats.size > 1 {
      for boat, seats in rule.empty_seats_by_boat {
        text.add("  empty seats on {stand.boats[boat].name}: {seats.exact()}\n")
      }
    }

    text.add("  gain: {seats_gained(rules, at).exact()}\n")
    text.add("  seats filled: {rule.seats_filled.exact()}\n")
    text.add("  leave full: {rule.leaving_full.exact()}\n")
    text.add("  spare bags: {rule.spare_bags.exact()}\n")
    for kind, chance in rule.chance_passed {
      text.add("  {stand.parties[kind].name} passed over: {chance.exact()}\n")
    }
  }

  text
}

fn objections(stand: Stand, rules: [Figures]) -> Text {
  var text = ""
  for at, rule in rules {
    if choice.objection(rule, stand.allowed) is some(objection) {
      text.add("Not acceptable: {stand.rules[at].name}. {reason(stand, rule, objection)}\n")
    }
  }

  text
}

fn recommendation(advice: Advice) -> Text {
  claim result.starts_with("Recommended: {advice.stand.rules[advice.recommended].name}. ")

  var text = "Recommended: {advice.stand.rules[advice.recommended].name}. "
  if advice.recommended == 0 {
    text.add("No acceptable rule leaves fewer empty seats.\n")
  } else {
    rounded = seats_gained(advice.figures, advice.recommended).decimal()
    gain = if rounded == "0.0000" { "less than 0.0001" } else { rounded }
    text.add("It fills {gain} more seats per boat than strict order.\n")
  }

  text
}

fn reason(stand: Stand, rule: Figures, objection: choice.Objection) -> Text {
  match objection {
    :too_many_passes(kind) => {
      name = stand.parties[kind].name
      times = rule.most_passes[kind].with_noun("time", "times")
      "\"{name}\" can be passed {times}, and the limit is {stand.allowed.passes}."
    }
    :too_likely(kind) => {
      name = stand.parties[kind].name
      limit = stand.allowed.percent else panic("only a limit can be exceeded")
      chance = percent_above(rule.chance_passed[kind], limit)
      "\"{name}\" has a {chance} chance of being passed, which is over {limit}%."
    }
  }
}

// Writes the chance with the fewest places, two or more, at which it rounds to more than the limit.
fn percent_above(chance: Fraction, limit: Percent) -> Text {
  require fraction.of(limit.units, 10_000).is_less_than(chance)

  var places: Size = 2, limit_units = Integer.from_int(limit.units)
  while chance.rounded(places + 2).compare(limit_units) <= 0 {
    places += 1
    limit_units = limit_units.mul_int(10)
  }

  chance.percent(places)
}
