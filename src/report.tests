import big { Integer }
import ./samples {
  OneToFour, OneToThree, Sample, SampleOwn, UpToHundred, rule_of, stand_of, with_own, with_rules,
}
import ./stand { Allowance, Rule }

fn advice_on(taxis: Stand, rules: [Rule], passes: Int) -> Advice {
  Advice(with_rules(taxis, rules, Allowance { passes, percent: none }))
}

// Returns the lines that follow this heading, up to the next blank one, each with single spaces.
fn section(report: Str, heading: Str) -> List<Text> {
  (_, some(rest)) = report.cut_text(heading) else return []
  rest.cut_text("\n\n").0.lines()[1..].map(line => line.words().list().join(" "))
}

test "each figure is printed in its own rule's row and its own column" (sample: Sample) {
  set_time_limit(120s)
  advice = advice_on(sample.stand(), [sample.rule(), rule_of(2)], passes: 1)
  report = write(advice, is_exact: true)
  exact = section(report, "Exact figures")
  has_fleet = advice.stand.boats.size > 1
  var expected_exact = List<Text>()
  for at, candidate in advice.candidates {
    figures = candidate.figures
    name = advice.stand.rules[at].name
    gain = advice.candidates[0].figures.empty_seats.minus(figures.empty_seats)
    exactly = if report.contains("Exactly") { " {figures.empty_seats.exact()}" } else { "" }
    shares = "{figures.seats_filled.percent()} {figures.leaving_full.percent()}"
    expect section(report, "Per boat")[1 + at]
      == "{name} {figures.empty_seats.decimal()}{exactly} {gain.decimal()} {shares} "
        + figures.spare_bags.decimal()

    by_boat = figures.empty_seats_by_boat.map(seats => seats.decimal()).join(" ")
    fleet_row = section(report, "Empty seats on each boat").get(1 + at)
    expect if has_fleet { fleet_row == "{name} {by_boat}" } else { fleet_row is none }

    var passes_row = "{name}"
    for kind, most in figures.most_passes {
      passes_row.add(
        if most > 0 { " {figures.chance_passed[kind].percent()} ({most})" } else { " never" }
      )
    }

    expect section(report, "Chance of being passed")[1 + at] == passes_row

    expected_exact.extend(["{name}", "empty seats: {figures.empty_seats.exact()}"])
    for boat, seats in figures.empty_seats_by_boat {
      if has_fleet {
        expected_exact.push("empty seats on boat {boat}: {seats.exact()}")
      }
    }

    expected_exact.push("gain: {gain.exact()}")
    expected_exact.push("seats filled: {figures.seats_filled.exact()}")
    expected_exact.push("leave full: {figures.leaving_full.exact()}")
    expected_exact.push("spare bags: {figures.spare_bags.exact()}")
    for kind, chance in figures.chance_passed {
      expected_exact.push("party {kind} passed over: {chance.exact()}")
    }
  }

  expect exact == expected_exact
}

// With five seats, up to three solos step ahead of a four.
test "each rule that's over the limit is named, with its own worst case" {
  rules = [rule_of(2), rule_of(2, max_passes: 2), rule_of(2, max_passes: 1)]
  advice = advice_on(stand_of([(1, 0, 1), (4, 0, 1)], [(5, 0)]), rules, passes: 1)
  expect write(advice, is_exact: false).lines().filter(line => line.starts_with("Not")) == [
    `Not acceptable: rule 1. "party 1" can be passed 3 times, and the limit is 1.`,
    `Not acceptable: rule 2. "party 1" can be passed 2 times, and the limit is 1.`,
  ]
}

test "a found rule only joins the tables if it's recommended, and is never objected to" {
  taxis = stand_of([(1, 0, 1), (2, 0, 1)], [(2, 0), (3, 0)])
  allowed = Allowance { passes: 2, percent: 30 }
  report = write(Advice(with_rules(taxis, [rule_of(4)], allowed, search_window: 3)), false)
  found = "found: window 2, first, max_people 1, max_passes 1"
  for heading in ["Per boat", "Empty seats on each boat", "Chance of being passed"] {
    rows = section(report, heading)
    expect rows.size == 4 and rows[2].starts_with("rule 1 ") and rows[3].starts_with(found)
  }

  expect report.count("Not acceptable") == 1 and report.contains("Not acceptable: rule 1. ")
  expect report.contains("\nRecommended: {found}. It fills ")
}

fn Sample.advice(self, window: Int, allowed: Allowance, types: SampleOwn) -> Advice {
  Advice(with_rules(with_own(@stand(), types.list()), [@rule()], allowed, search_window: window))
}

// The limit and the name are read from the report, as the operator would read them.
test "making a row's limit my own gets that row's rule recommended" (
  sample: Sample,
  window: OneToThree,
  passes: OneToFour,
  percent: UpToHundred?,
  types: SampleOwn,
) {
  set_time_limit(120s)
  allowed = Allowance { passes, percent: percent.map(whole => Hundredths(whole)) }
  report = write(sample.advice(window, allowed, types), is_exact: false)
  for row in section(report, "Best rule for each limit on {each("passes", "chance")}")[1..] {
    words = row.words().list()
    (name, limit) = (words[..words.size - 3].join(" "), words[words.size - 3])
    var own = copy allowed
    if limit.strip_suffix("%") is some(number) {
      own.percent = Hundredths.read(number) else panic("it's a percentage")
    } else {
      own.passes = limit.to_int() else panic("it's a number of passes")
    }

    expect recommendation(sample.advice(window, own, types)).starts_with("Recommended: {name}. ")
  }
}

test "the exact column is left out once any one of its fractions is over 24 characters" {
  var widest_seen = Set<Int>(), share = 2
  while share < 1_000_000 {
    advice = advice_on(stand_of([(1, 0, share), (2, 0, 1)], [(2, 0)]), [rule_of(2)], passes: 1)
    widest = advice.candidates.map(one => one.figures.empty_seats.exact().size).max() else 0
    widest_seen.add(widest)
    expect write(advice, is_exact: false).contains("Exactly") == (widest <= 24)
    share += share / 2
  }

  expect widest_seen.has(24) and widest_seen.has(25)
}

// Reads the number that comes between these words, and returns it with how many places it has.
fn number_between(sentence: Str, before: Str, after: Str) -> (Fraction, Size) {
  (_, some(rest)) = sentence.cut_text(before) else panic("the sentence has those words")
  (whole, some(places)) = rest.cut_text(after).0.cut('.') else panic("the number has a point")
  digits = Integer.parse_decimal("{whole}{places}") else panic("it's a number")
  (Fraction(digits, Integer.from_int(10).pow(places.size)), places.size)
}

// Whether a number that's printed to so many places is within half of its last place.
fn is_nearest(printed: Fraction, places: Size, exact: Fraction) -> Bool {
  half = Fraction(Integer.from_int(1), Integer.from_int(10).pow(places).mul_int(2))
  not half.is_less_than(printed.minus(exact)) and not half.is_less_than(exact.minus(printed))
}

type Seats = Int where 2 <= it <= 5
type Power = Int where 0 <= it <= 18

// Solos and couples, of which either may be far rarer.
data Lopsided { seats: Seats, solos: OneToFour, couples: (OneToFour, Power), is_swapped: Bool }

fn Lopsided.stand(self) -> Stand {
  var shares = [Int(@solos), @couples.0 * 3.pow(@couples.1)]
  if @is_swapped { shares.reverse() }
  stand_of([(1, 0, shares[0]), (2, 0, shares[1])], [(@seats, 0)])
}

test "the gain that a recommendation gives is true, and is more than nothing" (mix: Lopsided) {
  advice = advice_on(mix.stand(), [rule_of(2)], passes: 1)
  gain = advice.candidates[0].figures.empty_seats.minus(
    advice.candidates[advice.recommended].figures.empty_seats
  )
  sentence = recommendation(advice)
  if advice.recommended == 0 { return }

  expect fraction.of(0).is_less_than(gain)
  if sentence.contains("It fills less than 0.0001 more") {
    expect is_nearest(fraction.of(0), 4, gain)
  } else {
    (printed, places) = number_between(sentence, "It fills ", " more")
    expect fraction.of(0).is_less_than(printed)
    expect places == 4 and is_nearest(printed, places, gain)
  }
}

type BelowHundred = Int where 0 <= it < 10_000

// The excess is often half of some decimal place, which is a tie when it's rounded there.
test "a chance that's over the limit is printed above it, in the fewest places" (
  hundredths: BelowHundred,
  excess: (OneToFour, OneToFour),
  zeros: Power,
) {
  limit = fraction.of(hundredths, 100)
  scale = Integer.from_int(10).pow(2 + zeros).mul_int(excess.1)
  percent = limit.minus(Fraction(Integer.from_int(-excess.0), scale))
  chance = Fraction(percent.numerator, percent.denominator.mul_int(100))

  allowed = Allowance { passes: 0, percent: stand.Hundredths.units(hundredths) }
  advice = Advice(with_rules(stand_of([(1, 0, 1)], [(1, 0)]), [], allowed))
  figures = Figures { ..advice.candidates[0].figures, chance_passed: [chance] }
  sentence = objections(advice.stand, samples.candidates_with([figures]))
  (printed, places) = number_between(sentence, "has a ", "% chance")
  expect number_between(sentence, "is over ", "%.") == (limit, 2)
  expect limit.is_less_than(printed)
  expect places >= 2 and is_nearest(printed, places, percent)

  // With fewer places it rounds to the limit. A tie only goes up if the limit's last digit is odd.
  for fewer in 2..places { expect is_nearest(limit, fewer, percent) }
  if hundredths % 2 == 1 and places > 2 {
    expect percent.minus(limit).is_less_than(fraction.of(1, 200))
  }
}
