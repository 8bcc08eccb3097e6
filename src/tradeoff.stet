// What a stricter or a looser limit would buy: the rule to use at each value of one limit.
import ./choice { is_acceptable }
import ./figures { Figures }
import ./fraction { Fraction }
import ./stand { Allowance, Count, Hundredths }

// Which of the operator's limits varies. One on chance is counted in hundredths of a percent.
pub type Limit = passes | chance

// The rule is a position in the list of figures.
pub data Row { value: Count, rule: Size }

const certain = 10_000

fn Limit.highest(self, allowed: Allowance) -> Count {
  match self {
    :passes => allowed.passes
    :chance => certain
  }
}

// What the operator would allow after making this value their own limit.
pub fn Limit.set_to(self, value: Count, allowed: Allowance) -> Allowance {
  require value <= @highest(allowed)

  match self {
    :passes => Allowance { ..allowed, passes: value }
    :chance => Allowance { ..allowed, percent: Hundredths.units(value) }
  }
}

// Returns the lowest value at which the rule is acceptable, or none if the other limit rules it
// out.
fn Limit.lowest_for(self, rule: Figures, allowed: Allowance) -> Count? {
  claim if result is some(lowest) { lowest <= @highest(allowed) }
  claim every value in 0..=@highest(allowed) {
    is_acceptable(rule, @set_to(value, allowed)) == (result is some(lowest) and lowest <= value)
  }

  if choice.objection(rule, @set_to(@highest(allowed), allowed)) is not none { return none }
  var lowest: Count = 0
  match self {
    :passes => for most in rule.most_passes { lowest = max(lowest, most) }
    :chance => for chance in rule.chance_passed { lowest = max(lowest, round_up(chance)) }
  }

  lowest
}

// Returns the chance in hundredths of a percent.
fn round_up(chance: Fraction) -> Int {
  chance.numerator.mul_int(certain).div_rounded(chance.denominator, :ceiling)?.to_int()
    else panic("a chance is from 0 to 1")
}

// Whether no rule that's acceptable at a value below this one leaves fewer seats empty.
spec fn Limit.is_unbeaten_below(
  self,
  end: Int,
  chosen: Figures,
  rules: [Figures],
  allowed: Allowance,
) -> Bool {
  every value in 0..min(end, @highest(allowed) + 1) {
    every rule in rules {
      if is_acceptable(rule, @set_to(value, allowed)) {
        chosen.empty_seats.is_at_most(rule.empty_seats)
      }
    }
  }
}

// Returns a row for 0, and one for each value at which the best rule beats the row before it.
pub fn Limit.rows(self, rules: [Figures], allowed: Allowance) -> List<Row> {
  claim result.size > 0 and result[0].value == 0

  // If the operator makes a row's value their own limit, its rule is the one to recommend.
  claim every row in result {
    row.value <= @highest(allowed)
      and row.rule < rules.size
      and choice.is_best(rules[row.rule], rules, @set_to(row.value, allowed))
      and choice.wins_ties(row.rule, rules, @set_to(row.value, allowed))
  }

  // Each row buys something, and nothing more can be bought before the next row or after the last.
  claim every i in 1..result.size {
    result[i - 1].value < result[i].value
      and not rules[result[i - 1].rule].empty_seats.is_at_most(rules[result[i].rule].empty_seats)
      and @is_unbeaten_below(result[i].value, rules[result[i - 1].rule], rules, allowed)
  }

  claim @is_unbeaten_below(
    @highest(allowed) + 1,
    rules[result[result.size - 1].rule],
    rules,
    allowed,
  )

  lowest = rules.map(rule => @lowest_for(rule, allowed))
  var rows = List<Row>(), value: Count = 0
  loop {
    best = choice.best(rules, @set_to(value, allowed)) else panic("strict order passes nobody")
    rows.push(Row { value, rule: best })
    value = lowest_to_beat(rules[best], rules, lowest) else return rows
  }
}

// Returns the lowest value that allows a rule which leaves fewer seats empty than the chosen one.
fn lowest_to_beat(chosen: Figures, rules: [Figures], lowest: [Count?]) -> Count? {
  require lowest.size == rules.size

  var least: Count? = none
  for at, rule in rules {
    value = lowest[at] else continue
    if least is some(so_far) and so_far <= value { continue }
    if rule.empty_seats.is_less_than(chosen.empty_seats) { least = value }
  }

  least
}

// What it takes to choose a rule and to fill both tables, which grows as rules are added. It
// doesn't depend on the operator's limits, so making a row's limit their own can't get a search
// refused.
pub type Workload {
  empty_seats: Set<Fraction> = Set(),  // A table has at most one row for each.
  longest: Size = 0,
  all_words: i128 = 0,
  steps_to_judge: i128 = 0,
}

pub fn Workload.new() -> Workload { Workload {} }

pub fn Workload.add(edit self, rule: Figures) {
  @empty_seats.add(rule.empty_seats)
  @longest = max(@longest, rule.empty_seats.words())
  @all_words += rule.empty_seats.words()
  @steps_to_judge += 200 + rule.chance_passed.sum(chance => 60 + 3 * chance.words())
}

// For each row, every rule is judged by the limits, and compared with another up to three times.
pub fn Workload.steps(self) -> i128 {
  (2 * @empty_seats.size + 1) * (@steps_to_judge + 6 * @all_words * @longest)
}
