// What a stricter or a looser limit would buy: the rule to use at each value of one limit.
import ./choice { is_acceptable }
import ./figures { Candidate, Figures }
import ./fraction { Fraction }
import ./stand { Allowance, Allowances, Count, Hundredths }

// Which of the operator's limits varies. One on chance is counted in hundredths of a percent.
pub type Limit = passes | chance

// A value of the limit, and the position among the candidates of the best rule at that value.
pub data Row { value: Count, position: Size }

const certain = 10_000

fn Limit.highest(self, allowed: Allowances) -> Count {
  // A table runs to the operator's own limit on passes, but past their own limit on chance.
  claim result == if self is :passes { allowed.general.passes } else { 10_000 }

  match self {
    :passes => allowed.general.passes
    :chance => certain
  }
}

// What the operator would allow after making this value their own limit.
pub fn Limit.set_to(self, value: Count, allowed: Allowances) -> Allowances {
  require value <= @highest(allowed)

  // The other limit is kept, and so are each type's own.
  claim result.own == allowed.own
  claim match self {
    :passes => result.general.passes == value and result.general.percent == allowed.general.percent
    :chance =>
      result.general.passes == allowed.general.passes and result.general.percent?.units == value
  }

  general = match self {
    :passes => Allowance { ..allowed.general, passes: value }
    :chance => Allowance { ..allowed.general, percent: Hundredths.units(value) }
  }

  Allowances { general, own: allowed.own }
}

// Returns the lowest value at which the rule is acceptable, or none if a limit that doesn't vary
// rules it out.
fn Limit.lowest_for(self, figures: Figures, allowed: Allowances) -> Count? {
  claim if result is some(lowest) { lowest <= @highest(allowed) }
  claim every value in 0..=@highest(allowed) {
    is_acceptable(figures, @set_to(value, allowed)) == (result is some(lowest) and lowest <= value)
  }

  if choice.objection(figures, @set_to(@highest(allowed), allowed)) is not none { return none }

  // A type with its own number is within it by now, whatever the operator's is.
  var lowest: Count = 0
  match self {
    :passes => for kind, most in figures.most_passes {
      if allowed.own[kind].passes is none { lowest = max(lowest, most) }
    }
    :chance => for kind, chance in figures.chance_passed {
      invariant every value: Count {
        (lowest <= value) == every done in 0..kind {
          if allowed.own[done].percent is none { is_within(figures.chance_passed[done], value) }
        }
      }

      if allowed.own[kind].percent is none { lowest = max(lowest, round_up(chance)) }
    }
  }

  lowest
}

spec fn is_within(chance: Fraction, hundredths: Int) -> Bool {
  chance.numerator.value() * 10_000 <= hundredths * chance.denominator.value()
}

// Returns the chance in hundredths of a percent.
fn round_up(chance: Fraction) -> Count {
  claim every value: Count { (result <= value) == is_within(chance, value) }

  chance.numerator.mul_int(certain).div_rounded(chance.denominator, :ceiling)?.to_int()
    else panic("a chance is from 0 to 1")
}

// Whether no rule that's acceptable at a value below this one leaves fewer seats empty.
spec fn Limit.is_unbeaten_below(
  self,
  end: Int,
  chosen: Figures,
  candidates: [Candidate],
  allowed: Allowances,
) -> Bool {
  every value in 0..min(end, @highest(allowed) + 1) {
    every other in candidates {
      if is_acceptable(other.figures, @set_to(value, allowed)) {
        chosen.empty_seats.is_at_most(other.figures.empty_seats)
      }
    }
  }
}

// Whether the row's rule is the one to recommend if the operator makes its value their own limit.
spec fn Limit.recommends(self, row: Row, candidates: [Candidate], allowed: Allowances) -> Bool {
  row.value <= @highest(allowed)
    and row.position < candidates.size
    and choice.is_best(candidates[row.position].figures, candidates, @set_to(row.value, allowed))
    and choice.wins_ties(row.position, candidates, @set_to(row.value, allowed))
}

// Whether the second row buys something, and nothing can be bought between the two.
spec fn Limit.is_next(
  self,
  above: Row,
  row: Row,
  candidates: [Candidate],
  allowed: Allowances,
) -> Bool {
  above.position < candidates.size
    and row.position < candidates.size
    and above.value < row.value
    and not candidates[above.position].figures.empty_seats.is_at_most(
      candidates[row.position].figures.empty_seats
    )
    and @is_unbeaten_below(row.value, candidates[above.position].figures, candidates, allowed)
}

// Returns a row for 0, and one for each value at which the best rule beats the row before it.
pub fn Limit.rows(self, candidates: [Candidate], allowed: Allowances) -> List<Row> {
  claim result.size > 0 and result[0].value == 0
  claim every row in result { @recommends(row, candidates, allowed) }
  claim every i in 1..result.size { @is_next(result[i - 1], result[i], candidates, allowed) }
  claim result.last() is some(last)
    and last.position < candidates.size
    and @is_unbeaten_below(
      @highest(allowed) + 1,
      candidates[last.position].figures,
      candidates,
      allowed,
    )

  lowest = candidates.map(candidate => @lowest_for(candidate.figures, allowed))
  var rows: List<Row> = [@row_at(0, candidates, allowed)]
  loop {
    above = rows[rows.size - 1]
    to_beat = candidates[above.position].figures
    value = lowest_to_beat(to_beat, candidates, lowest) else return rows
    row = @row_at(value, candidates, allowed)
    spec seats = candidates[row.position].figures.empty_seats
    prove @is_unbeaten_below(value, to_beat, candidates, allowed)

    // The rival that set this value wasn't acceptable in the row above, and the new row is no
    // worse.
    prove every at, rival in candidates {
      if lowest[at] == value and not to_beat.empty_seats.is_at_most(rival.figures.empty_seats) {
        above.value < value and not to_beat.empty_seats.is_at_most(seats)
      }
    } by {
      prove not is_acceptable(rival.figures, @set_to(above.value, allowed))

      // If the row above were as good as the new one, it would be as good as the rival.
      fraction.order_is_transitive(to_beat.empty_seats, seats, rival.figures.empty_seats)
    }

    rows.push(row)
  }
}

fn Limit.row_at(self, value: Count, candidates: [Candidate], allowed: Allowances) -> Row {
  claim result.value == value and @recommends(result, candidates, allowed)

  position =
    choice.best(candidates, @set_to(value, allowed)) else panic("strict order passes nobody")
  Row { value, position }
}

spec fn is_lowest_to_beat(
  least: Count?,
  chosen: Figures,
  candidates: [Candidate],
  lowest: [Count?],
) -> Bool {
  candidates.size <= lowest.size
    and every at, other in candidates {
      if lowest[at] is some(value)
          and not chosen.empty_seats.is_at_most(other.figures.empty_seats) {
        least is some(bound) and bound <= value
      }
    }
    and if least is not none {
      any at, other in candidates {
        lowest[at] == least and not chosen.empty_seats.is_at_most(other.figures.empty_seats)
      }
    }
}

// Returns the lowest value that allows a rule which leaves fewer seats empty than the chosen one.
fn lowest_to_beat(chosen: Figures, candidates: [Candidate], lowest: [Count?]) -> Count? {
  require lowest.size == candidates.size
  claim is_lowest_to_beat(result, chosen, candidates, lowest)

  var least: Count? = none
  for at, other in candidates {
    value = lowest[at] else continue
    if least is some(so_far) and so_far <= value { continue }
    if other.figures.empty_seats.is_less_than(chosen.empty_seats) { least = value }
  }

  least
}

// What it takes to choose a rule and to fill both tables, which grows as rules are added. It's no
// more with a lower limit on passes, and doesn't depend on the limits on chance, so making a row's
// limit their own can't get a search refused.
pub type Workload {
  empty_seats: Set<Fraction> = Set(),  // A table has at most one row for each.
  longest: Size = 0,                   // the words in the longest of those fractions
  all_words: i128 = 0,                 // the words in every compared rule's empty seats
  steps_to_judge: i128 = 0,            // to test each rule against the limits once
}

pub fn Workload.new() -> Workload { Workload {} }

pub fn Workload.add(edit self, figures: Figures, allowed: Allowances) {
  // These are round numbers on the high side: 200 to look at a rule at all, and 60 for each type,
  // to look up its limits and to allocate the two products that test its chance.
  @steps_to_judge += 200 + 60 * figures.most_passes.size

  // No row allows more passes than the operator does, so such a rule is never compared.
  if choice.objection(figures, allowed) is some(:too_many_passes(_)) { return }

  @empty_seats.add(figures.empty_seats)
  @longest = max(@longest, figures.empty_seats.words())
  @all_words += figures.empty_seats.words()

  // Testing a chance goes through its words three times, for two products and their comparison.
  @steps_to_judge += figures.chance_passed.sum(chance => 3 * chance.words())
}

// The best rule is chosen for each row of two tables, and once more to be recommended. Each time,
// every rule is judged, and compared with another up to three times, at two long products each.
pub fn Workload.steps(self) -> i128 {
  (2 * @empty_seats.size + 1) * (@steps_to_judge + 6 * @all_words * @longest)
}
