// Choosing the best rule that the operator allows.
import ./figures { Figures }
import ./fraction { Fraction }
import ./stand { Allowance, Percent }

// Each case names the first kind of party that a rule treats worse than is allowed.
pub type Objection = too_many_passes(Size) | too_likely(Size)

pub spec fn is_acceptable(figures: Figures, allowed: Allowance) -> Bool {
  figures.most_passes.all(passes => passes <= allowed.passes)
    and if allowed.percent is some(percent) {
      every chance in figures.chance_passed {
        chance.numerator.value() * 10_000 <= percent.units * chance.denominator.value()
      }
    }
}

pub fn objection(figures: Figures, allowed: Allowance) -> Objection? {
  claim (result is none) == is_acceptable(figures, allowed)

  if figures.most_passes.find_where(passes => passes > allowed.passes) is some(kind) {
    return :too_many_passes(kind)
  }

  limit = try allowed.percent
  :too_likely(try figures.chance_passed.find_where(chance => is_over(chance, limit)))
}

fn is_over(chance: Fraction, limit: Percent) -> Bool {
  chance.numerator.mul_int(10_000).compare(chance.denominator.mul_int(limit.units)) > 0
}

fn worst_passes(figures: Figures) -> Int {
  figures.most_passes.max() else panic("there's a type of party")
}

// Of two rules that fill the boats equally well, the one with the milder worst case is better.
fn is_better(one: Figures, other: Figures) -> Bool {
  if one.empty_seats.is_less_than(other.empty_seats) { return true }
  if other.empty_seats.is_less_than(one.empty_seats) { return false }
  worst_passes(one) < worst_passes(other)
}

pub spec fn is_best(chosen: Figures, rules: [Figures], allowed: Allowance) -> Bool {
  is_acceptable(chosen, allowed) and every other in rules {
    if is_acceptable(other, allowed) { chosen.empty_seats.is_at_most(other.empty_seats) }
  }
}

// Returns the position of the best acceptable rule, or the earliest if several are as good.
pub fn best(rules: [Figures], allowed: Allowance) -> Size? {
  claim (result is none) == rules.all(rule => not is_acceptable(rule, allowed))
  claim if result is some(at) { at < rules.size and is_best(rules[at], rules, allowed) }

  var chosen: Size? = none
  for at, rule in rules {
    invariant (chosen is none) == rules[..at].all(other => not is_acceptable(other, allowed))
    invariant if chosen is some(i) { i < at and is_best(rules[i], rules[..at], allowed) }

    if objection(rule, allowed) is not none { continue }
    if chosen is some(rival) and not is_better(rule, rules[rival]) { continue }
    if chosen is some(rival) {
      prove every other in rules[..at] {
        if is_acceptable(other, allowed) { rule.empty_seats.is_at_most(other.empty_seats) }
      } by {
        fraction.order_is_transitive(rule.empty_seats, rules[rival].empty_seats, other.empty_seats)
      }
    }

    chosen = at
  }

  chosen
}
