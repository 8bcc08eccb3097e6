// Choosing the best rule that the operator allows.
import ./figures { Figures }
import ./fraction
import ./stand { Allowance }

// Each case names the first kind of party that a rule treats worse than is allowed.
pub type Objection = too_many_passes(Size) | too_likely(Size)

pub fn objection(figures: Figures, allowed: Allowance) -> Objection? {
  if figures.most_passes.find_where(passes => passes > allowed.passes) is some(kind) {
    return :too_many_passes(kind)
  }

  limit = fraction.of((try allowed.percent).units, 10_000)
  :too_likely(try figures.chance_passed.find_where(chance => limit.is_less_than(chance)))
}

fn worst_passes(figures: Figures) -> Int {
  figures.most_passes.max() else panic("there's a type of party")
}

// Of two rules that fill the boats equally well, the one with the milder worst case is better.
fn is_better(one: Figures, other: Figures) -> Bool {
  if one.empty_seats.is_less_than(other.empty_seats) { return true }
  if other.empty_seats.is_less_than(one.empty_seats) { return false }
  worst_passes(one) < worst_passes(other)
}

// Returns the position of the best acceptable rule, or the earliest if several are as good.
pub fn best(rules: [Figures], allowed: Allowance) -> Size? {
  var chosen: Size? = none
  for at, rule in rules {
    if objection(rule, allowed) is not none { continue }
    if chosen is some(rival) and not is_better(rule, rules[rival]) { continue }
    chosen = at
  }

  chosen
}
