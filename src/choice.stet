// Choosing the best rule that the operator allows.
import ./figures { Candidate, Figures }
import ./fraction { Fraction }
import ./stand { Allowances, Count, Percent }

// Each case names the first kind of party that a rule treats worse than is allowed.
pub type Objection = too_many_passes(Size) | too_likely(Size)

spec fn is_within(chance: Fraction, percent: Percent) -> Bool {
  chance.numerator.value() * 10_000 <= percent.units * chance.denominator.value()
}

// Whether each of these worst cases is within the limit that applies to its kind.
pub spec fn are_few_enough(most_passes: [Count], allowed: Allowances) -> Bool {
  most_passes.size <= allowed.own.size
    and every kind, most in most_passes { most <= allowed.for_kind(kind).passes }
}

spec fn are_rare_enough(chances: [Fraction], allowed: Allowances) -> Bool {
  chances.size <= allowed.own.size and every kind, chance in chances {
    if allowed.for_kind(kind).percent is some(percent) { is_within(chance, percent) }
  }
}

pub spec fn is_acceptable(figures: Figures, allowed: Allowances) -> Bool {
  are_few_enough(figures.most_passes, allowed) and are_rare_enough(figures.chance_passed, allowed)
}

pub fn objection(figures: Figures, allowed: Allowances) -> Objection? {
  claim (result is none) == is_acceptable(figures, allowed)

  // It names the first kind that's over its limit, and looks at all passes before any chance.
  claim if result is some(:too_many_passes(kind)) {
    kind < figures.most_passes.size
      and figures.most_passes[kind] > allowed.for_kind(kind).passes
      and are_few_enough(figures.most_passes[..kind], allowed)
  }

  claim if result is some(:too_likely(kind)) {
    are_few_enough(figures.most_passes, allowed)
      and kind < figures.chance_passed.size
      and allowed.for_kind(kind).percent is some(percent)
      and not is_within(figures.chance_passed[kind], percent)
      and are_rare_enough(figures.chance_passed[..kind], allowed)
  }

  if first_passed_too_often(figures.most_passes, allowed) is some(kind) {
    return :too_many_passes(kind)
  }

  for kind, chance in figures.chance_passed {
    limit = allowed.for_kind(kind).percent else continue
    if is_over(chance, limit) { return :too_likely(kind) }
  }

  none
}

// Returns the first kind whose count is over the limit that applies to it.
pub fn first_passed_too_often(most_passes: [Count], allowed: Allowances) -> Size? {
  claim (result is none) == are_few_enough(most_passes, allowed)
  claim if result is some(kind) {
    kind < most_passes.size
      and most_passes[kind] > allowed.for_kind(kind).passes
      and are_few_enough(most_passes[..kind], allowed)
  }

  for kind, most in most_passes {
    if most > allowed.for_kind(kind).passes { return kind }
  }

  none
}

fn is_over(chance: Fraction, limit: Percent) -> Bool {
  chance.numerator.mul_int(10_000).compare(chance.denominator.mul_int(limit.units)) > 0
}

fn worst_passes(figures: Figures) -> Int {
  figures.most_passes.max() else panic("there's a type of party")
}

// Of two rules that fill the boats equally well, the one with the milder worst case is better.
fn is_better(one: Figures, other: Figures) -> Bool {
  claim result
    == (one.empty_seats.is_at_most(other.empty_seats)
      and (not other.empty_seats.is_at_most(one.empty_seats) or is_milder(one, other)))

  if one.empty_seats.is_less_than(other.empty_seats) { return true }
  if other.empty_seats.is_less_than(one.empty_seats) { return false }
  worst_passes(one) < worst_passes(other)
}

pub spec fn is_best(chosen: Figures, candidates: [Candidate], allowed: Allowances) -> Bool {
  is_acceptable(chosen, allowed) and every other in candidates {
    if is_acceptable(other.figures, allowed) {
      chosen.empty_seats.is_at_most(other.figures.empty_seats)
    }
  }
}

// Whether each worst case of the first rule is below some worst case of the second.
spec fn is_milder(one: Figures, other: Figures) -> Bool {
  any worst in other.most_passes {
    every passes in one.most_passes { passes < worst }
  }
}

// Of the acceptable rules that leave as few seats empty, none is milder than the one at this
// position, and it's milder than those that are listed before it.
pub spec fn wins_ties(position: Size, candidates: [Candidate], allowed: Allowances) -> Bool {
  position < candidates.size and every at, candidate in candidates {
    (chosen, other) = (candidates[position].figures, candidate.figures)
    if is_acceptable(other, allowed) and other.empty_seats.is_at_most(chosen.empty_seats) {
      if at < position { is_milder(chosen, other) } else { not is_milder(other, chosen) }
    }
  }
}

// Returns the position of the best acceptable rule, or the earliest if several are as good.
pub fn best(candidates: [Candidate], allowed: Allowances) -> Size? {
  claim (result is none) == candidates.all(other => not is_acceptable(other.figures, allowed))
  claim if result is some(at) {
    at < candidates.size and is_best(candidates[at].figures, candidates, allowed)
  }

  claim if result is some(at) { wins_ties(at, candidates, allowed) }

  var chosen: Size? = none
  for at, candidate in candidates {
    invariant (chosen is none)
      == candidates[..at].all(other => not is_acceptable(other.figures, allowed))
    invariant if chosen is some(i) {
      i < at and is_best(candidates[i].figures, candidates[..at], allowed)
    }

    invariant if chosen is some(i) { wins_ties(i, candidates[..at], allowed) }

    figures = candidate.figures
    if objection(figures, allowed) is not none { continue }
    if chosen is some(i) {
      rival = candidates[i].figures
      if not is_better(figures, rival) { continue }

      // A rule that beats the best so far beats all that the best did.
      spec seats = figures.empty_seats
      prove every other in candidates[..at] {
        if is_acceptable(other.figures, allowed) { seats.is_at_most(other.figures.empty_seats) }
      } by {
        // The rival stands between the two.
        fraction.order_is_transitive(seats, rival.empty_seats, other.figures.empty_seats)
      }

      prove every other in candidates[..at] {
        if is_acceptable(other.figures, allowed) and other.figures.empty_seats.is_at_most(seats) {
          is_milder(figures, other.figures)
        }
      } by {
        fraction.order_is_transitive(rival.empty_seats, other.figures.empty_seats, seats)
        fraction.order_is_transitive(other.figures.empty_seats, seats, rival.empty_seats)
      }
    }

    chosen = at
  }

  chosen
}
