import ./samples { candidates_with, figures_of, for_two }
import ./stand { Allowance, OwnAllowance }

const two_passes = for_two(Allowance { passes: 2, percent: none })

fn best_of(all_figures: [Figures]) -> Size? { best(candidates_with(all_figures), two_passes) }

test "a rule may reach a limit, but not go over it" {
  one = fraction.of(1)
  expect objection(figures_of(one, 2), two_passes) is none
  expect objection(figures_of(one, 3), two_passes) == :too_many_passes(1)

  an_eighth = for_two(Allowance { passes: 2, percent: 12.5 })
  expect objection(figures_of(one, 2), an_eighth) is none
  expect objection(figures_of(one, 2, fraction.of(1_000_000_001, 8_000_000_000)), an_eighth)
    == :too_likely(1)
}

test "the fullest boats don't win if somebody is passed too often" {
  all = [
    figures_of(fraction.of(3), 0),
    figures_of(fraction.of(0), 3),
    figures_of(fraction.of(2), 2),
  ]
  expect best_of(all) == 2
  expect best_of(all[1..2]) is none
  expect best_of([]) is none
}

test "a difference that's too small to print still decides" {
  hair_less = fraction.of(Int.max_value() - 1, Int.max_value())
  expect best_of([figures_of(fraction.of(1), 0), figures_of(hair_less, 2)]) == 1
}

test "a tie goes to the milder worst case, and then to the earlier rule" {
  half = fraction.of(1, 2)
  expect best_of([figures_of(half, 2), figures_of(half, 1), figures_of(half, 1)]) == 1
}

test "a milder rule doesn't win if it leaves more seats empty" {
  expect best_of([figures_of(fraction.of(1), 2), figures_of(fraction.of(2), 0)]) == 0
}

test "the first kind that's over is named, and passes come before chances" {
  half = fraction.of(1, 2)
  both = Figures { ..figures_of(half, 3), chance_passed: [half, half], most_passes: [3, 4] }
  expect objection(both, for_two(Allowance { passes: 2, percent: 10 })) == :too_many_passes(0)
  expect objection(both, for_two(Allowance { passes: 3, percent: 10 })) == :too_many_passes(1)
  expect objection(both, for_two(Allowance { passes: 4, percent: 10 })) == :too_likely(0)
}

test "a type's own number applies, whether it's stricter or looser, and the other is kept" {
  general = Allowance { passes: 2, percent: 20 }
  (one, half) = (fraction.of(1), fraction.of(1, 2))
  expect objection(figures_of(one, 2), for_two(general, OwnAllowance { passes: 1 }))
    == :too_many_passes(1)
  expect objection(figures_of(one, 3), for_two(general, OwnAllowance { passes: 3 })) is none
  expect objection(figures_of(one, 3, half), for_two(general, OwnAllowance { passes: 3 }))
    == :too_likely(1)

  expect objection(figures_of(one, 2), for_two(general, OwnAllowance { percent: 12.49 }))
    == :too_likely(1)
  expect objection(figures_of(one, 2, half), for_two(general, OwnAllowance { percent: 50 })) is none
  expect objection(figures_of(one, 3, half), for_two(general, OwnAllowance { percent: 50 }))
    == :too_many_passes(1)
}

test "a later type's passes come before an earlier type's chance, under its own limit too" {
  half = fraction.of(1, 2)
  both = Figures { ..figures_of(half, 2), chance_passed: [half, half], most_passes: [2, 2] }
  general = Allowance { passes: 2, percent: 10 }
  expect objection(both, for_two(general, OwnAllowance { passes: 1 })) == :too_many_passes(1)
  expect objection(both, for_two(general, OwnAllowance { percent: 50 })) == :too_likely(0)
}
