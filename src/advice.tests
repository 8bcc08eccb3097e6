import ./model
import ./samples {
  OneToThree, Sample, SampleOwn, UpToHundred, UpToThree, rule_of, stand_of, with_own, with_rules,
}
import ./stand { Allowance, OwnAllowance }

// With five seats, up to three solos step ahead of a four.
test "the recommended rule is the fullest that the limit allows, wherever it's listed" {
  rules = [rule_of(2), rule_of(2, max_passes: 1), rule_of(2, max_passes: 2)]
  (passes, expected) = each((0, "strict order"), (1, "rule 2"), (2, "rule 3"), (3, "rule 1"))
  allowed = Allowance { passes, percent: none }
  advice = Advice(with_rules(stand_of([(1, 0, 3), (4, 0, 1)], [(5, 0)]), rules, allowed))
  expect advice.candidates[advice.recommended].rule.name == expected
}

test "the model finds no better rule within the limits" (
  sample: Sample,
  passes: UpToThree,
  percent: UpToHundred,
  own: SampleOwn,
) {
  set_time_limit(120s)
  rules = [sample.rule(), rule_of(2), rule_of(2, max_passes: 1)]
  allowed = Allowance { passes, percent: stand.Hundredths(percent) }
  taxis = with_own(with_rules(sample.stand(), rules, allowed), own.list())
  estimates = taxis.rules.map(rule => model.estimate(taxis, rule))
  chosen = estimates[Advice(taxis).recommended]

  // The model's floats can't tell which side of a limit a chance is on, if it's this close.
  error = 1e-8
  expect chosen.is_acceptable(taxis, slack: error)
  for other in estimates {
    if other.is_acceptable(taxis, slack: -error) {
      expect chosen.empty_seats < other.empty_seats + error
    }
  }
}

test "a type's limits change no rule's figures" (sample: Sample, own: SampleOwn) {
  set_time_limit(120s)
  taxis = with_rules(sample.stand(), [sample.rule()], Allowance { passes: 1, percent: none })
  expect Advice(with_own(taxis, own.list())).candidates == Advice(taxis).candidates
}

// No sample has a party of more than four.
test "a search recommends what listing every rule would" (
  sample: Sample,
  window: OneToThree,
  passes: UpToThree?,
  percent: UpToHundred?,
  own: SampleOwn,
) {
  set_time_limit(120s)
  allowed = Allowance {
    passes: passes else 1_000_000,
    percent: percent.map(whole => stand.Hundredths(whole)),
  }

  taxis = with_own(sample.stand(), own.list())
  searched = Advice(with_rules(taxis, [sample.rule()], allowed, search_window: window))

  // The numbers go past the worst case of every rule, and not just those that the search tried.
  uncapped = model.every_rule(window, 4, 0).filter(rule => rule.max_passes is none)
  worst = uncapped.flat_map(rule => measure(searched.stand, rule).most_passes).max() else 0
  rules = searched.stand.rules + model.every_rule(window, 5, worst + 1)
  listed = Advice(with_rules(taxis, rules[1..], allowed))
  expect searched.candidates[searched.recommended].rule == rules[listed.recommended]
  expect searched.candidates[searched.recommended].figures
    == listed.candidates[listed.recommended].figures
}

// With five seats, up to three solos step ahead of a four.
test "a search finds the rule that a type's own limit allows, past the operator's or short of it" {
  (passes, fours) = each((0, 2), (1, 3), (3, 1))
  own = [OwnAllowance {}, OwnAllowance { passes: fours }]
  taxis = with_own(stand_of([(1, 0, 3), (4, 0, 1)], [(5, 0)]), own)
  advice = Advice(with_rules(taxis, [], Allowance { passes, percent: none }, search_window: 2))
  expect advice.candidates[advice.recommended].rule.name
    == "found: window 2, first, max_people 1, max_passes {fours}"
}

test "a listed rule wins its tie with a found one" {
  allowed = Allowance { passes: 1, percent: none }
  taxis = stand_of([(1, 0, 1), (2, 0, 1)], [(2, 0)])
  advice = Advice(with_rules(taxis, [rule_of(2)], allowed, search_window: 2))
  expect advice.candidates[1].figures == advice.candidates[2].figures
  expect advice.recommended == 1
}

test "a refusal suggests a smaller window, unless it's strict order that's too large" {
  expect TooLarge { rule: rule_of(20) }.message()
    == `the rule "rule" is too large to solve: try a smaller window, a lower max_passes or `
      + "fewer types of party"
  expect TooLarge { rule: strict_order }.message()
    == `the rule "strict order" is too large to solve: try fewer seats, fewer boats, `
      + "fewer types of party or rounder shares"
}
