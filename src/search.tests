import big { Integer }
import ./figures { measure }
import ./fraction { Fraction }
import ./model
import ./samples {
  Sample, SampleOwn, TwoOrThree, UpToHundred, UpToThree, candidates_with, rule_of, stand_of,
  with_own, with_rules,
}
import ./stand { Allowance, OwnAllowance }

fn searching(taxis: Stand, window: Int, passes: Int) -> Stand {
  with_rules(taxis, [], Allowance { passes, percent: none }, search_window: window)
}

fn search_of(taxis: Stand, budget: Budget = Budget()) -> List<Candidate> {
  figures = measure(taxis, taxis.rules[0]) catch _ { panic("it's small") }
  find_rules(taxis, [Candidate { rule: taxis.rules[0], figures }], budget)
}

fn names_found(taxis: Stand) -> List<Text> { search_of(taxis).map(found => "{found.rule.name}") }

test "rules come in the order that wins ties, however the parties are listed" {
  taxis = stand_of([(4, 0, 1), (1, 0, 1), (4, 1, 1)], [(5, 1)])
  var expected = List<Text>()
  for start in ["2, first", "2, largest", "3, first", "3, largest"] {
    for end in ["1, max_passes 1", "1, max_passes 2", "4, max_passes 1", "4, max_passes 2"] {
      expected.push("found: window {start}, max_people {end}")
    }
  }

  expect names_found(searching(taxis, window: 3, passes: 2)) == expected
}

// With five seats, up to three solos step ahead of a four.
test "max_passes goes no higher than the first that's never reached" {
  taxis = searching(stand_of([(1, 0, 1), (4, 0, 1)], [(5, 0)]), 2, passes: Int.max_value())
  expect search_of(taxis).filter_map(found => found.rule.max_passes).max() == 4
}

test "max_passes goes up to the limit of the type that's passed, however loose the other's" {
  (general, solos, fours, expected) = each(
    (0, none, some(3), 3),
    (1, some(2), none, 1),
    (3, none, some(1), 1),
    (3, some(1), some(2), 2),
    (3, some(0), some(0), 0),
  )
  own = [OwnAllowance { passes: solos }, OwnAllowance { passes: fours }]
  taxis = with_own(searching(stand_of([(1, 0, 1), (4, 0, 1)], [(5, 0)]), 2, general), own)
  expect (search_of(taxis).filter_map(found => found.rule.max_passes).max() else 0) == expected
}

test "nothing is tried without a search, with a window of 1, or if no pass is allowed" {
  taxis = stand_of([(1, 0, 1), (2, 0, 1)], [(2, 0)])
  expect names_found(with_rules(taxis, [], Allowance { passes: 1, percent: none })) == []
  expect names_found(searching(taxis, window: 1, passes: 1)) == []
  expect names_found(searching(taxis, window: Int.max_value(), passes: 0)) == []

  no_passes = List.filled(2, OwnAllowance { passes: 0 })
  expect names_found(with_own(searching(taxis, Int.max_value(), passes: 9), no_passes)) == []
}

test "a huge search is solved if nobody could step ahead" {
  couples = stand_of([(2, 0, 1)], [(3, 0)])
  expect search_of(searching(couples, window: Int.max_value(), passes: Int.max_value())) == []
}

test "a search takes no work exactly when the model has nobody step ahead" (sample: Sample) {
  set_time_limit(120s)
  taxis = searching(sample.stand(), window: Int.max_value(), passes: Int.max_value())
  nothing = Budget(steps: 0, bytes: 0)
  if model.estimate(taxis, rule_of(3)).most_passes.all(most => most == 0) {
    expect search_of(taxis, nothing) succeeds
  } else {
    expect search_of(taxis, nothing) fails TooLarge { .. }
  }
}

test "a search keeps just the rules that measuring each in full shows to be within the limits" (
  sample: Sample,
  window: TwoOrThree,
  passes: UpToThree,
  are_loose: [Bool; 3],
) {
  set_time_limit(120s)
  own = are_loose.map(is_loose => OwnAllowance {
    passes: if is_loose { 1_000_000 } else { passes },
  })

  taxis = with_own(searching(sample.stand(), window, passes), own)
  found = search_of(taxis)
  for uncapped in model.every_rule(window, 4, 0) {
    if uncapped.max_passes is not none { continue }
    if not taxis.parties.any(party => uncapped.max_people == party.people) { continue }

    worst = measure(taxis, uncapped).most_passes.max() else panic("there's a party")
    for max_passes in 1..=worst {
      rule = Rule { ..uncapped, max_passes }
      figures = measure(taxis, rule)
      is_within = every kind, most in figures.most_passes { are_loose[kind] or most <= passes }
      kept = found.first_where(tried => Rule { ..tried.rule, name: rule.name } == rule)
      expect kept?.figures == if is_within { some(figures) } else { none }
    }
  }
}

test "a found rule has the same figures when it's listed" (
  sample: Sample,
  window: TwoOrThree,
  passes: UpToThree,
) {
  set_time_limit(120s)
  for found in search_of(searching(sample.stand(), window, passes)) {
    listed = with_rules(sample.stand(), [found.rule], Allowance { passes: 0, percent: 0 })
    expect measure(listed, listed.rules[1]) == found.figures
  }
}

type Allowed = Int where 0 <= it <= 60

test "a refusal names the largest window that would be solved" (
  sample: Sample,
  passes: UpToThree,
  own: SampleOwn,
  allowed: Allowed,
) {
  set_time_limit(120s)
  taxis = with_own(sample.stand(), own.list())
  budget = each(Budget(steps: allowed * 300_000), Budget(bytes: allowed * 2_000))
  _ = search_of(searching(taxis, Int.max_value(), passes), budget) catch refusal {
    if refusal.largest_window is some(window) {
      largest = searching(taxis, window, passes)
      expect window >= 2
      expect search_of(largest, budget) == search_of(largest)
    }

    next = searching(taxis, (refusal.largest_window else 1) + 1, passes)
    expect search_of(next, budget) fails TooLarge { .. }
    return
  }
}

test "a search that's solved is still solved with a lower limit on passes, or any on chance" (
  sample: Sample,
  passes: UpToThree,
  percent: UpToHundred,
  types: SampleOwn,
  allowed: Allowed,
) {
  set_time_limit(120s)
  budget = Budget(steps: allowed * 600_000)
  taxis = with_own(sample.stand(), types.list())
  _ = search_of(searching(taxis, window: 3, passes: 3), budget) catch _ { return }
  own = Allowance { passes, percent: stand.Hundredths(percent) }
  expect search_of(with_rules(taxis, [], own, search_window: 3), budget) succeeds
}

type CoachSeats = Int where 10 <= it <= 30
type OneOrTwo = Int where 1 <= it <= 2

// A coach party needs a whole boat, so solos pass it as often as any rule lets them.
test "loose limits that allow no more rules add little to a search's work" (
  sample: Sample,
  seats: CoachSeats,
  passes: OneOrTwo,
  are_loose: [Bool; 4],
) {
  set_time_limit(120s)
  drawn =
    sample.stand().parties.map(party => (Int(party.people), Int(party.bags), Int(party.share)))
  parties: List<(Int, Int, Int)> = [(seats, 0, 1), (1, 0, 1)]
  tight = searching(stand_of(parties + drawn, [(seats, 3)]), window: 2, passes)
  var left = Budget()
  expected = try_window(tight, 2, edit left)

  var own: List<OwnAllowance> = [OwnAllowance {}]
  for is_loose in are_loose {
    own.push(if is_loose { OwnAllowance { passes: 1_000_000 } } else { OwnAllowance {} })
  }

  budget = Budget(steps: 5 * (Budget().steps - left.steps))
  expect search_of(with_own(tight, own), budget) == expected
}

test "the budget is for all of the rules together" {
  taxis = searching(stand_of([(1, 0, 1), (2, 0, 1)], [(2, 0)]), window: 10, passes: 1)
  budget = each(Budget(steps: 3_000_000), Budget(bytes: 30_000))
  expect search_of(taxis, budget) fails TooLarge { .. }
  for found in search_of(taxis) { expect measure(taxis, found.rule, budget) succeeds }
}

test "comparing the listed rules counts toward the budget, even with a window of 1" {
  taxis = searching(stand_of([(1, 0, 1), (2, 0, 1)], [(2, 0)]), each(1, 2), passes: 1)
  listed = candidates_with(List.filled_by(150, i => measure(taxis, rule_of(1 + i))))
  budget = Budget(steps: 10_000_000)
  expect find_rules(taxis, listed[..10], budget) succeeds
  expect find_rules(taxis, listed, budget) fails TooLarge { largest_window: none }
}

type UpToThreeHundred = Int where 0 <= it <= 300

test "listed rules that pass a type too often don't get a search refused" (
  sample: Sample,
  passes: UpToThree,
  own: SampleOwn,
  count: UpToThreeHundred,
) {
  set_time_limit(120s)
  taxis = with_own(searching(sample.stand(), each(1, 2), passes), own.list())
  strict = measure(taxis, taxis.rules[0])

  // Each leaves its own number of seats empty, which is a long fraction.
  long = Integer.from_int(3).pow(10_000)
  over = List.filled_by(count, i => {
    kind = i % taxis.parties.size
    var figures = Figures { ..strict, empty_seats: Fraction(Integer.from_int(1 + i), long) }
    figures.most_passes[kind] = taxis.allowed.for_kind(kind).passes + 1
    figures
  })

  listed = candidates_with([strict] + over)
  expect find_rules(taxis, listed, Budget(steps: 50_000_000)) == search_of(taxis)
}

test "comparing the found rules counts toward the budget" {
  taxis = searching(stand_of([(1, 0, 1), (2, 0, 1)], [(2, 0)]), window: 20, passes: 1)
  var left = Budget()
  for window in 2..=20 { _ = try_window(taxis, window, edit left) }
  budget = Budget(steps: Budget().steps - left.steps)
  expect search_of(taxis, budget) fails TooLarge { largest_window: 19 }
}

test "a refusal only names a window if there's one to name" {
  expect TooLarge { largest_window: 7 }.message()
    == "the search is too large to solve: the largest search window that would be solved is 7"
  expect TooLarge { largest_window: none }.message()
    == "the search is too large to solve: try a lower limit on passes or fewer types of party"
}
