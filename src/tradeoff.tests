import ./samples { UpToThree, candidates_with, figures_of, for_two }
import ./stand { OwnAllowance }

fn strict() -> Figures { figures_of(fraction.of(4), 0, fraction.of(0)) }

fn rows_of(
  limit: Limit,
  all: [Figures],
  allowed: Allowance,
  second: OwnAllowance = OwnAllowance {},
) -> List<(Int, Int)> {
  rows = limit.rows(candidates_with(all), for_two(allowed, second))
  rows.map(row => (Int(row.value), Int(row.position)))
}

test "a chance first shows at the limit that it's within, even past the operator's own" {
  all = [
    strict(),
    figures_of(fraction.of(0), 1, fraction.of(1)),
    figures_of(fraction.of(1), 1, fraction.of(28_091, 100_000)),
    figures_of(fraction.of(2), 1, fraction.of(1, 8)),
    figures_of(fraction.of(3), 1, fraction.of(1, 1_000_000_000)),
  ]
  expect rows_of(:chance, all, Allowance { passes: 1, percent: 1 })
    == [(0, 0), (1, 4), (1_250, 3), (2_810, 2), (10_000, 1)]
}

test "each table keeps the other limit, and the one on passes stops at the operator's" {
  (tenth, half) = (fraction.of(1, 10), fraction.of(1, 2))
  all = [
    strict(),
    figures_of(fraction.of(0), 3, tenth),
    figures_of(fraction.of(1), 1, half),
    figures_of(fraction.of(2), 2, tenth),
  ]
  allowed = Allowance { passes: 2, percent: 10 }
  expect rows_of(:passes, all, allowed) == [(0, 0), (2, 3)]
  expect rows_of(:chance, all, allowed) == [(0, 0), (1_000, 3), (5_000, 2)]
}

test "a type's own numbers hold in every row, whether they're looser or stricter" {
  (tenth, half) = (fraction.of(1, 10), fraction.of(1, 2))
  all = [
    strict(),
    figures_of(fraction.of(0), 3, half),
    figures_of(fraction.of(1), 2, tenth),
    figures_of(fraction.of(2), 1, tenth),
  ]
  allowed = Allowance { passes: 2, percent: none }
  expect rows_of(:passes, all, allowed, OwnAllowance { passes: 3 }) == [(0, 1)]
  expect rows_of(:passes, all, allowed, OwnAllowance { passes: 1 }) == [(0, 3)]
  expect rows_of(:chance, all, allowed, OwnAllowance { passes: 3 })
    == [(0, 0), (1_000, 2), (5_000, 1)]
  expect rows_of(:chance, all, allowed, OwnAllowance { passes: 3, percent: 10 }) == [(0, 2)]
}

test "a row's limit is set by the types that are held to the operator's" {
  chance_passed = [fraction.of(1, 10), fraction.of(1, 2)]
  all = [
    strict(),
    Figures { ..figures_of(fraction.of(0), 0, fraction.of(0)), chance_passed, most_passes: [1, 5] },
  ]
  (allowed, own) = (Allowance { passes: 2, percent: 20 }, OwnAllowance { passes: 5, percent: 50 })
  expect rows_of(:passes, all, allowed, own) == [(0, 0), (1, 1)]
  expect rows_of(:chance, all, allowed, own) == [(0, 0), (1_000, 1)]
}

test "a rule that only wins a tie gets no row" {
  all = [
    strict(),
    figures_of(fraction.of(1), 1, fraction.of(1, 2)),
    figures_of(fraction.of(1), 2, fraction.of(1, 10)),
  ]
  expect rows_of(:chance, all, Allowance { passes: 2, percent: none }) == [(0, 0), (1_000, 2)]
}

test "the highest limit on passes isn't counted up to" {
  most = Int.max_value()
  all = [strict(), figures_of(fraction.of(1), most, fraction.of(1, 2))]
  expect rows_of(:passes, all, Allowance { passes: most, percent: none }) == [(0, 0), (most, 1)]
}

// A chance is in halves of 0.01%, so that many are on a limit, and many are between two.
type Halves = Int where 0 <= it <= 12

data SampleFigures {
  empty_seats: UpToThree,
  passes: (UpToThree, UpToThree),
  chances: (Halves, Halves),
}

test "the rows are what going through every limit gives" (
  drawn: List<SampleFigures>,
  passes: UpToThree,
  hundredths: UpToThree?,
  second: (UpToThree?, UpToThree?),
  limit: Limit,
) {
  all = [strict()] + drawn.map(sample => Figures {
    ..figures_of(fraction.of(sample.empty_seats), 0, fraction.of(0)),
    most_passes: [sample.passes.0, sample.passes.1],
    chance_passed: [fraction.of(sample.chances.0, 20_000), fraction.of(sample.chances.1, 20_000)],
  })

  allowed = Allowance { passes, percent: hundredths.map(units => Hundredths.units(units)) }
  of_second = OwnAllowance {
    passes: second.0,
    percent: second.1.map(units => Hundredths.units(units)),
  }

  var expected = List<(Int, Int)>()
  for value in 0..=if limit == :passes { Int(passes) } else { 7 } {
    var own = copy allowed
    if limit == :passes { own.passes = value } else { own.percent = Hundredths.units(value) }
    best = choice.best(candidates_with(all), for_two(own, of_second))
      else panic("strict order passes nobody")
    if expected.last() is some((_, above))
        and not all[best].empty_seats.is_less_than(all[above].empty_seats) {
      continue
    }

    expected.push((value, best))
  }

  expect rows_of(limit, all, allowed, of_second) == expected
}
