import tasks
import ./budget { Exhausted }
import ./model
import ./samples { OneToFour, Sample, rule_of, stand_of }

// Two seats, and as many solos as couples.
fn small_stand() -> Stand { stand_of([(1, 0, 1), (2, 0, 1)], [(2, 0)]) }

// By hand: a boat only leaves short when a solo is followed by a couple, who then start the next
// boat. If p of the boats start with a solo, then p = (1 - p/2) / 2 = 2/5, and half leave short.
test "solos and couples in strict order" {
  figures = measure(small_stand(), rule_of(1))
  expect figures.empty_seats == fraction.of(1, 5)
  expect figures.seats_filled == fraction.of(9, 10)
  expect figures.leaving_full == fraction.of(4, 5)
  expect figures.chance_passed == [fraction.of(0), fraction.of(0)]
}

// By hand: a fresh line gives a full boat for C or SS. For SCS it gives two full boats and one
// passed couple, and for SCC three boats and one empty seat. That's 11/8 boats, 1/8 of an empty
// seat, and 7/8 couples, of which 1/8 are passed.
test "solos and couples, when the second party may step ahead" {
  figures = measure(small_stand(), rule_of(2))
  expect figures.empty_seats == fraction.of(1, 11)
  expect figures.chance_passed == [fraction.of(0), fraction.of(1, 7)]
  expect figures.most_passes == [0, 1]
}

test "one type of party fills each boat the same way, whatever the rule" {
  figures = measure(stand_of([(3, 2, 7)], [(10, 12), (2, 9), (10, 5)]), rule_of(each(1, 3)))
  expect figures.empty_seats_by_boat.map(seats => seats.exact()) == ["1", "2", "4"]
  expect figures.empty_seats == fraction.of(7, 3)
  expect figures.spare_bags == fraction.of(16, 3)
}

test "the largest sizes don't overflow" {
  most = Int.max_value()
  figures = measure(stand_of([(most, 0, 1), (1, most, most - 1)], [(most, most)]), rule_of(2))
  expect figures.most_passes == [0, 0]
  expect fraction.of(most - 2).is_less_than(figures.empty_seats)
}

fn is_close(exact: Fraction, estimate: F64) -> Bool {
  value = exact.numerator.divide_to_float(exact.denominator) else panic("it's small")
  (value - estimate).abs() < 1e-8
}

test "every figure agrees with the model" (sample: Sample) {
  set_time_limit(120s)
  actual = measure(sample.stand(), sample.rule())
  expected = model.estimate(sample.stand(), sample.rule())
  expect actual.most_passes == expected.most_passes
  expect is_close(actual.empty_seats, expected.empty_seats)
  expect is_close(actual.seats_filled, expected.seats_filled)
  expect is_close(actual.leaving_full, expected.leaving_full)
  expect is_close(actual.spare_bags, expected.spare_bags)
  for boat, seats in expected.empty_seats_by_boat {
    expect is_close(actual.empty_seats_by_boat[boat], seats)
  }

  for kind, chance in expected.chance_passed { expect is_close(actual.chance_passed[kind], chance) }
}

test "listing the same boats again changes no figure" (sample: Sample, rounds: OneToFour) {
  set_time_limit(120s)
  once = measure(sample.stand(), sample.rule())
  by_boat = List.filled(rounds, once.empty_seats_by_boat).flat_map(round => round)
  expect measure(sample.stand(rounds), sample.rule())
    == Figures { ..once, empty_seats_by_boat: by_boat }
}

test "the seats that are filled match the people who arrive, exactly" (sample: Sample) {
  taxis = sample.stand()
  figures = measure(taxis, sample.rule())
  seats = fraction.of(taxis.boats.sum(boat => boat.seats), taxis.boats.size)
  room = fraction.of(taxis.boats.sum(boat => boat.bags), taxis.boats.size)
  (people, bags) = (seats.minus(figures.empty_seats), room.minus(figures.spare_bags))

  // Boats carry people and bags in the ratio that they come in.
  people_in_mix = taxis.parties.sum(party => party.share * party.people)
  bags_in_mix = taxis.parties.sum(party => party.share * party.bags)
  expect people.numerator.mul(bags.denominator).mul_int(bags_in_mix)
    == bags.numerator.mul(people.denominator).mul_int(people_in_mix)
}

// From 1 to about a billion, so that it can run out at any stage.
type Magnitude = Int where 0 <= it <= 120

fn amount(magnitude: Magnitude) -> Int { ((4 + magnitude % 4) << (magnitude / 4)) / 4 }

test "a budget that's too small gives no figures, and any other gives the same" (
  sample: Sample,
  steps: Magnitude,
  bytes: Magnitude,
) {
  set_time_limit(120s)
  expected = measure(sample.stand(), sample.rule())
  budget = each(Budget(steps: amount(steps)), Budget(bytes: amount(bytes)))
  figures = measure(sample.stand(), sample.rule(), budget) catch _ { return }
  expect figures == expected
}

test "a rule needs exactly the steps that it pays" (sample: Sample) {
  set_time_limit(120s)
  var left = Budget()
  walk = follow_every_line(sample.stand(), sample.rule(), edit left)
  figures = solve(sample.stand(), sample.rule(), walk, edit left)
  paid = Budget().steps - left.steps
  expect measure(sample.stand(), sample.rule(), Budget(steps: paid)) == figures
  expect measure(sample.stand(), sample.rule(), Budget(steps: paid - 1)) fails Exhausted {}
}

test "running out of either steps or bytes refuses a rule" {
  budget = each(Budget(steps: 1_000_000), Budget(bytes: 100_000))
  taxis = stand_of([(1, 0, 1), (2, 0, 1)], [(3, 0)])
  expect measure(taxis, rule_of(2), budget) succeeds
  expect measure(taxis, rule_of(1000), budget) fails Exhausted {}
}

// There are only a few states, but each boat's own figure goes through all of the departures.
test "a long list of boats that nobody fits is refused" {
  taxis = stand_of([(2, 0, 1)], [(2, 0)] + List.filled(1_000, (1, 0)))
  expect measure(taxis, rule_of(1), Budget(steps: 1_000_000)) fails Exhausted {}
}

type Number = window | seats | seats_and_bags | shares | boats | types

test "whichever number is huge, a rule is solved or refused within its memory" (
  sample: Sample,
  number: Number,
  magnitude: Magnitude,
) {
  set_time_limit(120s)
  (small, size) = (sample.stand(), amount(magnitude))
  var parties = small.parties.map(party => (Int(party.people), Int(party.bags), Int(party.share)))
  var boats = small.boats.map(boat => (Int(boat.seats), Int(boat.bags))), rule = sample.rule()
  match number {
    :window => rule.window = size
    :seats => boats = boats.map(((seats, bags)) => (seats * size, bags))
    :seats_and_bags => boats = boats.map(((seats, bags)) => (seats * size, bags * size))
    :shares => parties[0].2 = size * size
    :boats => boats = List.filled(1 + magnitude, boats).flat_map(round => round)
    :types => parties = List.filled(1 + magnitude, parties).flat_map(round => round)
  }

  taxis = stand_of(parties, boats)
  budget = Budget(steps: 20_000_000, bytes: 2_000_000)
  expect tasks.isolated(limits: tasks.Limits { memory: 2_500_000 }, () => {
    _ = measure(taxis, rule, budget) catch _ {}
  }) succeeds
}
