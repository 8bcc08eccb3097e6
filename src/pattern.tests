import random
import ./model
import ./samples { Sample, pattern_of, rule_of, stand_of }

const solos_and_fours = [(1, 0, 1), (4, 0, 1)]

test "in strict order, a state is just how full the boat is" {
  pattern = pattern_of(stand_of(solos_and_fours, [(5, 0)]), rule_of(1))
  expect pattern.steps.size == 5
  expect pattern.most_passes == [0, 0]
}

test "the worst case is found, however unlikely it is" {
  taxis = stand_of([(1, 0, 1), (4, 0, 1_000_000)], [(5, 0)])

  // With two aboard, three solos step ahead of a four.
  expect pattern_of(taxis, rule_of(2)).most_passes == [0, 3]

  // A four that's second in line sees those three go, and then one more on the next boat.
  expect pattern_of(taxis, rule_of(3)).most_passes == [0, 4]
}

test "the worst case is a rule's own limit, or less if that can't be reached" {
  taxis = stand_of(solos_and_fours, [(5, 0)])
  expect pattern_of(taxis, rule_of(2, max_passes: 2)).most_passes == [0, 2]
  expect pattern_of(taxis, rule_of(2, max_passes: 9)).most_passes == [0, 3]
}

test "following the steps gives the model's boats and passes" (sample: Sample, seed: u64) {
  taxis = sample.stand()
  var rng = random.new(seed)
  arrivals = List.filled_by(100, _ => Int(rng.below(taxis.parties.size)))
  expected = model.play(taxis, sample.rule(), arrivals)
  pattern = pattern_of(taxis, sample.rule())

  var state = 0, empty_seats = List<(Int, Int)>()
  for kind in arrivals {
    step = pattern.steps[state][kind]
    for departure in pattern.outcomes[step.outcome].departures {
      empty_seats.push((departure.boat, departure.empty_seats))
    }

    state = step.next
  }

  expect empty_seats.first_items(expected.empty_seats.size) == expected.empty_seats
  expect expected.boarded.all(party => party.passes <= pattern.most_passes[party.kind])
}

test "luggage that never matters makes no states after merging" {
  pattern = pattern_of(stand_of([(1, 0, 1), (1, 1, 1)], [(4, 99)]), rule_of(1))
  expect pattern.steps.size == 10
  expect samples.merged(pattern).steps.size == 4
}

test "merging changes no outcome" (sample: Sample, seed: u64) {
  full = pattern_of(sample.stand(), sample.rule())
  merged = samples.merged(full)
  var rng = random.new(seed), state = 0, group = 0
  for _ in 0..200 {
    kind = rng.below(full.steps[0].size)
    expect merged.steps[group][kind].outcome == full.steps[state][kind].outcome
    state = full.steps[state][kind].next
    group = merged.steps[group][kind].next
  }
}

// The solver needs this, since otherwise the long run would depend on how the day began.
test "some state can be reached from every other" (sample: Sample) {
  steps = samples.merged(pattern_of(sample.stand(), sample.rule())).steps

  // A run of the first kind of party ends in a cycle. Every state has to lead into that same one.
  var landmark = 0
  for _ in steps { landmark = steps[landmark][0].next }
  for start in 0..steps.size {
    var state = start, seen = Set<Int>()
    while state != landmark and seen.add(state) { state = steps[state][0].next }
    expect state == landmark
  }
}

// Each round only tells apart the two fullest loads that were still in one group.
test "merging pays for each of its rounds" {
  full = pattern_of(stand_of([(1, 0, 1), (2, 0, 1)], [(200, 0)]), rule_of(1))
  var budget = Budget(steps: 100_000)
  expect full.merged(edit budget) fails _
}
