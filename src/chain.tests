import random
import ./fraction { Fraction }
import ./samples { Sample, pattern_of }

fn visits_of(chain: Chain) -> List<Nat> {
  var budget = Budget()
  chain.long_run_visits(edit budget)
}

fn shares(chain: Chain) -> List<Text> {
  visits = visits_of(chain)
  var total = Nat.zero()
  for count in visits { total = total.add(count) }
  visits.map(count => Fraction(count.to_integer(), total.to_integer()).exact())
}

// Goes down or up a ladder, and stays put at its ends.
fn ladder(rungs: Size, down: Int, up: Int) -> Chain {
  Chain {
    weights: [down, up],
    next: List<List<Size>>.filled_by(rungs, rung => [max(rung - 1, 0), min(rung + 1, rungs - 1)]),
  }
}

test "each rung of a ladder is visited in the ratio of up to down" {
  expect shares(ladder(1, 1, 2)) == ["1"]
  expect shares(ladder(3, 1, 2)) == ["1/7", "2/7", "4/7"]

  // These take many digits.
  expect shares(ladder(100, 1, 2))[0] == "1/1267650600228229401496703205375"
}

test "a cycle shares its visits equally, and the way into it gets none" {
  expect shares(Chain { weights: [5], next: [[1], [2], [3], [1]] }) == ["0", "1/3", "1/3", "1/3"]
  expect shares(Chain { weights: [1, 1], next: [[0, 1], [1, 1]] }) == ["0", "1"]
}

test "a prime that divides the total or the determinant is passed by" {
  expect shares(ladder(2, 1, 2_147_483_646)) == ["1/2147483647", "2147483646/2147483647"]
  lazy = Chain { weights: [1, 2_147_483_646, 5], next: [[0, 1, 0], [0, 1, 1]] }
  expect shares(lazy) == ["1/2147483647", "2147483646/2147483647"]
}

test "the weights can add up to the largest Int" {
  expect shares(ladder(2, 1, Int.max_value() - 1))[0] == "1/9223372036854775807"
}

test "the check refuses wrong proportions, no visits and a missing state" {
  chain = ladder(3, 1, 2)
  expect chain.is_balanced([3, 6, 12].map(natural))
  expect not chain.is_balanced([1, 2, 5].map(natural))
  expect not chain.is_balanced([0, 0, 0].map(natural))
  expect not chain.is_balanced([1, 2].map(natural))
}

test "the visits agree with spreading a probability many times" (seed: u64) {
  var rng = random.new(seed)
  size = 1 + rng.below(12)

  // The first choice goes round all of the states, so that each can be reached.
  chain = Chain {
    weights: List.filled_by(3, _ => 1 + rng.below(4)),
    next: List<List<Size>>.filled_by(size, at => [
      (at + 1) % size,
      rng.below(size),
      rng.below(size),
    ]),
  }

  // Half stays where it is, so that a cycle settles too.
  var chances = List.filled(size, 1.0 / F64(size))
  for _ in 0..2_000 {
    var after = chances.map(chance => chance / 2.0)
    for state, targets in chain.next {
      for choice, target in targets {
        after[target] += chances[state] / 2.0 * F64(chain.weights[choice])
          / F64(chain.weights.sum())
      }
    }

    chances = after
  }

  visits = visits_of(chain).map(count => count.to_integer().to_float() else panic("small"))
  for state, count in visits { expect (count / visits.sum() - chances[state]).abs() < 1e-9 }
}

test "from any hubs, a route has each state once and leads back only to hubs" (seed: u64) {
  var rng = random.new(seed)
  size = 1 + rng.below(12)
  chain = Chain {
    weights: [1, 1],
    next: List<List<Size>>.filled_by(size, at => [min(at + 1, size - 1), rng.below(size)]),
  }

  route = chain.route_through(List<Size>.filled_by(rng.below(4), _ => rng.below(size)))
  expect (route.hubs + route.others).sorted() == List<Size>.filled_by(size, state => state)
  for at, state in route.others {
    expect chain.next[state].all(target => not route.others[..at + 1].has(target))
  }
}

// Factoring the hubs' matrix takes time in the cube of their number. The bound allows for each
// state of one round of the boats, on each round that a windowful of parties could take to board.
test "a longer list of the same boats needs no larger matrix" (sample: Sample) {
  set_time_limit(120s)
  states = pattern_of(sample.stand(), sample.rule()).steps.size
  taxis = sample.stand(rounds: 30)
  chain = samples.merged(pattern_of(taxis, sample.rule())).chain(taxis.parties.map(p => p.share))
  expect chain.route().hubs.size <= states * (sample.window + 1)
}

test "a large matrix, many digits and long numbers are each refused" {
  most = Int.max_value()
  ring = List<List<Size>>.filled_by(300, state => [(state + 1) % 300])
  (chain, too_small) = each(
    (ladder(300, 1, 1), Budget(steps: 5_000_000)),
    (ladder(30, 1, most - 1), Budget(steps: 500_000)),
    (Chain { weights: [most], next: ring }, Budget(bytes: 1_000_000)),
  )
  var budget = copy too_small
  expect chain.long_run_visits(edit budget) fails _
}
