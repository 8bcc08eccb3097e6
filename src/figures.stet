// What one rule does in the long run, when the line never empties.
import big { Integer, Nat }
import ./budget { Budget }
import ./chain { Chain }
import ./dock { Departure }
import ./fraction { Fraction }
import ./lines
import ./pattern { Outcome, Pattern, Step }
import ./stand { Count, Rule, Stand }
import ./walk { Walk, follow_every_line }

pub data Figures {
  empty_seats: Fraction,                // per boat
  empty_seats_by_boat: List<Fraction>,  // per trip of each boat
  seats_filled: Fraction,               // of all seats
  leaving_full: Fraction,               // of all boats, those with no empty seat
  spare_bags: Fraction,                 // unused room for luggage, per boat
  chance_passed: List<Fraction>,        // for each kind, the chance of at least one pass
  most_passes: List<Count>,             // for each kind, the most that one party can suffer
}

// A rule that could be recommended, whether it was listed or found.
pub data Candidate { rule: Rule, figures: Figures }

// A pattern, and how often each of its states is visited.
pub spec data LongRun { pattern: Pattern, chain: Chain, visits: List<Nat> }

// Whether the chain has the stand's mix and the pattern's steps, and the visits balance it.
spec fn LongRun.is_steady(self, stand: Stand) -> Bool {
  @chain.weights.size == stand.parties.size
    and any scale: Int {
      scale > 0
        and every kind, party in stand.parties { @chain.weights[kind] * scale == party.share }
    }
    and @chain.next == @pattern.steps.map(row => row.map(step => step.next))
    and @chain.is_steady(@visits)
}

spec fn times_in_row(row: [Step], visits: Int, weights: [Int], outcome: Int) -> Int {
  range_list(0, row.size)
    .sum(kind => if row[kind].outcome == outcome { visits * (weights.get(kind) else 0) } else { 0 })
}

// How often the outcome at this position comes up.
spec fn times_of(steps: [List<Step>], visits: [Nat], weights: [Int], outcome: Int) -> Int {
  range_list(0, min(steps.size, visits.size))
    .sum(state => times_in_row(steps[state], visits[state].value(), weights, outcome))
}

spec fn LongRun.total(self, amount: fn(Outcome) -> Int) -> Int {
  range_list(0, @pattern.outcomes.size).sum(at => {
    times_of(@pattern.steps, @visits, @chain.weights, at) * amount(@pattern.outcomes[at])
  })
}

spec fn LongRun.arrivals(self, kind: Int) -> Int {
  @visits.sum(count => count.value()) * (@chain.weights.get(kind) else 0)
}

// Whether the figures that decide the choice are exactly the averages over this long run.
spec fn Figures.are_averages(self, run: LongRun) -> Bool {
  @empty_seats.is_ratio(
    run.total(outcome => outcome.departures.sum(trip => trip.empty_seats)),
    run.total(outcome => outcome.departures.size),
  )
    and every kind, chance in @chance_passed {
      chance.is_ratio(
        run.total(outcome => outcome.passed.count(other => other == kind)),
        run.arrivals(kind),
      )
    }
}

// Whether these are the rule's own worst case, and the averages over its own long run.
pub spec fn Figures.are_true_of(self, stand: Stand, rule: Rule) -> Bool {
  lines.is_worst_case(stand, rule, @most_passes)
    and @chance_passed.size == stand.parties.size
    and any run: LongRun {
      run.pattern.predicts(stand, rule)
        and run.pattern.reaches_every_state(stand)
        and run.is_steady(stand)
        and @are_averages(run)
    }
}

// How often things happen, in a stretch of time that's long enough to make each a whole number.
data Tally { arrivals: List<Integer>, outcomes: List<(Outcome, Integer)>, run: ProofOnly<LongRun> }

spec fn Tally.is_true(self) -> Bool {
  @outcomes.size == @run.pattern.outcomes.size
    and every at, (outcome, times) in @outcomes {
      outcome == @run.pattern.outcomes[at]
        and times.value() == times_of(@run.pattern.steps, @run.visits, @run.chain.weights, at)
    }
    and every kind, count in @arrivals { count.value() == @run.arrivals(kind) }
}

// Pays for all that follows from the visits, from the tally to the report.
fn pay_for_figures(stand: Stand, pattern: Pattern, visits: [Nat], edit budget: Budget) {
  words: i128 = 2 + (visits.map(count => count.limbs.size).max() else panic("there's a state"))
  (states, outcomes) = (i128(visits.size), i128(pattern.outcomes.size))
  (kinds, boats) = (i128(stand.parties.size), i128(stand.boats.size))
  departures = pattern.outcomes.sum(outcome => i128(outcome.departures.size))
  figures = kinds + boats + 10

  long_sums = (states + outcomes) * kinds + 7 * departures
  budget.spend(steps: 3 * long_sums * (words + 10), bytes: 8 * (states + outcomes) * words)

  // Each figure goes through every departure, and is then reduced and written out.
  budget.spend(
    steps: figures * (2 * (outcomes + departures) + 5 * words * words),
    bytes: figures * 128 * words,
  )
}

fn tally_long_run(stand: Stand, pattern: Pattern, edit budget: Budget) -> Tally {
  claim if succeeds {
    result.run.pattern == pattern and result.run.is_steady(stand) and result.is_true()
  }

  // Smaller weights make for shorter numbers, and the same chances.
  var common = 0
  for kind, party in stand.parties {
    invariant common >= 0
      and every earlier in stand.parties[..kind] { common > 0 and earlier.share % common == 0 }

    common = common.gcd(party.share)
  }

  weights = stand.parties.map(party => party.share / common)

  // The chain settles into only one pattern, since a long run of one kind of party brings the dock
  // to the same state from any other.
  chain = pattern.chain(weights)
  visits = chain.long_run_visits(edit budget)
  pay_for_figures(stand, pattern, visits, edit budget)

  var all_visits = Integer.from_int(0)
  var outcomes = pattern.outcomes.map(outcome => (outcome, Integer.from_int(0)))
  for state, row in pattern.steps {
    invariant all_visits.value() == visits[..state].sum(count => count.value())
    invariant outcomes.size == pattern.outcomes.size and every at, (outcome, times) in outcomes {
      outcome == pattern.outcomes[at]
        and times.value() == times_of(pattern.steps[..state], visits, weights, at)
    }

    count = visits[state].to_integer()
    all_visits = all_visits.add(count)
    for kind, step in row {
      invariant outcomes.size == pattern.outcomes.size and every at, (outcome, times) in outcomes {
        outcome == pattern.outcomes[at]
          and times.value()
            == times_of(pattern.steps[..state], visits, weights, at)
              + times_in_row(row[..kind], count.value(), weights, at)
      }

      edit times = outcomes[step.outcome].1
      times = times.add(count.mul_int(weights[kind]))
    }
  }

  Tally {
    arrivals: weights.map(weight => all_visits.mul_int(weight)),
    outcomes,
    run: proof_only(LongRun { pattern, chain, visits }),
  }
}

fn Tally.sum_of_departures(self, amount: fn(Departure) -> Int) -> Integer {
  claim result.value()
    == @outcomes.sum(((outcome, times)) => times.value() * outcome.departures.sum(amount))

  var sum = Integer.from_int(0)
  for (outcome, times) in @outcomes {
    spec before = sum.value()
    for i, departure in outcome.departures {
      invariant sum.value() == before + times.value() * outcome.departures[..i].sum(amount)

      // A sum for one boat is mostly zeros, and even adding a zero copies the long number.
      if amount(departure) != 0 { sum = sum.add(times.mul_int(amount(departure))) }
    }
  }

  sum
}

fn Tally.chance_passed(self, kind: Size) -> Fraction {
  proved require @is_true()
  claim result.is_ratio(
    @run.total(outcome => outcome.passed.count(other => other == kind)),
    @run.arrivals(kind),
  )

  var passed = Integer.from_int(0)
  for (outcome, times) in @outcomes {
    passed = passed.add(times.mul_int(outcome.passed.count(other => other == kind)))
  }

  Fraction(passed, @arrivals[kind])
}

// Fails if that would take more than the budget. Otherwise the budget changes nothing.
pub fn measure(stand: Stand, rule: Rule, budget: Budget = Budget()) -> Figures {
  claim if succeeds { result.are_true_of(stand, rule) }

  var left = budget
  solve(stand, rule, follow_every_line(stand, rule, edit left), edit left)
}

// Works out the figures of a rule whose lines have all been followed.
pub fn solve(stand: Stand, rule: Rule, take walk: Walk, edit budget: Budget) -> Figures {
  proved require walk.is_sound(stand, rule) and walk.is_finished()
  claim if succeeds {
    result.are_true_of(stand, rule) and result.most_passes == walk.most_passes
  }

  merged = Pattern(stand, rule, walk, edit budget).merged(edit budget)
  prove merged.predicts(stand, rule) and merged.reaches_every_state(stand)
  tally = tally_long_run(stand, merged, edit budget)
  spec run = tally.run
  boats = tally.sum_of_departures(_ => 1)
  seats = tally.sum_of_departures(departure => stand.boats[departure.boat].seats)
  empty_seats = tally.sum_of_departures(departure => departure.empty_seats)
  full_boats = tally.sum_of_departures(departure => Int(departure.empty_seats == 0))

  // Every bag that arrives also leaves, so the pattern needn't record each boat's luggage.
  var spare_bags = tally.sum_of_departures(departure => stand.boats[departure.boat].bags)
  for kind, party in stand.parties {
    spare_bags = spare_bags.sub(tally.arrivals[kind].mul_int(party.bags))
  }

  prove every outcome in run.pattern.outcomes {
    outcome.departures.sum(_ => 1) == outcome.departures.size
  }

  prove boats.value() == run.total(outcome => outcome.departures.size)
  prove empty_seats.value()
    == run.total(outcome => outcome.departures.sum(trip => trip.empty_seats))
  figures = Figures {
    empty_seats: Fraction(empty_seats, boats),
    empty_seats_by_boat: List.filled_by(
      stand.boats.size,
      boat => Fraction(
        tally.sum_of_departures(trip => if trip.boat == boat { trip.empty_seats } else { 0 }),
        tally.sum_of_departures(trip => Int(trip.boat == boat)),
      ),
    ),
    seats_filled: Fraction(seats.sub(empty_seats), seats),
    leaving_full: Fraction(full_boats, boats),
    spare_bags: Fraction(spare_bags, boats),
    chance_passed: List.filled_by(stand.parties.size, kind => tally.chance_passed(kind)),
    most_passes: merged.most_passes,
  }

  prove figures.are_averages(run)
  prove run.pattern.predicts(stand, rule) and run.is_steady(stand)
  figures
}
