// What one rule does in the long run, when the line never empties.
import big { Integer }
import ./chain { Chain }
import ./dock { Departure }
import ./fraction { Fraction }
import ./pattern { Outcome, Pattern }
import ./stand { Count, Rule, Stand }

pub data Figures {
  empty_seats: Fraction,                // per boat
  empty_seats_by_boat: List<Fraction>,  // per trip of each boat
  seats_filled: Fraction,               // of all seats
  leaving_full: Fraction,               // of all boats, those with no empty seat
  spare_bags: Fraction,                 // unused room for luggage, per boat
  chance_passed: List<Fraction>,        // for each kind, the chance of at least one pass
  most_passes: List<Count>,             // for each kind, the most that one party can suffer
}

// How often things happen, in a stretch of time that's long enough to make each a whole number.
data Tally { arrivals: List<Integer>, outcomes: List<(Outcome, Integer)> }

fn tally_long_run(stand: Stand, pattern: Pattern) -> Tally {
  // Smaller weights make for shorter numbers, and the same chances.
  var common = 0
  for party in stand.parties { common = common.gcd(party.share) }
  weights = stand.parties.map(party => party.share / common)

  // The chain settles into only one pattern, since a long run of one kind of party brings the dock
  // to the same state from any other.
  next = pattern.steps.map(row => row.map(step => step.next))
  visits = Chain { weights, next }.long_run_visits()

  var all_visits = Integer.from_int(0)
  var outcomes = pattern.outcomes.map(outcome => (outcome, Integer.from_int(0)))
  for state, row in pattern.steps {
    count = visits[state].to_integer()
    all_visits = all_visits.add(count)
    for kind, step in row {
      edit times = outcomes[step.outcome].1
      times = times.add(count.mul_int(weights[kind]))
    }
  }

  Tally { arrivals: weights.map(weight => all_visits.mul_int(weight)), outcomes }
}

fn Tally.sum_of_departures(self, amount: fn(Departure) -> Int) -> Integer {
  var sum = Integer.from_int(0)
  for (outcome, times) in @outcomes {
    for departure in outcome.departures { sum = sum.add(times.mul_int(amount(departure))) }
  }

  sum
}

fn Tally.chance_passed(self, kind: Size) -> Fraction {
  var passed = Integer.from_int(0)
  for (outcome, times) in @outcomes {
    passed = passed.add(times.mul_int(outcome.passed.count(other => other == kind)))
  }

  Fraction(passed, @arrivals[kind])
}

pub fn measure(stand: Stand, rule: Rule) -> Figures {
  claim pattern.is_worst_case(stand, rule, result.most_passes)
  claim result.chance_passed.size == stand.parties.size

  found = pattern.explore(stand, rule).merged()
  tally = tally_long_run(stand, found)
  boats = tally.sum_of_departures(_ => 1)
  seats = tally.sum_of_departures(departure => stand.boats[departure.boat].seats)
  empty_seats = tally.sum_of_departures(departure => departure.empty_seats)
  full_boats = tally.sum_of_departures(departure => Int(departure.empty_seats == 0))

  // Every bag that arrives also leaves, so the pattern needn't record each boat's luggage.
  var spare_bags = tally.sum_of_departures(departure => stand.boats[departure.boat].bags)
  for kind, party in stand.parties {
    spare_bags = spare_bags.sub(tally.arrivals[kind].mul_int(party.bags))
  }

  Figures {
    empty_seats: Fraction(empty_seats, boats),
    empty_seats_by_boat: List.filled_by(
      stand.boats.size,
      boat => Fraction(
        tally.sum_of_departures(trip => if trip.boat == boat { trip.empty_seats } else { 0 }),
        tally.sum_of_departures(trip => Int(trip.boat == boat)),
      ),
    ),
    seats_filled: Fraction(seats.sub(empty_seats), seats),
    leaving_full: Fraction(full_boats, boats),
    spare_bags: Fraction(spare_bags, boats),
    chance_passed: List.filled_by(stand.parties.size, kind => tally.chance_passed(kind)),
    most_passes: found.most_passes,
  }
}
