import random
import ./model
import ./samples { Sample, rule_of, stand_of }

fn play(taxis: Stand, rule: Rule, arrivals: [Int]) -> model.Log {
  var dock = Dock {}, log = model.Log {}
  for kind in arrivals {
    events = dock.admit(taxis, rule, kind)
    log.boarded.extend(events.boarded.map(w => model.Traveler { kind: w.kind, passes: w.passes }))
    log.empty_seats.extend(events.departures.map(d => (Int(d.boat), Int(d.empty_seats))))
  }

  log
}

// Plays parties of these sizes on boats with five seats. Returns their sizes in boarding order,
// with a star for each time that they were passed.
fn boarding_order(rule: Rule, sizes: [Int]) -> Text {
  taxis = stand_of([(1, 0, 1), (2, 0, 1), (3, 0, 1), (4, 0, 1)], [(5, 0)])
  log = play(taxis, rule, sizes.map(size => size - 1))
  log.boarded.map(party => "{party.kind + 1}{"*".repeat(party.passes)}").join(" ")
}

test "in strict order, the boat leaves when the party at the front doesn't fit" {
  expect boarding_order(rule_of(1), [3, 4, 1, 1]) == "3 4 1 1"
}

test "each party that steps ahead is one pass, and the line moves up behind it" {
  expect boarding_order(rule_of(2), [3, 4, 1, 1]) == "3 1 1 4**"
}

test "a party outside the window isn't called" {
  expect boarding_order(rule_of(2), [3, 4, 4, 2]) == "3 4 4"
  expect boarding_order(rule_of(3), [3, 4, 4, 2, 1]) == "3 2 4* 1 4**"
}

test "a rule limits who steps ahead, and how often a party is passed" {
  expect boarding_order(rule_of(3, max_people: 1), [3, 4, 2, 1, 4]) == "3 1 4*"
  expect boarding_order(rule_of(2, max_passes: 1), [3, 4, 1, 1]) == "3 1 4* 1"
  expect boarding_order(rule_of(2, max_passes: 0), [3, 4, 1, 1]) == "3 4 1 1"
}

test "the largest party that fits is called, but never ahead of a front party that fits" {
  expect boarding_order(rule_of(3, pick: :largest), [3, 4, 1, 2]) == "3 2 4* 1*"
  expect boarding_order(rule_of(3, pick: :largest), [1, 4, 2]) == "1 4 2"
}

test "of two parties that are as large, the earlier is called" {
  taxis = stand_of([(3, 0, 1), (2, 0, 1), (2, 1, 1)], [(5, 1)])
  (earlier, later) = each((1, 2), (2, 1))
  log = play(taxis, rule_of(3, pick: :largest), [0, 0, earlier, later])
  expect log.boarded[1].kind == earlier
}

test "luggage can send a boat off with empty seats" {
  expect play(stand_of([(1, 2, 1)], [(5, 5)]), rule_of(2), [0, 0]).empty_seats == [(0, 3)]
}

test "a party waits for a boat that can carry it, while a smaller one leaves empty" {
  taxis = stand_of([(1, 0, 1), (4, 0, 1)], [(2, 0), (4, 0)])
  expect play(taxis, rule_of(1), [1]).empty_seats == [(0, 2), (1, 0)]
}

test "boats load as they do in the model" (sample: Sample, seed: u64) {
  taxis = sample.stand()
  var rng = random.new(seed)
  arrivals = List.filled_by(60, _ => Int(rng.below(taxis.parties.size)))
  expected = model.play(taxis, sample.rule(), arrivals)

  // The model stops sooner, since it needs a full window.
  actual = play(taxis, sample.rule(), arrivals)
  expect actual.boarded.first_items(expected.boarded.size) == expected.boarded
  expect actual.empty_seats.first_items(expected.empty_seats.size) == expected.empty_seats
}

// Each party is a type of its own, so its kind says when it came.
test "a party's passes are those who came later and boarded sooner" (sample: Sample, seed: u64) {
  var rng = random.new(seed)
  taxis = stand_of(List.filled_by(30, _ => (1 + rng.below(4), rng.below(4), 1)), [(5, 4), (3, 3)])
  log = play(taxis, sample.rule(), List.filled_by(30, kind => Int(kind)))
  expect log.boarded.size > 30 - sample.window
  for at, party in log.boarded {
    expect party.passes == log.boarded[..at].count(sooner => sooner.kind > party.kind)
  }
}
