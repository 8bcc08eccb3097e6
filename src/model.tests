// A plain model of the stand, written from README.md's words. It shares no logic with the program:
// its dispatcher always sees the whole window, and it keeps a list of who's aboard.
import ./stand { Pick, Rule, Stand }

pub data Traveler { kind: Int, passes: Int }

// Returns where the party that boards next is standing, or none if the boat leaves.
pub fn next_to_board(stand: Stand, rule: Rule, boat: Int, aboard: [Int], line: [Traveler]) -> Int? {
  var callable = List<Int>()
  for at in 0..rule.window {
    party = stand.parties[line[at].kind]
    people = aboard.sum(kind => stand.parties[kind].people) + party.people
    bags = aboard.sum(kind => stand.parties[kind].bags) + party.bags
    if people > stand.boats[boat].seats or bags > stand.boats[boat].bags { continue }
    if at == 0 { return 0 }

    is_too_large = party.people > (rule.max_people else Int.max_value())
    is_blocked = line[..at].any(ahead => ahead.passes == rule.max_passes)
    if not is_too_large and not is_blocked { callable.push(at) }
  }

  if rule.pick == :largest { callable.sort_by(at => -stand.parties[line[at].kind].people) }
  callable.first()
}

pub data Log {
  boarded: List<Traveler> = [],
  empty_seats: List<(Int, Int)> = [],  // each boat that left, and its empty seats
}

// Every rule that could be written with a window from 2 to this one and numbers up to these, in the
// order that wins ties. Each is named as a search would, if it has both of its numbers.
pub fn every_rule(most_window: Int, most_people: Int, most_passes: Int) -> List<Rule> {
  var rules = List<Rule>()
  for window in 2..=most_window {
    for pick in [Pick.first, :largest] {
      for people in 1..=most_people + 1 {
        for passes in 0..=most_passes + 1 {
          var rule = Rule { name: "unnamed", window, max_people: none, max_passes: none, pick }
          if people <= most_people { rule.max_people = people }
          if passes <= most_passes { rule.max_passes = passes }
          if people <= most_people and passes <= most_passes {
            rule.name = "found: window {window}, {pick}, max_people {people}, max_passes {passes}"
          }

          rules.push(rule)
        }
      }
    }
  }

  rules
}

// Loads boats from this line, for as long as it fills the window.
pub fn play(stand: Stand, rule: Rule, arrivals: [Int]) -> Log {
  var line = arrivals.map(kind => Traveler { kind, passes: 0 })
  var log = Log {}, boat = 0, aboard = List<Int>()
  while line.size >= rule.window {
    if next_to_board(stand, rule, boat, aboard, line) is some(at) {
      for ahead in 0..at { line[ahead].passes += 1 }
      aboard.push(line[at].kind)
      log.boarded.push(line.remove(at))
    } else {
      people = aboard.sum(kind => stand.parties[kind].people)
      log.empty_seats.push((boat, stand.boats[boat].seats - people))
      aboard.clear()
      boat = (boat + 1) % stand.boats.size
    }
  }

  log
}

data Scene { boat: Int, aboard: List<Int>, line: List<Traveler> }

// What follows a scene: a party arrives to fill the window, or one boards, or the boat leaves.
data Move { next: List<(Int, F64)> = [], boarding: Traveler? = none, is_departure: Bool = false }

fn list_moves(stand: Stand, rule: Rule) -> List<(Scene, Move)> {
  var scenes = Map<Scene, ()>(), moves = List<(Scene, Move)>()
  scenes[Scene { boat: 0, aboard: [], line: [] }] = ()
  while moves.size < scenes.size {
    scene = copy scenes.key_at(moves.size)
    var move = Move {}
    if scene.line.size < rule.window {
      for kind, party in stand.parties {
        after = Scene { ..scene, line: scene.line + [Traveler { kind, passes: 0 }] }
        chance = F64(party.share) / F64(stand.parties.sum(other => other.share))
        move.next.push((scenes.position_or_insert(after, ()), chance))
      }
    } else if next_to_board(stand, rule, scene.boat, scene.aboard, scene.line) is some(at) {
      var after = copy scene
      for ahead in 0..at { after.line[ahead].passes += 1 }
      after.aboard.push(after.line[at].kind)
      after.aboard.sort()
      move.boarding = after.line.remove(at)
      move.next.push((scenes.position_or_insert(after, ()), 1.0))
    } else {
      after = Scene { ..scene, boat: (scene.boat + 1) % stand.boats.size, aboard: [] }
      move.is_departure = true
      move.next.push((scenes.position_or_insert(after, ()), 1.0))
    }

    moves.push((scene, move))
  }

  moves
}

// Passes a chance along from the first scene, until the flow through each scene stops changing, and
// returns those flows. Half stays put each time, so that a cycle settles too.
fn settle(moves: [(Scene, Move)]) -> List<F64> {
  var chances = List.filled(moves.size, 0.0), flows = List.filled(moves.size, 0.0)
  chances[0] = 1.0
  loop {
    before = copy flows
    for at, (_, move) in moves {
      flows[at] = chances[at] / 2.0
      chances[at] -= flows[at]
      for (next, chance) in move.next { chances[next] += flows[at] * chance }
    }

    if every at in 0..moves.size { (flows[at] - before[at]).abs() < 1e-14 } { return flows }
  }
}

pub data Estimate {
  empty_seats: F64,
  empty_seats_by_boat: List<F64>,
  seats_filled: F64,
  leaving_full: F64,
  spare_bags: F64,
  chance_passed: List<F64>,
  most_passes: List<Int>,
}

// Works out the long run in floats, by counting what's aboard each boat as it leaves.
pub fn estimate(stand: Stand, rule: Rule) -> Estimate {
  moves = list_moves(stand, rule)
  flows = settle(moves)
  var trips = stand.boats.map(_ => 0.0), empty = stand.boats.map(_ => 0.0)
  var carried = 0.0, full = 0.0, spare_bags = 0.0
  var boarded = stand.parties.map(_ => 0.0), passed = stand.parties.map(_ => 0.0)
  var most_passes = stand.parties.map(_ => 0)
  for at, (scene, move) in moves {
    if move.boarding is some(party) {
      boarded[party.kind] += flows[at]
      if party.passes > 0 { passed[party.kind] += flows[at] }
      most_passes[party.kind] = max(most_passes[party.kind], party.passes)
    }

    if move.is_departure {
      boat = stand.boats[scene.boat]
      people = scene.aboard.sum(kind => stand.parties[kind].people)
      bags = scene.aboard.sum(kind => stand.parties[kind].bags)
      trips[scene.boat] += flows[at]
      empty[scene.boat] += flows[at] * F64(boat.seats - people)
      carried += flows[at] * F64(people)
      spare_bags += flows[at] * F64(boat.bags - bags)
      if people == boat.seats { full += flows[at] }
    }
  }

  Estimate {
    empty_seats: empty.sum() / trips.sum(),
    empty_seats_by_boat: List.filled_by(trips.size, boat => empty[boat] / trips[boat]),
    seats_filled: carried / (carried + empty.sum()),
    leaving_full: full / trips.sum(),
    spare_bags: spare_bags / trips.sum(),
    chance_passed: List.filled_by(passed.size, kind => passed[kind] / boarded[kind]),
    most_passes,
  }
}

// Whether each type is within the limits that apply to it, with this added to each one on chance.
pub fn Estimate.is_acceptable(self, stand: Stand, slack: F64) -> Bool {
  for kind, party in stand.parties {
    var limits = stand.allowed.general
    if party.allowed.passes is some(passes) { limits.passes = passes }
    if party.allowed.percent is some(percent) { limits.percent = percent }

    if @most_passes[kind] > limits.passes { return false }
    if limits.percent is some(percent) and @chance_passed[kind] > 0.0 {
      if @chance_passed[kind] >= F64(percent.units) / 10_000.0 + slack { return false }
    }
  }

  true
}
