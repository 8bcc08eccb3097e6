// A plain model of the stand, written from README.md's words. It shares no logic with the program:
// its dispatcher always sees the whole window, and it keeps a list of who's aboard.
import ./stand { Rule, Stand }

pub data Traveler { kind: Int, passes: Int }

// Returns where the party that boards next is standing, or none if the boat leaves.
pub fn next_to_board(stand: Stand, rule: Rule, boat: Int, aboard: [Int], line: [Traveler]) -> Int? {
  var callable = List<Int>()
  for at in 0..rule.window {
    party = stand.parties[line[at].kind]
    people = aboard.sum(kind => stand.parties[kind].people) + party.people
    bags = aboard.sum(kind => stand.parties[kind].bags) + party.bags
    if people > stand.boats[boat].seats or bags > stand.boats[boat].bags { continue }
    if at == 0 { return 0 }

    is_too_large = party.people > (rule.max_people else Int.max_value())
    is_blocked = line[..at].any(ahead => ahead.passes == rule.max_passes)
    if not is_too_large and not is_blocked { callable.push(at) }
  }

  if rule.pick == :largest { callable.sort_by(at => -stand.parties[line[at].kind].people) }
  callable.first()
}

pub data Log {
  boarded: List<Traveler> = [],
  empty_seats: List<(Int, Int)> = [],  // each boat that left, and its empty seats
}

// Loads boats from this line, for as long as it fills the window.
pub fn play(stand: Stand, rule: Rule, arrivals: [Int]) -> Log {
  var line = arrivals.map(kind => Traveler { kind, passes: 0 })
  var log = Log {}, boat = 0, aboard = List<Int>()
  while line.size >= rule.window {
    if next_to_board(stand, rule, boat, aboard, line) is some(at) {
      for ahead in 0..at { line[ahead].passes += 1 }
      aboard.push(line[at].kind)
      log.boarded.push(line.remove(at))
    } else {
      people = aboard.sum(kind => stand.parties[kind].people)
      log.empty_seats.push((boat, stand.boats[boat].seats - people))
      aboard.clear()
      boat = (boat + 1) % stand.boats.size
    }
  }

  log
}
