// Loading boats from the front of the line.
//
// The dispatcher only looks at another party when it could change what happens next. That loads
// the same boats as always seeing the whole window would, and leaves far fewer situations to solve.
import ./stand { Count, Party, Rule, Stand }

// A party that the dispatcher has seen. Its kind is its type's position in the stand's list.
pub data Waiting { kind: Size, passes: Count }

// The boat that's loading, what's aboard it, and the parties that have been seen and still wait.
pub data Dock { boat: Size = 0, people: Count = 0, bags: Count = 0, line: List<Waiting> = [] }

pub data Departure { boat: Size, empty_seats: Count }

// What happened between one party coming into view and the next.
pub data Events { boarded: List<Waiting> = [], departures: List<Departure> = [] }

type Move = board(Size) | look | leave

fn Dock.has_room(self, stand: Stand, party: Party) -> Bool {
  boat = stand.boats[@boat]
  party.people <= boat.seats - @people and party.bags <= boat.bags - @bags
}

// Whether this party could board now, if it stood at that position.
fn Dock.may_board(self, stand: Stand, rule: Rule, party: Party, at: Size) -> Bool {
  if not @has_room(stand, party) { return false }
  if at == 0 { return true }
  if at >= rule.window { return false }
  if rule.max_people is some(most) and party.people > most { return false }
  if rule.max_passes is some(most) { @line[..at].all(ahead => ahead.passes < most) } else { true }
}

// Whether this party, standing at `at`, would board in place of the one chosen from those ahead.
fn Dock.is_preferred(
  self,
  stand: Stand,
  rule: Rule,
  party: Party,
  at: Size,
  chosen: Size?,
) -> Bool {
  if not @may_board(stand, rule, party, at) { return false }
  rival = chosen else return true

  // Nobody steps ahead of a party that's at the front and fits.
  rival > 0 and rule.pick is :largest and party.people > stand.parties[@line[rival].kind].people
}

fn Dock.next_move(self, stand: Stand, rule: Rule) -> Move {
  var chosen: Size? = none
  for at, waiting in @line {
    if @is_preferred(stand, rule, stand.parties[waiting.kind], at, chosen) { chosen = at }
  }

  if stand.parties.any(party => @is_preferred(stand, rule, party, @line.size, chosen)) {
    return :look
  }

  if chosen is some(at) { :board(at) } else { :leave }
}

fn Dock.board(edit self, stand: Stand, at: Size) -> Waiting {
  boarding = @line.remove(at)
  for i in 0..at { @line[i].passes += 1 }
  @people += stand.parties[boarding.kind].people
  @bags += stand.parties[boarding.kind].bags
  boarding
}

fn Dock.leave(edit self, stand: Stand) -> Departure {
  departure = Departure { boat: @boat, empty_seats: stand.boats[@boat].seats - @people }
  @boat = (@boat + 1) % stand.boats.size
  @people = 0
  @bags = 0
  departure
}

// Brings the next party into view, and loads boats until the dispatcher has to see another. That
// always comes, since the party at the front takes the first boat that has room for it.
pub fn Dock.admit(edit self, stand: Stand, rule: Rule, kind: Size) -> Events {
  @line.push(Waiting { kind, passes: 0 })
  var events = Events {}
  loop {
    match @next_move(stand, rule) {
      :board(at) => events.boarded.push(@board(stand, at))
      :leave => events.departures.push(@leave(stand))
      :look => return events
    }
  }
}
