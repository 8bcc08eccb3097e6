// Loading boats from the front of the line.
//
// The dispatcher only looks at another party when it could change what happens next. That loads
// the same boats as always seeing the whole window would, and leaves far fewer situations to solve.
import ./day { Day, bags_in, people_in, boarding_passes_those_ahead, joining_passes_nobody }
import ./lines { Line }
import ./room { could_step_ahead, only_some_fit }
import ./stand { Count, Party, Rule, Stand }

// A party that the dispatcher has seen. Its kind is its type's position in the stand's list.
pub data Waiting { kind: Size, passes: Count }

// The boat that's loading, what's aboard it, and the parties that have been seen and still wait.
pub data Dock { boat: Size = 0, people: Count = 0, bags: Count = 0, line: List<Waiting> = [] }

pub data Departure { boat: Size, empty_seats: Count }

// What happened between one party coming into view and the next.
pub data Events {
  boarded: List<Waiting> = [],
  departures: List<Departure> = [],
  moves: ProofOnly<List<Move>> = proof_only([]),
}

pub type Move = board(Size) | look | leave

// The boat is within both of its limits, and nobody has been passed more than the rule allows.
pub spec fn Dock.is_sound(self, stand: Stand, rule: Rule) -> Bool {
  @boat < stand.boats.size
    and @people <= stand.boats[@boat].seats
    and @bags <= stand.boats[@boat].bags
    and every party in @line { party.is_sound(stand, rule) }
}

pub spec fn Waiting.is_sound(self, stand: Stand, rule: Rule) -> Bool {
  @kind < stand.parties.size and if rule.max_passes is some(most) { @passes <= most }
}

// Whether this is the party with that ticket, and its count of passes is true.
pub spec fn Waiting.agrees_with(self, day: Day, ticket: Int) -> Bool {
  day.kinds.get(ticket) == @kind and day.times_passed(ticket) == @passes
}

// Whether this is the boat that made that trip, and its count of empty seats is true.
pub spec fn Departure.agrees_with(self, stand: Stand, day: Day, trip: Int) -> Bool {
  @boat == trip % stand.boats.size
    and day.trips.get(trip) is some(kinds)
    and @empty_seats == stand.boats[@boat].seats - people_in(stand, kinds)
}

pub spec fn Dock.agrees_with(self, stand: Stand, day: Day) -> Bool {
  day.accounts_for_everyone()
    and day.overloads_no_boat(stand)
    and @boat == day.trips.size % stand.boats.size
    and @people == people_in(stand, day.aboard)
    and @bags == bags_in(stand, day.aboard)
    and @line.size == day.waiting.size
    and every at, party in @line { party.agrees_with(day, day.waiting[at]) }
}

// Whether these events are all that happened from one time of the day to the other.
pub spec fn Events.agree_with(self, stand: Stand, before: Day, after: Day) -> Bool {
  after.boarded.size == before.boarded.size + @boarded.size
    and before.boarded.is_prefix_of(after.boarded)
    and every ticket in before.boarded { after.times_passed(ticket) == before.times_passed(ticket) }
    and every i, party in @boarded {
      party.agrees_with(after, after.boarded[before.boarded.size + i])
    }
    and after.trips.size == before.trips.size + @departures.size
    and every i, departure in @departures {
      departure.agrees_with(stand, after, before.trips.size + i)
    }
}

// Whether the dock and these events are true of the day, once that party has come. This is what
// says that nobody vanishes: each ticket is waiting or has boarded, once, with its own kind and
// passes. It needs a day that the dock agreed with, and `scene_after` gives one for any line.
pub spec fn carries_on(stand: Stand, day: Day, kind: Size, dock: Dock, events: Events) -> Bool {
  later = day.after_joining(kind).after_moves(events.moves)
  dock.agrees_with(stand, later) and events.agree_with(stand, day, later)
}

// The spec functions from here to `must_leave` state README.md's rule for the claims. They share
// nothing with the code that applies it.
spec fn Dock.fits(self, stand: Stand, party: Party) -> Bool {
  @boat < stand.boats.size
    and @people + party.people <= stand.boats[@boat].seats
    and @bags + party.bags <= stand.boats[@boat].bags
}

// Whether the rule lets this party board from that position. One that's beyond the end of the line
// is behind all who've been seen.
spec fn Dock.is_eligible(self, stand: Stand, rule: Rule, party: Party, at: Int) -> Bool {
  @fits(stand, party)
    and if at > 0 {
      at < rule.window
        and (if rule.max_people is some(most) { party.people <= most })
        and if rule.max_passes is some(most) {
          every ahead in 0..min(at, @line.size) { @line[ahead].passes < most }
        }
    }
}

// Whether the first party goes before the second, if both are eligible.
spec fn outranks(rule: Rule, party: Party, at: Int, rival: Party, rival_at: Int) -> Bool {
  if rule.pick is :largest and at > 0 and rival_at > 0 and party.people != rival.people {
    party.people > rival.people
  } else {
    at < rival_at
  }
}

// Whether this party is eligible, and no party that has been seen goes before it.
spec fn Dock.leads(self, stand: Stand, rule: Rule, party: Party, at: Int) -> Bool {
  @is_eligible(stand, rule, party, at) and every rival_at, waiting in @line {
    if stand.parties.get(waiting.kind) is some(rival)
        and @is_eligible(stand, rule, rival, rival_at) {
      not outranks(rule, rival, rival_at, party, at)
    }
  }
}

// Whether a party that hasn't been seen yet, anywhere in the window, could be the one to board.
spec fn Dock.must_look(self, stand: Stand, rule: Rule) -> Bool {
  any at in @line.size..rule.window {
    any party in stand.parties { @leads(stand, rule, party, at) }
  }
}

spec fn Dock.must_call(self, stand: Stand, rule: Rule, at: Size) -> Bool {
  not @must_look(stand, rule)
    and @line.get(at) is some(waiting)
    and stand.parties.get(waiting.kind) is some(party)
    and @leads(stand, rule, party, at)
}

spec fn Dock.must_leave(self, stand: Stand, rule: Rule) -> Bool {
  not @must_look(stand, rule) and every at, waiting in @line {
    stand.parties.get(waiting.kind) is some(party) and not @is_eligible(stand, rule, party, at)
  }
}

fn Dock.has_room(self, stand: Stand, party: Party) -> Bool {
  boat = stand.boats[@boat]
  party.people <= boat.seats - @people and party.bags <= boat.bags - @bags
}

// Whether this party could board now, if it stood at that position.
fn Dock.may_board(self, stand: Stand, rule: Rule, party: Party, at: Size) -> Bool {
  claim result == @is_eligible(stand, rule, party, at)

  if not @has_room(stand, party) { return false }
  if at == 0 { return true }
  if at >= rule.window { return false }
  if rule.max_people is some(most) and party.people > most { return false }
  if rule.max_passes is some(most) { @line[..at].all(ahead => ahead.passes < most) } else { true }
}

// Whether this party, standing at `at`, would board in place of the one chosen from those ahead.
fn Dock.is_preferred(
  self,
  stand: Stand,
  rule: Rule,
  party: Party,
  at: Size,
  chosen: Size?,
) -> Bool {
  if chosen is some(rival) {
    // Nobody steps ahead of a party that's at the front and fits.
    if rival == 0 or rule.pick is :first { return false }
    if party.people <= stand.parties[@line[rival].kind].people { return false }
  }

  // This comes last since it goes through the line, and the budget allows for that once a move.
  @may_board(stand, rule, party, at)
}

fn Dock.next_move(self, stand: Stand, rule: Rule) -> Move {
  proved require @is_sound(stand, rule)
  claim match result {
    :board(at) => @must_call(stand, rule, at)
    :look => @must_look(stand, rule)
    :leave => @must_leave(stand, rule)
  }

  // A party that's at the front and fits is never passed, and never left behind.
  claim if @line.first() is some(front) and @fits(stand, stand.parties[front.kind]) {
    result == :board(0)
  }

  var chosen: Size? = none
  for at, waiting in @line {
    invariant if chosen is some(i) {
      i < at and @is_eligible(stand, rule, stand.parties[@line[i].kind], i)
    }

    invariant every other in 0..at {
      if @is_eligible(stand, rule, stand.parties[@line[other].kind], other) {
        chosen is some(i)
          and (i == other
            or outranks(
              rule,
              stand.parties[@line[i].kind],
              i,
              stand.parties[@line[other].kind],
              other,
            ))
      }
    }

    if @is_preferred(stand, rule, stand.parties[waiting.kind], at, chosen) { chosen = at }
  }

  if stand.parties.any(party => @is_preferred(stand, rule, party, @line.size, chosen)) {
    return :look
  }

  if chosen is some(at) { :board(at) } else { :leave }
}

fn Dock.board(edit self, stand: Stand, at: Size) -> Waiting {
  require at < @line.size

  // The whole party gets on this boat, with all of its luggage.
  claim result == old @line[at] and @boat == old @boat
  claim @people == old @people + stand.parties[result.kind].people
  claim @bags == old @bags + stand.parties[result.kind].bags

  // Everyone else stays in order, and each party that was ahead of it has been passed once more.
  claim @line.size == old @line.size - 1
  claim every i in 0..at {
    @line[i].kind == (old @line)[i].kind and @line[i].passes == (old @line)[i].passes + 1
  }

  claim every i in at..@line.size { @line[i] == (old @line)[i + 1] }

  boarding = @line.remove(at)
  for i in 0..at { @line[i].passes += 1 }
  @people += stand.parties[boarding.kind].people
  @bags += stand.parties[boarding.kind].bags
  boarding
}

fn Dock.leave(edit self, stand: Stand) -> Departure {
  // No boat leaves overloaded.
  proved require @boat < stand.boats.size
  proved require @people <= stand.boats[@boat].seats and @bags <= stand.boats[@boat].bags

  // The next boat is empty, and nobody's place or passes are forgotten.
  claim @boat == (old @boat + 1) % stand.boats.size
  claim @people == 0 and @bags == 0 and @line == old @line
  claim result.boat == old @boat
    and result.empty_seats == stand.boats[old @boat].seats - old @people

  departure = Departure { boat: @boat, empty_seats: stand.boats[@boat].seats - @people }
  @boat = (@boat + 1) % stand.boats.size
  @people = 0
  @bags = 0
  departure
}

// Brings the next party into view, and loads boats until the dispatcher has to see another. That
// always comes, since the party at the front takes the first boat that has room for it.
fn Dock.admit(edit self, stand: Stand, rule: Rule, kind: Size) -> Events {
  proved require @is_sound(stand, rule) and kind < stand.parties.size
  claim @is_sound(stand, rule)
  claim every party in result.boarded { party.is_sound(stand, rule) }

  // Each move is the one that the rule asks for, and it only stops when it has to see another
  // party.
  claim before Dock.board(dock, _, at) { dock.must_call(stand, rule, at) }
  claim before Dock.leave(dock, _) { dock.must_leave(stand, rule) }
  claim @must_look(stand, rule)

  // Nobody vanishes and every count stays true, whatever the day has been like so far.
  claim every day: Day {
    if (old self).agrees_with(stand, day) { carries_on(stand, day, kind, self, result) }
  }

  @line.push(Waiting { kind, passes: 0 })
  var events = Events {}
  prove every day: Day {
    if (old self).agrees_with(stand, day) { carries_on(stand, day, kind, self, events) }
  } by {
    joining_passes_nobody(day, kind)
  }

  loop {
    invariant every day: Day {
      if (old self).agrees_with(stand, day) { carries_on(stand, day, kind, self, events) }
    }

    spec events_before = events
    move = @next_move(stand, rule)
    match move {
      :board(at) => events.boarded.push(@board(stand, at))
      :leave => events.departures.push(@leave(stand))
      :look => return events
    }

    events.moves = proof_only(events.moves + [move])
    prove events.moves[..events.moves.size - 1] == events_before.moves
    prove every day: Day {
      if (old self).agrees_with(stand, day) { carries_on(stand, day, kind, self, events) }
    } by {
      spec so_far = day.after_joining(kind).after_moves(events_before.moves)
      if move is :board(at) { boarding_passes_those_ahead(so_far, at) }
    }
  }
}

pub data Arrival { dock: Dock, events: Events }

// Like `admit`, on a copy of the dock.
pub fn Dock.after(self, stand: Stand, rule: Rule, kind: Size) -> Arrival {
  proved require @is_sound(stand, rule) and kind < stand.parties.size
  claim result.dock.is_sound(stand, rule)
  claim every party in result.events.boarded { party.is_sound(stand, rule) }

  // It's this rule that's followed.
  claim before Dock.board(dock, _, at) { dock.must_call(stand, rule, at) }
  claim before Dock.leave(dock, _) { dock.must_leave(stand, rule) }
  claim result.dock.must_look(stand, rule)

  // Nobody vanishes, and every count of passes, people and bags stays true.
  claim every day: Day {
    if @agrees_with(stand, day) { carries_on(stand, day, kind, result.dock, result.events) }
  }

  var dock = copy self
  events = dock.admit(stand, rule, kind)
  Arrival { dock, events }
}

// The three proofs below are results in their own right, so nothing calls them. README.md rests on
// all three, and search.stet on the first two. Each is about one move, and not a whole line.

// Whether the two rules let the same types of party step ahead, and of the same parties in this
// line.
spec fn Dock.allows_the_same(self, stand: Stand, one: Rule, other: Rule) -> Bool {
  every party in stand.parties {
    (if one.max_people is some(most) { party.people <= most })
      == (if other.max_people is some(most) { party.people <= most })
  }
    and every waiting in @line {
      (if one.max_passes is some(most) { waiting.passes < most })
        == (if other.max_passes is some(most) { waiting.passes < most })
    }
}

// This is why a search can leave out a `max_people` that's between two sizes of party, and a
// `max_passes` above one that nobody reaches.
pub proof fn unreached_numbers_change_no_move(stand: Stand, dock: Dock, one: Rule, other: Rule) {
  require dock.is_sound(stand, one), dock.is_sound(stand, other)
  require one.window == other.window, one.pick == other.pick
  require dock.allows_the_same(stand, one, other)
  claim dock.next_move(stand, one) == dock.next_move(stand, other)
}

// This is why a search has nothing to try if each boat has room for all types of party or for none.
pub proof fn only_the_front_boards(stand: Stand, day: Day, dock: Dock, rule: Rule) {
  require dock.is_sound(stand, rule), dock.agrees_with(stand, day), not could_step_ahead(stand)
  claim if dock.next_move(stand, rule) is :board(at) { at == 0 }

  // If a party further back fits beside those aboard, so does the one at the front.
  prove not only_some_fit(stand, stand.boats[dock.boat], Line { kinds: day.aboard })
}

// A stand with the same boats, and parties of the same sizes, has the same next move. So no limit
// on being passed, a type's own or the operator's, changes who boards.
pub proof fn limits_change_no_move(one: Stand, other: Stand, dock: Dock, rule: Rule) {
  require dock.is_sound(one, rule), dock.is_sound(other, rule)
  require one.boats == other.boats, one.parties.size == other.parties.size
  require every kind, party in one.parties {
    party.people == other.parties[kind].people and party.bags == other.parties[kind].bags
  }

  claim dock.next_move(one, rule) == dock.next_move(other, rule)
}
