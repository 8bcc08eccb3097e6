// A day at the stand, as an onlooker would write it down. It's only for claims, and is never built.
//
// The dock keeps a few counters and forgets the rest. A day forgets nothing and has no counters, so
// a claim about it says what happened to the travelers, and not just what the dock believes.
import ./dock { Move }
import ./stand { Count, Stand }

// Each party has a ticket, and they're numbered from 0 in the order that the parties came.
pub spec data Day {
  kinds: List<Size> = [],  // by ticket
  waiting: List<Int> = [],
  boarded: List<Int> = [],       // in the order that they boarded
  aboard: List<Size> = [],       // the kinds of the parties on the boat that's loading
  trips: List<List<Size>> = [],  // the same, for each boat that has left
}

// Each party that came is in exactly one place, and those that wait are in the order that they
// came.
pub spec fn Day.accounts_for_everyone(self) -> Bool {
  every ticket in @waiting { 0 <= ticket < @kinds.size }
    and every ticket in @boarded { 0 <= ticket < @kinds.size }
    and every ticket in 0..@kinds.size {
      @waiting.count_of(ticket) + @boarded.count_of(ticket) == 1
    }
    and every behind in 0..@waiting.size {
      every ahead in 0..behind { @waiting[ahead] < @waiting[behind] }
    }
}

// How many parties came after this one and boarded before it.
pub spec fn Day.times_passed(self, ticket: Int) -> Int {
  @boarded[..@boarded.find(ticket) else @boarded.size].count(other => other > ticket)
}

// No party, whether it has boarded or still waits, has been passed more than the most for its kind.
pub spec fn Day.is_within(self, most_passes: [Count]) -> Bool {
  every ticket, kind in @kinds {
    kind < most_passes.size and @times_passed(ticket) <= most_passes[kind]
  }
}

pub spec fn people_in(stand: Stand, kinds: [Size]) -> Int {
  kinds.sum(kind => stand.parties.get(kind)?.people else 0)
}

pub spec fn bags_in(stand: Stand, kinds: [Size]) -> Int {
  kinds.sum(kind => stand.parties.get(kind)?.bags else 0)
}

// The boats come in turn, and each that has left was within both of its limits.
pub spec fn Day.overloads_no_boat(self, stand: Stand) -> Bool {
  every trip, kinds in @trips {
    boat = stand.boats[trip % stand.boats.size]
    people_in(stand, kinds) <= boat.seats and bags_in(stand, kinds) <= boat.bags
  }
}

pub spec fn Day.after_joining(self, kind: Size) -> Day {
  Day { ..self, kinds: @kinds + [kind], waiting: @waiting + [@kinds.size] }
}

pub spec fn Day.after_boarding(self, at: Int) -> Day {
  ticket = @waiting.get(at) else return self
  kind = @kinds.get(ticket) else return self
  Day {
    ..self,
    waiting: @waiting.without(at),
    boarded: @boarded + [ticket],
    aboard: @aboard + [kind],
  }
}

pub spec fn Day.after_leaving(self) -> Day { Day { ..self, aboard: [], trips: @trips + [@aboard] } }

pub spec fn Day.after_moves(self, moves: [Move]) -> Day {
  claim result.kinds == @kinds

  last = moves.last() else return self
  before = @after_moves(moves[..moves.size - 1])
  match last {
    :board(at) => before.after_boarding(at)
    :leave => before.after_leaving()
    :look => before
  }
}

pub proof fn joining_passes_nobody(day: Day, kind: Size) {
  require day.accounts_for_everyone()
  claim day.after_joining(kind).accounts_for_everyone()
  claim every ticket in 0..day.kinds.size {
    day.after_joining(kind).times_passed(ticket) == day.times_passed(ticket)
  }

  claim day.after_joining(kind).times_passed(day.kinds.size) == 0
}

pub proof fn boarding_passes_those_ahead(day: Day, at: Int) {
  require day.accounts_for_everyone(), 0 <= at < day.waiting.size
  claim day.after_boarding(at).accounts_for_everyone()
  claim every i, ticket in day.waiting {
    day.after_boarding(at).times_passed(ticket) == day.times_passed(ticket) + Int(i < at)
  }

  claim every ticket in day.boarded {
    day.after_boarding(at).times_passed(ticket) == day.times_passed(ticket)
  }

  prove every ticket in day.waiting { not day.boarded.has(ticket) }
}
