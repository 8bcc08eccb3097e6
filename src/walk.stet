// Following every line that could form under one rule, to find each state that the dock can get
// into, and the most times that a party can be passed.
part proofs/walk

import ./budget { Budget }
import ./day { Day }
import ./dock { Arrival, Dock, Events, Waiting }
import ./lines {
  Line, Scene, are_reached, can_be_passed, can_be_passed_within, is_worst_case, scene_after,
}
import ./stand { Count, Rule, Stand }

// It starts from an empty dock, and the shorter lines come first.
pub type Walk {
  pub readonly docks: Set<Dock>,
  pub readonly most_passes: List<Count>,  // for each kind, in the lines that were followed
  docks_done: Size = 0,                   // Each kind of party has arrived at these,
  kinds_done: Size = 0,                   // and this many at the next.
}

spec fn are_within(parties: [Waiting], most_passes: [Count]) -> Bool {
  every party in parties {
    party.kind < most_passes.size and party.passes <= most_passes[party.kind]
  }
}

// Whether an arrival stays among these docks, and leaves nobody passed more than this.
spec fn covers(docks: Set<Dock>, most_passes: [Count], arrival: Arrival) -> Bool {
  docks.has(arrival.dock)
    and are_within(arrival.events.boarded, most_passes)
    and are_within(arrival.dock.line, most_passes)
}

// Whether the first so many kinds of party, arriving at this dock, are each covered.
spec fn Walk.has_followed(self, stand: Stand, rule: Rule, dock: Dock, kinds: Int) -> Bool {
  dock.is_sound(stand, rule) and kinds <= stand.parties.size and every kind in 0..kinds {
    dock.after(stand, rule, kind) returns _
      and if dock.after(stand, rule, kind) returns next { covers(@docks, @most_passes, next) }
  }
}

// Whether all that it has recorded can really happen, and it has skipped nothing so far.
pub spec fn Walk.is_sound(self, stand: Stand, rule: Rule) -> Bool {
  @docks.size > 0
    and @docks.key_at(0) == Dock {}
    and @most_passes.size == stand.parties.size
    and @docks_done <= @docks.size
    and @kinds_done < stand.parties.size
    and every dock in @docks {
      dock.is_sound(stand, rule) and can_happen_within(stand, rule, dock, @most_passes)
    }
    and are_reached(stand, rule, @most_passes)
    and every state in 0..@docks_done {
      @has_followed(stand, rule, @docks.key_at(state), stand.parties.size)
    }
    and if @docks_done < @docks.size {
      @has_followed(stand, rule, @docks.key_at(@docks_done), @kinds_done)
    }
}

pub fn Walk.new(stand: Stand, rule: Rule) -> Walk {
  claim result.is_sound(stand, rule)
  claim every most in result.most_passes { most == 0 }

  var walk = Walk { docks: Set(), most_passes: List<Count>.filled(stand.parties.size, 0) }
  walk.docks.add(Dock {})
  spec nobody = Line { kinds: [] }
  prove scene_after(stand, rule, nobody.kinds) is some(scene) and scene.dock == Dock {}
  prove can_happen_within(stand, rule, Dock {}, walk.most_passes)
  walk
}

pub fn Walk.is_finished(self) -> Bool { @docks_done == @docks.size }

// Follows one more arrival, and returns whether it made some kind's worst case worse.
pub fn Walk.advance(edit self, stand: Stand, rule: Rule, edit budget: Budget) -> Bool {
  proved require @is_sound(stand, rule) and not @is_finished()
  claim if succeeds { @is_sound(stand, rule) }
  claim if succeeds and not result { @most_passes == old @most_passes }

  // A count is only raised for a real line, and nobody in that line is beyond these counts.
  claim if succeeds {
    every kind, most in @most_passes {
      most == (old @most_passes)[kind]
        or can_be_passed_within(stand, rule, kind, most, @most_passes)
    }
  }

  dock = @docks.key_at(@docks_done)
  arrival = dock.after(stand, rule, @kinds_done)
  budget.spend(steps: steps_to_follow(stand, dock, arrival.events))
  is_worse_aboard = raise_to_cover(edit @most_passes, arrival.events.boarded)

  // Those who wait will board with at least these passes, so this changes no worst case. But with
  // it, the bound doesn't depend on their ever boarding.
  is_worse_waiting = raise_to_cover(edit @most_passes, arrival.dock.line)
  prove every known in @docks { can_happen_within(stand, rule, known, @most_passes) } by {
    higher_counts_still_hold(stand, rule, known, old @most_passes, @most_passes)
  }

  proof line_extends(stand, rule, dock, @kinds_done, arrival, @most_passes)
  bytes = bytes_for_dock(stand, arrival.dock)
  if @docks.add(arrival.dock) { budget.spend(bytes: bytes) }

  @kinds_done += 1
  if @kinds_done == stand.parties.size {
    @docks_done += 1
    @kinds_done = 0
  }

  is_worse_aboard or is_worse_waiting
}

pub fn follow_every_line(stand: Stand, rule: Rule, edit budget: Budget) -> Walk {
  claim if succeeds { result.is_sound(stand, rule) and result.is_finished() }

  var walk = Walk(stand, rule)
  while not walk.is_finished() { _ = walk.advance(stand, rule, edit budget) }

  walk
}

// No line leads out of a finished walk's docks, so no line has a worse case than it saw.
pub proof fn Walk.has_worst_case(self, stand: Stand, rule: Rule) {
  require @is_sound(stand, rule), @is_finished()
  claim is_worst_case(stand, rule, @most_passes)

  prove every line: Line {
    if line.is_for(stand) { line.stays_within(stand, rule, @most_passes) }
  } by {
    walk_covers_line(stand, rule, self, line)
  }
}

// Each move looks at the line and at each type of party. This pays for the pattern to follow it
// too.
fn steps_to_follow(stand: Stand, dock: Dock, events: Events) -> i128 {
  moves: i128 = events.boarded.size + events.departures.size + 1
  500 + 8 * moves * (dock.line.size + stand.parties.size)
}

// This covers the dock's row of steps too, of which there are three copies at a time in a pattern.
fn bytes_for_dock(stand: Stand, dock: Dock) -> i128 {
  128 + 16 * dock.line.size + 3 * 16 * stand.parties.size
}

// Returns whether any count was raised.
fn raise_to_cover(edit most_passes: [Count], parties: [Waiting]) -> Bool {
  claim if not result { most_passes == old most_passes }
  claim every kind in 0..most_passes.size { most_passes[kind] >= (old most_passes)[kind] }
  claim are_within(parties, most_passes)
  claim every kind, most in most_passes {
    most == (old most_passes)[kind] or parties.has(Waiting { kind, passes: most })
  }

  var is_raised = false
  for party in parties {
    if party.passes > most_passes[party.kind] {
      most_passes[party.kind] = party.passes
      is_raised = true
    }
  }

  is_raised
}
