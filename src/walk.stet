// Following every line that could form under one rule, to find each state that the dock can get
// into, and the most times that a party can be passed.
part proofs/walk

import ./budget { Budget }
import ./choice { are_few_enough }
import ./day { Day }
import ./dock { Arrival, Dock, Events, Waiting, carries_on }
import ./lines {
  Line, Scene, are_reached, breaks_limit_within, can_be_passed, is_worst_case, scene_after,
}
import ./stand { Count, Rule, Stand }

pub data Walk { docks: Set<Dock>, most_passes: List<Count> }

spec fn are_within(parties: [Waiting], most_passes: [Count]) -> Bool {
  every party in parties {
    party.kind < most_passes.size and party.passes <= most_passes[party.kind]
  }
}

// Whether an arrival stays among these docks, and leaves nobody passed more than this.
spec fn covers(docks: Set<Dock>, most_passes: [Count], arrival: Arrival) -> Bool {
  docks.has(arrival.dock)
    and are_within(arrival.events.boarded, most_passes)
    and are_within(arrival.dock.line, most_passes)
}

// Whether the first so many kinds of party, arriving at this dock, are each covered.
spec fn Walk.has_followed(self, stand: Stand, rule: Rule, dock: Dock, kinds: Int) -> Bool {
  dock.is_sound(stand, rule) and kinds <= stand.parties.size and every kind in 0..kinds {
    dock.after(stand, rule, kind) returns _
      and if dock.after(stand, rule, kind) returns next { covers(@docks, @most_passes, next) }
  }
}

pub spec fn Walk.is_complete(self, stand: Stand, rule: Rule) -> Bool {
  @docks.size > 0
    and @docks.key_at(0) == Dock {}
    and @most_passes.size == stand.parties.size
    and every state in 0..@docks.size {
      @has_followed(stand, rule, @docks.key_at(state), stand.parties.size)
    }
}

// A line passed some party more often than its type's limit, and no more lines were followed.
pub data OverLimit {
  most_passes: List<Count>,  // for each kind, in the lines that were followed
}

// Follows every possible line, starting from an empty dock. The shorter lines come first.
pub fn follow_every_line(
  stand: Stand,
  rule: Rule,
  edit budget: Budget,
  stops_over_limit: Bool,
) -> Walk {
  // No line leads out of the docks that were found, so no line has a worse case than was found.
  claim if succeeds { result.is_complete(stand, rule) }
  claim if succeeds {
    every dock in result.docks { can_happen(stand, rule, dock) }
  }

  claim if succeeds { is_worst_case(stand, rule, result.most_passes) }
  claim if succeeds and stops_over_limit { are_few_enough(result.most_passes, stand.allowed) }
  claim if fails OverLimit(over) {
    stops_over_limit and breaks_limit_within(stand, rule, over.most_passes)
  }

  var walk = Walk { docks: Set(), most_passes: List<Count>.filled(stand.parties.size, 0) }
  var done = 0
  walk.docks.add(Dock {})
  spec nobody = Line { kinds: [] }
  prove scene_after(stand, rule, nobody.kinds) is some(scene) and scene.dock == Dock {}
  prove can_happen_within(stand, rule, Dock {}, walk.most_passes)
  while done < walk.docks.size {
    invariant 0 <= done <= walk.docks.size
      and walk.docks.size > 0
      and walk.docks.key_at(0) == Dock {}
    invariant walk.most_passes.size == stand.parties.size
    invariant every dock in walk.docks {
      dock.is_sound(stand, rule) and can_happen_within(stand, rule, dock, walk.most_passes)
    }

    invariant are_reached(stand, rule, walk.most_passes)
    invariant every state in 0..done {
      walk.has_followed(stand, rule, walk.docks.key_at(state), stand.parties.size)
    }

    for kind in 0..stand.parties.size {
      invariant done < walk.docks.size and walk.docks.key_at(0) == Dock {}
      invariant walk.most_passes.size == stand.parties.size
      invariant every dock in walk.docks {
        dock.is_sound(stand, rule) and can_happen_within(stand, rule, dock, walk.most_passes)
      }

      invariant are_reached(stand, rule, walk.most_passes)
      invariant every state in 0..done {
        walk.has_followed(stand, rule, walk.docks.key_at(state), stand.parties.size)
      }

      invariant walk.has_followed(stand, rule, walk.docks.key_at(done), kind)

      arrival = walk.docks.key_at(done).after(stand, rule, kind)
      spec before = walk.most_passes
      raise_to_cover(edit walk.most_passes, arrival.events.boarded)

      // Those who wait will board with at least these passes, so this changes no worst case. But
      // with it, the bound doesn't depend on their ever boarding.
      raise_to_cover(edit walk.most_passes, arrival.dock.line)
      prove every dock in walk.docks { can_happen_within(stand, rule, dock, walk.most_passes) } by {
        higher_counts_still_hold(stand, rule, dock, before, walk.most_passes)
      }

      proof line_extends(stand, rule, walk.docks.key_at(done), kind, arrival, walk.most_passes)
      budget.spend(steps: steps_to_follow(stand, walk.docks.key_at(done), arrival.events))
      bytes = bytes_for_dock(stand, arrival.dock)
      if walk.docks.add(arrival.dock) { budget.spend(bytes: bytes) }
      if stops_over_limit
          and (is_any_over_limit(stand, arrival.events.boarded)
            or is_any_over_limit(stand, arrival.dock.line)) {
        fail OverLimit { most_passes: walk.most_passes }
      }
    }

    done += 1
  }

  prove every line: Line {
    if line.is_for(stand) { line.stays_within(stand, rule, walk.most_passes) }
  } by {
    walk_covers_line(stand, rule, walk, line)
  }

  walk
}

fn is_any_over_limit(stand: Stand, parties: [Waiting]) -> Bool {
  parties.any(party => party.passes > stand.allowed.for_kind(party.kind).passes)
}

// Each move looks at the line and at each type of party. This pays for `explore` to follow it too.
fn steps_to_follow(stand: Stand, dock: Dock, events: Events) -> i128 {
  moves: i128 = events.boarded.size + events.departures.size + 1
  500 + 8 * moves * (dock.line.size + stand.parties.size)
}

// This covers the dock's row of steps too, of which there are three copies at a time in a pattern.
fn bytes_for_dock(stand: Stand, dock: Dock) -> i128 {
  128 + 16 * dock.line.size + 3 * 16 * stand.parties.size
}

fn raise_to_cover(edit most_passes: [Count], parties: [Waiting]) {
  claim every kind in 0..most_passes.size { most_passes[kind] >= (old most_passes)[kind] }
  claim are_within(parties, most_passes)
  claim every kind, most in most_passes {
    most == (old most_passes)[kind] or parties.has(Waiting { kind, passes: most })
  }

  for party in parties {
    most_passes[party.kind] = max(most_passes[party.kind], party.passes)
  }
}
