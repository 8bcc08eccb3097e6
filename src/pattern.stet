// The repeating pattern at the front of the line: every state that the dock can get into under one
// rule, and where each type of party leads from there.
import ./dock { Arrival, Departure, Dock, Events, Waiting }
import ./stand { Count, Rule, Stand }

// What's counted when a party comes into view.
pub data Outcome {
  passed: List<Size>,  // the kinds of the parties that boarded after being passed over
  departures: List<Departure>,
}

// Both are positions in the pattern's lists.
pub data Step { next: Size, outcome: Size }

pub data Pattern {
  steps: List<List<Step>>,  // for each state, the step that each kind of party causes
  outcomes: List<Outcome>,
  most_passes: List<Count>,  // for each kind, the most times that one party can be passed over
}

fn outcome_of(events: Events) -> Outcome {
  passed = events.boarded.filter(party => party.passes > 0).map(party => party.kind)
  Outcome { passed: passed.sorted(), departures: events.departures }
}

data Search { docks: Set<Dock>, most_passes: List<Count> }

// Whether an arrival stays among these docks, and boards nobody who was passed more than this.
spec fn covers(docks: Set<Dock>, most_passes: [Count], arrival: Arrival) -> Bool {
  docks.has(arrival.dock) and every party in arrival.events.boarded {
    party.kind < most_passes.size and party.passes <= most_passes[party.kind]
  }
}

// Follows every possible line, starting from an empty dock.
fn search(stand: Stand, rule: Rule) -> Search {
  // No line leads out of the docks that were found, so no line has a worse case than was found.
  claim result.docks.size > 0 and result.docks.key_at(0) == Dock {}
  claim every dock in result.docks { dock.is_sound(stand, rule) }
  claim every state in 0..result.docks.size {
    every kind in 0..stand.parties.size {
      if result.docks.key_at(state).after(stand, rule, kind) returns next {
        covers(result.docks, result.most_passes, next)
      }
    }
  }

  var docks = Set<Dock>(), most_passes = List<Count>.filled(stand.parties.size, 0), done = 0
  docks.add(Dock {})
  while done < docks.size {
    invariant 0 <= done <= docks.size and docks.size > 0 and docks.key_at(0) == Dock {}
    invariant most_passes.size == stand.parties.size
    invariant every dock in docks { dock.is_sound(stand, rule) }
    invariant every state in 0..done {
      every other in 0..stand.parties.size {
        if docks.key_at(state).after(stand, rule, other) returns next {
          covers(docks, most_passes, next)
        }
      }
    }

    for kind in 0..stand.parties.size {
      invariant done < docks.size and docks.key_at(0) == Dock {}
      invariant most_passes.size == stand.parties.size
      invariant every dock in docks { dock.is_sound(stand, rule) }
      invariant every state in 0..done {
        every other in 0..stand.parties.size {
          if docks.key_at(state).after(stand, rule, other) returns next {
            covers(docks, most_passes, next)
          }
        }
      }

      invariant every other in 0..kind {
        if docks.key_at(done).after(stand, rule, other) returns next {
          covers(docks, most_passes, next)
        }
      }

      arrival = docks.key_at(done).after(stand, rule, kind)
      raise_to_cover(edit most_passes, arrival.events.boarded)
      docks.add(arrival.dock)
    }

    done += 1
  }

  Search { docks, most_passes }
}

fn raise_to_cover(edit most_passes: [Count], boarded: [Waiting]) {
  claim every kind in 0..most_passes.size { most_passes[kind] >= (old most_passes)[kind] }
  claim every party in boarded {
    party.kind < most_passes.size and party.passes <= most_passes[party.kind]
  }

  for party in boarded {
    most_passes[party.kind] = max(most_passes[party.kind], party.passes)
  }
}

// State 0 is the empty dock.
pub fn explore(stand: Stand, rule: Rule) -> Pattern {
  found = search(stand, rule)
  var steps = List<List<Step>>(), outcomes = Map<Outcome, ()>()
  for dock in found.docks {
    var row = List<Step>()
    for kind in 0..stand.parties.size {
      arrival = dock.after(stand, rule, kind)
      row.push(Step {
        next: found.docks.position(arrival.dock) else panic("the search found every dock"),
        outcome: outcomes.position_or_insert(outcome_of(arrival.events), ()),
      })
    }

    steps.push(row)
  }

  Pattern { steps, outcomes: outcomes.keys(), most_passes: found.most_passes }
}

// Merges the states that give the same outcomes for every line that may follow. That's most of them
// under a rule with no limit on passes, where it only matters whether a party was passed at all.
pub fn Pattern.merged(self) -> Pattern {
  // Start with one group, and split groups whose states step differently until none does.
  var groups = List<Size>.filled(@steps.size, 0), group_count = 1
  loop {
    var rows = Map<List<Step>, ()>()
    groups = @steps.map(row => {
      between_groups = row.map(step => Step { ..step, next: groups[step.next] })
      Size(rows.position_or_insert(between_groups, ()))
    })

    // Groups are numbered in the order of their first states, so if none split, none was
    // renumbered.
    if rows.size == group_count { return Pattern { ..self, steps: rows.keys() } }
    group_count = rows.size
  }
}
