// The repeating pattern at the front of the line: every state that the dock can get into under one
// rule, and where each type of party leads from there.
import ./dock { Departure, Dock, Events }
import ./stand { Count, Rule, Stand }

// What's counted when a party comes into view.
pub data Outcome {
  passed: List<Size>,  // the kinds of the parties that boarded after being passed over
  departures: List<Departure>,
}

// Both are positions in the pattern's lists.
pub data Step { next: Size, outcome: Size }

pub data Pattern {
  steps: List<List<Step>>,  // for each state, the step that each kind of party causes
  outcomes: List<Outcome>,
  most_passes: List<Count>,  // for each kind, the most times that one party can be passed over
}

fn outcome_of(events: Events) -> Outcome {
  passed = events.boarded.filter(party => party.passes > 0).map(party => party.kind)
  Outcome { passed: passed.sorted(), departures: events.departures }
}

// Follows every possible line, starting from an empty dock, which is state 0.
pub fn explore(stand: Stand, rule: Rule) -> Pattern {
  var docks = Map<Dock, ()>(), outcomes = Map<Outcome, ()>()
  var steps = List<List<Step>>(), most_passes = List<Count>.filled(stand.parties.size, 0)
  docks[Dock {}] = ()

  while steps.size < docks.size {
    invariant every dock, _ in docks { dock.is_sound(stand, rule) }

    var row = List<Step>()
    for kind in 0..stand.parties.size {
      invariant every dock, _ in docks { dock.is_sound(stand, rule) }

      var dock = copy docks.key_at(steps.size)
      events = dock.admit(stand, rule, kind)
      for party in events.boarded {
        most_passes[party.kind] = max(most_passes[party.kind], party.passes)
      }

      row.push(Step {
        next: docks.position_or_insert(dock, ()),
        outcome: outcomes.position_or_insert(outcome_of(events), ()),
      })
    }

    steps.push(row)
  }

  Pattern { steps, outcomes: outcomes.keys(), most_passes }
}

// Merges the states that give the same outcomes for every line that may follow. That's most of them
// under a rule with no limit on passes, where it only matters whether a party was passed at all.
pub fn Pattern.merged(self) -> Pattern {
  // Start with one group, and split groups whose states step differently until none does.
  var groups = List<Size>.filled(@steps.size, 0), group_count = 1
  loop {
    var rows = Map<List<Step>, ()>()
    groups = @steps.map(row => {
      between_groups = row.map(step => Step { ..step, next: groups[step.next] })
      Size(rows.position_or_insert(between_groups, ()))
    })

    // Groups are numbered in the order of their first states, so if none split, none was
    // renumbered.
    if rows.size == group_count { return Pattern { ..self, steps: rows.keys() } }
    group_count = rows.size
  }
}
