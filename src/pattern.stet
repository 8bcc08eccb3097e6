// The repeating pattern at the front of the line: every state that the dock can get into under one
// rule, and where each type of party leads from there.
part proofs/pattern

import ./budget { Budget, steps_to_find }
import ./chain { Chain }
import ./choice { are_few_enough }
import ./dock { Departure, Dock, Events }
import ./lines { Line, is_worst_case, scene_after }
import ./stand { Count, Rule, Stand }
import ./walk { Walk, can_happen }

// What's counted when a party comes into view.
pub data Outcome {
  passed: List<Size>,  // the kinds of the parties that boarded after being passed over
  departures: List<Departure>,
}

// Both are positions in the pattern's lists.
pub data Step { next: Size, outcome: Size }

pub data Pattern {
  steps: List<List<Step>>,  // for each state, the step that each kind of party causes
  outcomes: List<Outcome>,
  most_passes: List<Count>,  // for each kind, the most times that one party can be passed over
}

spec fn Pattern.step(self, state: Size, kind: Size) -> Step? { (try @steps.get(state)).get(kind) }

spec fn Pattern.state_after(self, kinds: [Size]) -> Size? {
  kind = kinds.last() else return 0
  @step(try @state_after(kinds[..kinds.size - 1]), kind)?.next
}

// What the pattern says will happen if this kind of party comes after that line.
spec fn Pattern.outcome_after(self, line: Line, kind: Size) -> Outcome? {
  step = try @step(try @state_after(line.kinds), kind)
  @outcomes.get(step.outcome)
}

spec fn Outcome.records(self, events: Events) -> Bool {
  @departures == events.departures and every kind: Size {
    @passed.count_of(kind) == events.boarded.count(party => party.kind == kind and party.passes > 0)
  }
}

// Whether following the steps gives the dock's own departures and passed parties, for every line.
pub spec fn Pattern.predicts(self, stand: Stand, rule: Rule) -> Bool {
  every line: Line {
    every kind in 0..stand.parties.size {
      if scene_after(stand, rule, line.kinds) is some(scene)
          and scene.dock.after(stand, rule, kind) returns next {
        @outcome_after(line, kind) is some(outcome) and outcome.records(next.events)
      }
    }
  }
}

spec fn Pattern.reaches(self, stand: Stand, state: Int) -> Bool {
  any line: Line {
    line.is_for(stand) and @state_after(line.kinds) is some(end) and end == state
  }
}

// A state that no line leads to could have any steps at all, and a long run of its own.
pub spec fn Pattern.reaches_every_state(self, stand: Stand) -> Bool {
  every state in 0..@steps.size { @reaches(stand, state) }
}

fn outcome_of(events: Events) -> Outcome {
  claim result.records(events)

  passed = events.boarded.filter(party => party.passes > 0).map(party => party.kind)
  Outcome { passed: passed.sorted(), departures: events.departures }
}

// There are up to three copies of an outcome at a time.
fn bytes_to_record(events: Events) -> i128 {
  3 * (64 + 8 * events.boarded.size + 16 * events.departures.size)
}

// State 0 is the empty dock. It takes the walk so that the docks are freed before any merging.
pub fn Pattern.new(stand: Stand, rule: Rule, take walk: Walk, edit budget: Budget) -> Pattern {
  proved require walk.is_sound(stand, rule) and walk.is_finished()
  claim if succeeds {
    result.most_passes == walk.most_passes and is_worst_case(stand, rule, result.most_passes)
  }

  claim if succeeds {
    result.predicts(stand, rule) and result.reaches_every_state(stand)
  }

  proof walk.has_worst_case(stand, rule)
  var steps = List<List<Step>>(), outcomes = Map<Outcome, ()>()
  for state in 0..walk.docks.size {
    invariant steps.size == state and every earlier, row in steps {
      row.size == stand.parties.size
        and is_row_for(stand, rule, walk.docks, outcomes.keys(), walk.docks.key_at(earlier), row)
    }

    dock = walk.docks.key_at(state)
    var row = List<Step>()
    row.reserve(stand.parties.size)  // The budget allows for no spare room.
    for kind in 0..stand.parties.size {
      invariant every earlier, done in steps {
        is_row_for(stand, rule, walk.docks, outcomes.keys(), walk.docks.key_at(earlier), done)
      }

      invariant row.size == kind and is_row_for(stand, rule, walk.docks, outcomes.keys(), dock, row)

      arrival = dock.after(stand, rule, kind)
      known = outcomes.size
      row.push(Step {
        next: walk.docks.position(arrival.dock) else panic("the walk reached every dock"),
        outcome: outcomes.position_or_insert(outcome_of(arrival.events), ()),
      })

      if outcomes.size > known { budget.spend(bytes: bytes_to_record(arrival.events)) }
    }

    steps.push(row)
  }

  spec docks = walk.docks
  pattern = Pattern { steps, outcomes: outcomes.keys(), most_passes: walk.most_passes }
  prove every line: Line {
    if scene_after(stand, rule, line.kinds) is some(scene) {
      pattern.state_after(line.kinds) is some(state)
        and state < docks.size
        and docks.key_at(state) == scene.dock
    }
  } by {
    steps_follow_line(stand, rule, docks, pattern, line)
  }

  prove every state in 0..docks.size { pattern.reaches(stand, state) } by {
    prove can_happen(stand, rule, docks.key_at(state))
    prove every line: Line {
      if scene_after(stand, rule, line.kinds) is some(scene) and scene.dock == docks.key_at(state) {
        line.is_for(stand) and pattern.state_after(line.kinds) is some(end) and end == state
      }
    }
  }

  pattern
}

// Merges the states that give the same outcomes for every line that may follow. That's most of them
// under a rule with no limit on passes, where it only matters whether a party was passed at all.
pub fn Pattern.merged(self, edit budget: Budget) -> Pattern {
  claim if succeeds {
    result.most_passes == @most_passes and result.outcomes == @outcomes
  }

  claim every line: Line {
    every kind: Size {
      if succeeds and @outcome_after(line, kind) is some(outcome) {
        result.outcome_after(line, kind) == outcome
      }
    }
  }

  claim every stand: Stand {
    if succeeds and @reaches_every_state(stand) { result.reaches_every_state(stand) }
  }

  // Start with one group, and split groups whose states step differently until none does.
  var groups = List<Size>.filled(@steps.size, 0)
  loop {
    var rows = Map<List<Step>, ()>(), refined = List<Size>()
    for state, row in @steps {
      invariant refined.size == state and (state > 0 or rows.size == 0)
      invariant are_grouped(@steps, groups, refined, rows.keys())
      invariant every group in 0..rows.size { refined.has(group) }

      between_groups = row.map(step => Step { ..step, next: groups[step.next] })
      refined.push(rows.position_or_insert(between_groups, ()))
    }

    budget.spend(steps: @steps.sum(row => 2 * steps_to_find(rows.size) + 5 * row.size))

    // Groups are numbered in the order of their first states, so if none split, none was
    // renumbered.
    if refined == groups {
      merged = Pattern { ..self, steps: rows.keys() }
      prove every line: Line {
        if @state_after(line.kinds) is some(state) and state < groups.size {
          merged.state_after(line.kinds) == groups[state]
        }
      } by {
        groups_follow_line(self, merged, groups, line)
      }

      prove every stand: Stand {
        if @reaches_every_state(stand) { merged.reaches_every_state(stand) }
      } by {
        prove every group in 0..merged.steps.size {
          if @reaches_every_state(stand) { merged.reaches(stand, group) }
        } by {
          if groups.find(group) is some(state) { prove @reaches(stand, state) }
        }
      }

      return merged
    }

    groups = refined
  }
}

// The chain in which each kind of party comes with a chance in proportion to its weight.
pub fn Pattern.chain(self, weights: [Int]) -> Chain {
  claim result.weights == weights and result.next == @steps.map(row => row.map(step => step.next))

  // The first boat leaves in every cycle, so the states that follow will do as hubs, however many
  // boats there are.
  var hubs = Set<Size>()
  for row in @steps {
    for step in row {
      if @outcomes[step.outcome].departures.any(trip => trip.boat == 0) { hubs.add(step.next) }
    }
  }

  Chain {
    weights,
    next: @steps.map(row => row.map(step => step.next)),
    suggested_hubs: hubs.keys(),
  }
}
