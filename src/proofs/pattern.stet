// The lemmas behind pattern.stet's claims. Most go by induction on the length of a line.
part of pattern

// Whether this row has the steps that lead from that dock.
spec fn is_row_for(
  stand: Stand,
  rule: Rule,
  docks: Set<Dock>,
  outcomes: [Outcome],
  dock: Dock,
  row: [Step],
) -> Bool {
  dock.is_sound(stand, rule) and row.size <= stand.parties.size and every kind, step in row {
    if dock.after(stand, rule, kind) returns next {
      step.next < docks.size
        and docks.key_at(step.next) == next.dock
        and step.outcome < outcomes.size
        and outcomes[step.outcome].records(next.events)
    }
  }
}

proof fn steps_follow_line(
  stand: Stand,
  rule: Rule,
  docks: Set<Dock>,
  pattern: Pattern,
  line: Line,
) {
  require docks.size > 0, docks.key_at(0) == Dock {}, pattern.steps.size == docks.size
  require every state, row in pattern.steps {
    row.size == stand.parties.size
      and is_row_for(stand, rule, docks, pattern.outcomes, docks.key_at(state), row)
  }

  decreases line.kinds.size
  claim if scene_after(stand, rule, line.kinds) is some(scene) {
    pattern.state_after(line.kinds) is some(state)
      and state < docks.size
      and docks.key_at(state) == scene.dock
  }

  if line.kinds.size > 0 {
    steps_follow_line(stand, rule, docks, pattern, Line {
      kinds: line.kinds[..line.kinds.size - 1],
    })
  }
}

// Whether these two rows are the same, once each state in the first is replaced by its group.
spec fn is_grouped(row: [Step], groups: [Size], grouped: [Step]) -> Bool {
  grouped.size == row.size and every kind, step in row {
    groups.get(step.next) == grouped[kind].next and step.outcome == grouped[kind].outcome
  }
}

// Whether each of the first states has a group in `refined`, whose row is that state's.
spec fn are_grouped(
  steps: [List<Step>],
  groups: [Size],
  refined: [Size],
  rows: [List<Step>],
) -> Bool {
  refined.size <= steps.size
    and (refined.is_empty() or refined[0] == 0)
    and every state, group in refined {
      group < rows.size and is_grouped(steps[state], groups, rows[group])
    }
}

proof fn groups_follow_line(full: Pattern, merged: Pattern, groups: [Size], line: Line) {
  require groups.size == full.steps.size, are_grouped(full.steps, groups, groups, merged.steps)
  decreases line.kinds.size
  claim if full.state_after(line.kinds) is some(state) and state < groups.size {
    merged.state_after(line.kinds) == groups[state]
  }

  if line.kinds.size > 0 {
    groups_follow_line(full, merged, groups, Line { kinds: line.kinds[..line.kinds.size - 1] })
  }
}
