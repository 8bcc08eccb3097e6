// The lemmas behind pattern.stet's claims. Most go by induction on the length of a line.
part of pattern

spec fn can_happen(stand: Stand, rule: Rule, dock: Dock) -> Bool {
  any line: Line {
    scene_after(stand, rule, line.kinds) is some(scene) and scene.dock == dock
  }
}

// Whether some line leads to this dock, and passes nobody more than the most for its kind.
spec fn can_happen_within(stand: Stand, rule: Rule, dock: Dock, most_passes: [Count]) -> Bool {
  any line: Line {
    scene_after(stand, rule, line.kinds) is some(scene)
      and scene.dock == dock
      and scene.day.is_within(most_passes)
  }
}

spec fn can_all_happen(stand: Stand, rule: Rule, parties: [Waiting], most_passes: [Count]) -> Bool {
  every party in parties {
    can_be_passed(stand, rule, party.kind, party.passes)
      and if party.passes > stand.allowed.for_kind(party.kind).passes {
        breaks_limit_within(stand, rule, most_passes)
      }
  }
}

spec fn arrival_can_happen(stand: Stand, rule: Rule, next: Arrival, most_passes: [Count]) -> Bool {
  can_happen_within(stand, rule, next.dock, most_passes)
    and can_all_happen(stand, rule, next.dock.line, most_passes)
    and can_all_happen(stand, rule, next.events.boarded, most_passes)
}

// The line that leads to a dock, with one more party, leads to whatever follows that dock.
proof fn line_extends(
  stand: Stand,
  rule: Rule,
  dock: Dock,
  kind: Size,
  next: Arrival,
  most_passes: [Count],
) {
  require dock.is_sound(stand, rule), kind < stand.parties.size
  require can_happen_within(stand, rule, dock, most_passes)
  require dock.after(stand, rule, kind) returns _, dock.after(stand, rule, kind) == next
  require are_within(next.events.boarded, most_passes), are_within(next.dock.line, most_passes)
  claim arrival_can_happen(stand, rule, next, most_passes)

  prove every line: Line {
    if scene_after(stand, rule, line.kinds) is some(before)
        and before.dock == dock
        and before.day.is_within(most_passes) {
      arrival_can_happen(stand, rule, next, most_passes)
    }
  } by {
    if scene_after(stand, rule, line.kinds) is some(before) {
      longer = Line { kinds: line.kinds + [kind] }
      day = before.day.after_joining(kind).after_moves(next.events.moves)
      prove scene_after(stand, rule, longer.kinds) == Scene { dock: next.dock, day }
      prove carries_on(stand, before.day, kind, next.dock, next.events)
      stays_covered(stand, most_passes, before.day, day, next)

      prove can_all_happen(stand, rule, next.events.boarded, most_passes)
    }
  }
}

proof fn higher_counts_still_hold(
  stand: Stand,
  rule: Rule,
  dock: Dock,
  low: [Count],
  high: [Count],
) {
  require can_happen_within(stand, rule, dock, low), low.size == high.size
  require every kind, most in low { most <= high[kind] }
  claim can_happen_within(stand, rule, dock, high)
}

proof fn search_covers_line(stand: Stand, rule: Rule, found: Search, line: Line) {
  require found.is_complete(stand, rule), line.is_for(stand)
  decreases line.kinds.size
  claim scene_after(stand, rule, line.kinds) is some(scene) and found.docks.has(scene.dock)
  claim line.stays_within(stand, rule, found.most_passes)

  if line.kinds.last() is some(kind) {
    shorter = Line { kinds: line.kinds[..line.kinds.size - 1] }
    search_covers_line(stand, rule, found, shorter)
    if scene_after(stand, rule, shorter.kinds) is some(before)
        and found.docks.position(before.dock) is some(state) {
      prove found.has_followed(stand, rule, found.docks.key_at(state), stand.parties.size)
      prove found.docks.key_at(state) == before.dock
      prove kind < stand.parties.size
      prove before.dock.after(stand, rule, kind) returns _
      if before.dock.after(stand, rule, kind) returns next {
        day = before.day.after_joining(kind).after_moves(next.events.moves)
        stays_covered(stand, found.most_passes, before.day, day, next)
      }
    }
  }
}

// Each party boarded earlier, has just boarded, or is still waiting.
proof fn stays_covered(stand: Stand, most_passes: [Count], before: Day, day: Day, next: Arrival) {
  require before.accounts_for_everyone(), before.kinds.is_prefix_of(day.kinds)
  require before.is_within(most_passes)
  require next.dock.agrees_with(stand, day), next.events.agree_with(stand, before, day)
  require are_within(next.events.boarded, most_passes), are_within(next.dock.line, most_passes)
  claim day.is_within(most_passes)
}

// Whether this row has the steps that lead from that dock.
spec fn is_row_for(
  stand: Stand,
  rule: Rule,
  docks: Set<Dock>,
  outcomes: [Outcome],
  dock: Dock,
  row: [Step],
) -> Bool {
  dock.is_sound(stand, rule) and row.size <= stand.parties.size and every kind, step in row {
    if dock.after(stand, rule, kind) returns next {
      step.next < docks.size
        and docks.key_at(step.next) == next.dock
        and step.outcome < outcomes.size
        and outcomes[step.outcome].records(next.events)
    }
  }
}

proof fn steps_follow_line(
  stand: Stand,
  rule: Rule,
  docks: Set<Dock>,
  pattern: Pattern,
  line: Line,
) {
  require docks.size > 0, docks.key_at(0) == Dock {}, pattern.steps.size == docks.size
  require every state, row in pattern.steps {
    row.size == stand.parties.size
      and is_row_for(stand, rule, docks, pattern.outcomes, docks.key_at(state), row)
  }

  decreases line.kinds.size
  claim if scene_after(stand, rule, line.kinds) is some(scene) {
    pattern.state_after(line.kinds) is some(state)
      and state < docks.size
      and docks.key_at(state) == scene.dock
  }

  if line.kinds.size > 0 {
    steps_follow_line(stand, rule, docks, pattern, Line {
      kinds: line.kinds[..line.kinds.size - 1],
    })
  }
}

// Whether these two rows are the same, once each state in the first is replaced by its group.
spec fn is_grouped(row: [Step], groups: [Size], grouped: [Step]) -> Bool {
  grouped.size == row.size and every kind, step in row {
    groups.get(step.next) == grouped[kind].next and step.outcome == grouped[kind].outcome
  }
}

// Whether each of the first states has a group in `refined`, whose row is that state's.
spec fn are_grouped(
  steps: [List<Step>],
  groups: [Size],
  refined: [Size],
  rows: [List<Step>],
) -> Bool {
  refined.size <= steps.size
    and (refined.is_empty() or refined[0] == 0)
    and every state, group in refined {
      group < rows.size and is_grouped(steps[state], groups, rows[group])
    }
}

proof fn groups_follow_line(full: Pattern, merged: Pattern, groups: [Size], line: Line) {
  require groups.size == full.steps.size, are_grouped(full.steps, groups, groups, merged.steps)
  decreases line.kinds.size
  claim if full.state_after(line.kinds) is some(state) and state < groups.size {
    merged.state_after(line.kinds) == groups[state]
  }

  if line.kinds.size > 0 {
    groups_follow_line(full, merged, groups, Line { kinds: line.kinds[..line.kinds.size - 1] })
  }
}
