// The lemmas behind walk.stet's claims.
part of walk

pub spec fn can_happen(stand: Stand, rule: Rule, dock: Dock) -> Bool {
  any line: Line {
    scene_after(stand, rule, line.kinds) is some(scene) and scene.dock == dock
  }
}

// Whether some line leads to this dock, and passes nobody more than the most for its kind.
spec fn can_happen_within(stand: Stand, rule: Rule, dock: Dock, most_passes: [Count]) -> Bool {
  any line: Line {
    scene_after(stand, rule, line.kinds) is some(scene)
      and scene.dock == dock
      and scene.day.is_within(most_passes)
  }
}

spec fn can_all_happen(stand: Stand, rule: Rule, parties: [Waiting], most_passes: [Count]) -> Bool {
  every party in parties {
    can_be_passed(stand, rule, party.kind, party.passes)
      and can_be_passed_within(stand, rule, party.kind, party.passes, most_passes)
  }
}

spec fn arrival_can_happen(stand: Stand, rule: Rule, next: Arrival, most_passes: [Count]) -> Bool {
  can_happen_within(stand, rule, next.dock, most_passes)
    and can_all_happen(stand, rule, next.dock.line, most_passes)
    and can_all_happen(stand, rule, next.events.boarded, most_passes)
}

// The line that leads to a dock, with one more party, leads to whatever follows that dock.
proof fn line_extends(
  stand: Stand,
  rule: Rule,
  dock: Dock,
  kind: Size,
  next: Arrival,
  most_passes: [Count],
) {
  require dock.is_sound(stand, rule), kind < stand.parties.size
  require can_happen_within(stand, rule, dock, most_passes)
  require dock.after(stand, rule, kind) returns _, dock.after(stand, rule, kind) == next
  require are_within(next.events.boarded, most_passes), are_within(next.dock.line, most_passes)
  claim arrival_can_happen(stand, rule, next, most_passes)

  prove every line: Line {
    if scene_after(stand, rule, line.kinds) is some(before)
        and before.dock == dock
        and before.day.is_within(most_passes) {
      arrival_can_happen(stand, rule, next, most_passes)
    }
  } by {
    if scene_after(stand, rule, line.kinds) is some(before) {
      longer = Line { kinds: line.kinds + [kind] }
      day = before.day.after_joining(kind).after_moves(next.events.moves)
      prove scene_after(stand, rule, longer.kinds) == Scene { dock: next.dock, day }
      stays_covered(stand, most_passes, before.day, day, next)

      prove can_all_happen(stand, rule, next.events.boarded, most_passes)
    }
  }
}

proof fn higher_counts_still_hold(
  stand: Stand,
  rule: Rule,
  dock: Dock,
  low: [Count],
  high: [Count],
) {
  require can_happen_within(stand, rule, dock, low), low.size == high.size
  require every kind, most in low { most <= high[kind] }
  claim can_happen_within(stand, rule, dock, high)
}

proof fn walk_covers_line(stand: Stand, rule: Rule, walk: Walk, line: Line) {
  require walk.is_sound(stand, rule), walk.is_finished(), line.is_for(stand)
  decreases line.kinds.size
  claim scene_after(stand, rule, line.kinds) is some(scene) and walk.docks.has(scene.dock)
  claim line.stays_within(stand, rule, walk.most_passes)

  if line.kinds.last() is some(kind) {
    shorter = Line { kinds: line.kinds[..line.kinds.size - 1] }
    walk_covers_line(stand, rule, walk, shorter)
    if scene_after(stand, rule, shorter.kinds) is some(before)
        and walk.docks.position(before.dock) is some(state) {
      prove walk.has_followed(stand, rule, walk.docks.key_at(state), stand.parties.size)
      prove walk.docks.key_at(state) == before.dock
      prove kind < stand.parties.size
      prove before.dock.after(stand, rule, kind) returns _
      if before.dock.after(stand, rule, kind) returns next {
        day = before.day.after_joining(kind).after_moves(next.events.moves)
        stays_covered(stand, walk.most_passes, before.day, day, next)
      }
    }
  }
}

// Each party boarded earlier, has just boarded, or is still waiting.
proof fn stays_covered(stand: Stand, most_passes: [Count], before: Day, day: Day, next: Arrival) {
  require before.accounts_for_everyone(), before.kinds.is_prefix_of(day.kinds)
  require before.is_within(most_passes)
  require next.dock.agrees_with(stand, day), next.events.agree_with(stand, before, day)
  require are_within(next.events.boarded, most_passes), are_within(next.dock.line, most_passes)
  claim day.is_within(most_passes)
}
