// What holds of every line that could form, however long. It's only for claims, and is never built.
import ./day { Day }
import ./dock { Dock }
import ./stand { Count, Rule, Stand }

pub spec data Scene { dock: Dock, day: Day }

// Where things stand once these kinds of party have come, in this order, to an empty dock. It's
// none if one of them isn't a kind that the stand has, or if `after` doesn't return.
pub spec fn scene_after(stand: Stand, rule: Rule, kinds: [Size]) -> Scene? {
  claim if result is not none {
    every kind in kinds { kind < stand.parties.size }
  }

  // Nobody is lost, no boat is overloaded and every count is true, all day long.
  claim if result is some(scene) {
    scene.day.kinds == kinds
      and scene.dock.is_sound(stand, rule)
      and scene.dock.agrees_with(stand, scene.day)
  }

  kind = kinds.last() else return Scene { dock: Dock {}, day: Day {} }
  before = try scene_after(stand, rule, kinds[..kinds.size - 1])
  if kind < stand.parties.size and before.dock.after(stand, rule, kind) returns next {
    return Scene {
      dock: next.dock,
      day: before.day.after_joining(kind).after_moves(next.events.moves),
    }
  }

  none
}

// Any line of parties, by their kinds. It may be longer than a real list could be.
pub spec data Line { kinds: List<Size> }

pub spec fn Line.is_for(self, stand: Stand) -> Bool {
  every kind in @kinds { kind < stand.parties.size }
}

// Whether this line is served, and no party in it is passed more than the most for its kind. That
// includes the parties that are still waiting.
pub spec fn Line.stays_within(self, stand: Stand, rule: Rule, most_passes: [Count]) -> Bool {
  scene_after(stand, rule, @kinds) is some(scene) and scene.day.is_within(most_passes)
}

// Whether some line has a party of this kind that's passed exactly this many times.
pub spec fn can_be_passed(stand: Stand, rule: Rule, kind: Size, times: Int) -> Bool {
  any line: Line {
    scene_after(stand, rule, line.kinds) is some(scene) and any ticket in 0..line.kinds.size {
      line.kinds[ticket] == kind and scene.day.times_passed(ticket) == times
    }
  }
}

// The same, in a line where nobody is passed more than the most for its kind.
pub spec fn can_be_passed_within(
  stand: Stand,
  rule: Rule,
  kind: Size,
  times: Int,
  most_passes: [Count],
) -> Bool {
  any line: Line {
    scene_after(stand, rule, line.kinds) is some(scene)
      and scene.day.is_within(most_passes)
      and any ticket in 0..line.kinds.size {
        line.kinds[ticket] == kind and scene.day.times_passed(ticket) == times
      }
  }
}

pub spec fn bounds_every_line(stand: Stand, rule: Rule, most_passes: [Count]) -> Bool {
  every line: Line {
    if line.is_for(stand) { line.stays_within(stand, rule, most_passes) }
  }
}

pub spec fn are_reached(stand: Stand, rule: Rule, most_passes: [Count]) -> Bool {
  every kind, most in most_passes { most == 0 or can_be_passed(stand, rule, kind, most) }
}

// No line is worse than this for any kind of party, and for each kind, some line is as bad.
pub spec fn is_worst_case(stand: Stand, rule: Rule, most_passes: [Count]) -> Bool {
  most_passes.size == stand.parties.size
    and bounds_every_line(stand, rule, most_passes)
    and are_reached(stand, rule, most_passes)
}

// Whether some line has a party that's passed more often than its type's limit, though nobody in
// that line is passed more than the most for its kind.
pub spec fn breaks_limit_within(stand: Stand, rule: Rule, most_passes: [Count]) -> Bool {
  any line: Line {
    scene_after(stand, rule, line.kinds) is some(scene)
      and scene.day.is_within(most_passes)
      and any ticket, kind in line.kinds {
        scene.day.times_passed(ticket)
          > (stand.parties[kind].allowed.passes else stand.allowed.general.passes)
      }
  }
}
