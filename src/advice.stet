// What the operator is told: the figures of each rule, and the rule to use.
import ./choice
import ./figures { Figures, measure }
import ./lines { Line, is_worst_case, scene_after }
import ./room
import ./search { Found }
import ./stand { Count, Rule, Stand, strict_order }

// Whether every line is served under this rule, and nobody in it, boarded or still waiting, sees
// more parties step ahead than its type's own limit, or the operator's if the type has none.
pub spec fn passes_nobody_too_often(stand: Stand, rule: Rule) -> Bool {
  every line: Line {
    if line.is_for(stand) {
      scene_after(stand, rule, line.kinds) is some(scene) and every ticket, kind in line.kinds {
        scene.day.times_passed(ticket)
          <= (stand.parties[kind].allowed.passes else stand.allowed.general.passes)
      }
    }
  }
}

// Whether these are all of the rules and figures from that position on.
spec fn are_last(found: [Found], start: Size, rules: [Rule], figures: [Figures]) -> Bool {
  rules.size == start + found.size and figures.size == rules.size and every i, tried in found {
    rules[start + i] == tried.rule and figures[start + i] == tried.figures
  }
}

pub type Advice {
  pub readonly stand: Stand,
  pub readonly rules: List<Rule>,  // the stand's, from strict order on, and then the found ones
  pub readonly figures: List<Figures>,  // for each of those
  pub readonly recommended: Size,
}
  claim @recommended < @figures.size and @figures.size == @rules.size
  claim @stand.rules.is_prefix_of(@rules)
  // Every rule that the search found is among them.
  claim search.find_rules(@stand, @figures[..@stand.rules.size]) returns found
    and are_last(found, @stand.rules.size, @rules, @figures)
  // Under the recommended rule, nobody can be passed more often than their type's limit.
  claim passes_nobody_too_often(@stand, @rules[@recommended])
  // Each rule has its own figures, and a rule is only over the limit on passes if some line is.
  claim every at, rule in @stand.rules { measure(@stand, rule) returns own and @figures[at] == own }
  claim every at, rule in @rules { @figures[at].are_true_of(@stand, rule) }
  claim every at, rule in @rules {
    passes_nobody_too_often(@stand, rule)
      == choice.are_few_enough(@figures[at].most_passes, @stand.allowed)
  }
  // It's acceptable, and no acceptable rule leaves fewer empty seats.
  claim choice.is_best(@figures[@recommended], @figures, @stand.allowed)
  claim choice.wins_ties(@recommended, @figures, @stand.allowed)

pub data TooLarge { rule: Rule }

pub fn TooLarge.message(self) -> Text {
  remedy = if @rule == strict_order {
    "fewer seats, fewer boats, fewer types of party or rounder shares"
  } else {
    "a smaller window, a lower max_passes or fewer types of party"
  }

  "the rule \"{@rule.name}\" is too large to solve: try {remedy}"
}

pub fn Advice.new(stand: Stand) -> Advice {
  claim if succeeds { result.stand == stand }

  // A stand is only refused for a rule that's too large, and it's the first such rule that's named.
  claim if fails TooLarge(refusal) {
    any at, rule in stand.rules {
      rule == refusal.rule
        and not measure(stand, rule) returns _
        and every earlier in stand.rules[..at] { measure(stand, earlier) returns _ }
    }
  }

  // The search only counts once each of those rules is solved.
  claim if fails search.TooLarge(_) {
    every rule in stand.rules { measure(stand, rule) returns _ }
  }

  // Asking for a search never loses the report if nobody could step ahead, or nobody may be passed.
  claim if fails search.TooLarge(_) {
    room.could_step_ahead(stand) and any party in stand.parties {
      (party.allowed.passes else stand.allowed.general.passes) > 0
    }
  }

  var rules = copy stand.rules, figures = List<Figures>()
  for rule in stand.rules {
    figures.push(measure(stand, rule) catch _ { fail TooLarge { rule } })
  }

  spec listed = figures
  found = search.find_rules(stand, figures)
  for done, tried in found {
    invariant are_last(found[..done], stand.rules.size, rules, figures)
    invariant figures[..stand.rules.size] == listed
    invariant rules.size == figures.size and stand.rules.is_prefix_of(rules)
    invariant every at, rule in stand.rules {
      measure(stand, rule) returns own and figures[at] == own
    }

    invariant every at, rule in rules { figures[at].are_true_of(stand, rule) }

    rules.push(tried.rule)
    figures.push(tried.figures)
  }

  recommended = choice.best(figures, stand.allowed) else panic("strict order passes nobody")
  prove every at, rule in rules {
    passes_nobody_too_often(stand, rule)
      == choice.are_few_enough(figures[at].most_passes, stand.allowed)
  } by {
    worst_case_decides(stand, rule, figures[at].most_passes)
  }

  Advice { stand, rules, figures, recommended }
}

proof fn worst_case_decides(stand: Stand, rule: Rule, most_passes: [Count]) {
  require is_worst_case(stand, rule, most_passes)
  claim if choice.are_few_enough(most_passes, stand.allowed) {
    passes_nobody_too_often(stand, rule)
  }

  claim if passes_nobody_too_often(stand, rule) {
    choice.are_few_enough(most_passes, stand.allowed)
  }
}
