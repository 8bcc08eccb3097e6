// What the operator is told: the figures of each rule, and the rule to use.
import ./choice
import ./figures { Candidate, measure }
import ./lines { Line, is_worst_case, scene_after }
import ./room
import ./search
import ./stand { Count, Rule, Stand, strict_order }

// Whether every line is served under this rule, and nobody in it, boarded or still waiting, sees
// more parties step ahead than its type's own limit, or the operator's if the type has none.
pub spec fn passes_nobody_too_often(stand: Stand, rule: Rule) -> Bool {
  every line: Line {
    if line.is_for(stand) {
      scene_after(stand, rule, line.kinds) is some(scene) and every ticket, kind in line.kinds {
        scene.day.times_passed(ticket)
          <= (stand.parties[kind].allowed.passes else stand.allowed.general.passes)
      }
    }
  }
}

pub type Advice {
  pub readonly stand: Stand,
  pub readonly candidates: List<Candidate>,  // the stand's rules, and then the found ones
  pub readonly recommended: Size,            // a position in that list
}
  claim @recommended < @candidates.size and @stand.rules.size <= @candidates.size
  // Each of the stand's rules is there with its own figures, and so is all that the search found.
  claim every at, rule in @stand.rules {
    measure(@stand, rule) returns figures and @candidates[at] == Candidate { rule, figures }
  }
  claim search.find_rules(@stand, @candidates[..@stand.rules.size]) returns found
    and @candidates[@stand.rules.size..] == found
  // Under the recommended rule, nobody can be passed more often than their type's limit.
  claim passes_nobody_too_often(@stand, @candidates[@recommended].rule)
  // Each rule's figures are true, and a rule is only over the limit on passes if some line is.
  claim every candidate in @candidates { candidate.figures.are_true_of(@stand, candidate.rule) }
  claim every candidate in @candidates {
    passes_nobody_too_often(@stand, candidate.rule)
      == choice.are_few_enough(candidate.figures.most_passes, @stand.allowed)
  }
  // It's acceptable, and no acceptable rule leaves fewer empty seats.
  claim choice.is_best(@candidates[@recommended].figures, @candidates, @stand.allowed)
  claim choice.wins_ties(@recommended, @candidates, @stand.allowed)

// The stand's own rules, from strict order on.
pub fn Advice.listed(self) -> [Candidate] { @candidates[..@stand.rules.size] }

pub data TooLarge { rule: Rule }

pub fn TooLarge.message(self) -> Text {
  remedy = if @rule == strict_order {
    "fewer seats, fewer boats, fewer types of party or rounder shares"
  } else {
    "a smaller window, a lower max_passes or fewer types of party"
  }

  "the rule \"{@rule.name}\" is too large to solve: try {remedy}"
}

pub fn Advice.new(stand: Stand) -> Advice {
  claim if succeeds { result.stand == stand }

  // A stand is only refused for a rule that's too large, and it's the first such rule that's named.
  claim if fails TooLarge(refusal) {
    any at, rule in stand.rules {
      rule == refusal.rule
        and not measure(stand, rule) returns _
        and every earlier in stand.rules[..at] { measure(stand, earlier) returns _ }
    }
  }

  // The search only counts once each of those rules is solved.
  claim if fails search.TooLarge(_) {
    every rule in stand.rules { measure(stand, rule) returns _ }
  }

  // Asking for a search never loses the report if nobody could step ahead, or nobody may be passed.
  claim if fails search.TooLarge(_) {
    room.could_step_ahead(stand) and any party in stand.parties {
      (party.allowed.passes else stand.allowed.general.passes) > 0
    }
  }

  var candidates = List<Candidate>()
  for rule in stand.rules {
    figures = measure(stand, rule) catch _ { fail TooLarge { rule } }
    candidates.push(Candidate { rule, figures })
  }

  found = search.find_rules(stand, candidates)
  candidates.append(found)
  recommended = choice.best(candidates, stand.allowed) else panic("strict order passes nobody")
  prove every candidate in candidates {
    passes_nobody_too_often(stand, candidate.rule)
      == choice.are_few_enough(candidate.figures.most_passes, stand.allowed)
  } by {
    worst_case_decides(stand, candidate.rule, candidate.figures.most_passes)
  }

  Advice { stand, candidates, recommended }
}

proof fn worst_case_decides(stand: Stand, rule: Rule, most_passes: [Count]) {
  require is_worst_case(stand, rule, most_passes)
  claim if choice.are_few_enough(most_passes, stand.allowed) {
    passes_nobody_too_often(stand, rule)
  }

  claim if passes_nobody_too_often(stand, rule) {
    choice.are_few_enough(most_passes, stand.allowed)
  }
}
