// Trying every rule that the operator could write, with a window up to the search's.
//
// There's no end to those rules, but most are left out, since each acts like one that wins the tie.
// - A `max_people` acts like the largest size of party that's within it, and none like the largest
//   of all. If no party is that small, it's strict order, as is a `max_passes` of 0.
// - Once a `max_passes` is never reached, a higher one or none changes nothing.
// - A `max_passes` that's over the loosest limit of any type, or none, is only acceptable if nobody
//   is passed beyond that limit anyway. Then it acts like the limit itself.
// - If nobody could ever step ahead, every rule is strict order.
//
// dock.stet proves these for one move at a time: the first three by
// `unreached_numbers_change_no_move`, and the last by `only_the_front_boards`. That whole rules are
// then alike is tested, in advice.tests and search.tests.
//
// No row of a table could have a rule that passes some type too often, so a rule is dropped at the
// first line that does. A higher `max_passes` may still be acceptable, since it serves that line in
// another way. But if nobody in the line had reached `max_passes`, all higher ones are dropped too.
import ./budget { Budget }
import ./choice { are_few_enough, first_passed_too_often }
import ./figures { Candidate, Figures, solve }
import ./lines { breaks_limit_within }
import ./walk { Walk }
import ./room { could_step_ahead }
import ./stand { Count, Pick, Positive, Rule, Stand, found_prefix }
import ./tradeoff { Workload }

// A rule that passed some type too often, with each kind's count in the lines that were followed.
data Dropped { rule: Rule, most_passes: List<Count> }

type Trial = kept(Candidate) | dropped(Dropped)

fn Trial.most_passes(self) -> [Count] {
  match self {
    :kept(kept) => kept.figures.most_passes
    :dropped(dropped) => dropped.most_passes
  }
}

pub spec fn are_true(found: [Candidate], stand: Stand) -> Bool {
  every tried in found { tried.figures.are_true_of(stand, tried.rule) }
}

spec fn have_allowed_worst_cases(found: [Candidate], stand: Stand) -> Bool {
  every tried in found { are_few_enough(tried.figures.most_passes, stand.allowed) }
}

// Whether this is the rule with those numbers, or only has a lower `max_passes` that none of these
// counts reaches.
spec fn stands_for(
  rule: Rule,
  most_passes: [Count],
  window: Int,
  pick: Pick,
  people: Int,
  passes: Int,
) -> Bool {
  rule.window == window
    and rule.pick == pick
    and rule.max_people is some(own_people)
    and own_people == people
    and rule.max_passes is some(own)
    and (own == passes or own < passes and every most in most_passes { most < own })
}

// Whether some line shows that the rule with those numbers passes a party too often.
spec fn is_ruled_out(stand: Stand, window: Int, pick: Pick, people: Int, passes: Int) -> Bool {
  any dropped: Dropped {
    breaks_limit_within(stand, dropped.rule, dropped.most_passes)
      and stands_for(dropped.rule, dropped.most_passes, window, pick, people, passes)
  }
}

spec fn has_each_max_passes(
  found: [Candidate],
  stand: Stand,
  window: Int,
  pick: Pick,
  people: Int,
) -> Bool {
  every passes in 1..=stand.allowed.loosest_passes() {
    is_ruled_out(stand, window, pick, people, passes) or any tried in found {
      stands_for(tried.rule, tried.figures.most_passes, window, pick, people, passes)
    }
  }
}

spec fn has_window(found: [Candidate], stand: Stand, window: Int) -> Bool {
  every party in stand.parties {
    has_each_max_passes(found, stand, window, :first, party.people)
      and has_each_max_passes(found, stand, window, :largest, party.people)
  }
}

proof fn more_rules_cover_as_much(
  found: [Candidate],
  more: [Candidate],
  stand: Stand,
  window: Int,
) {
  claim if has_window(found, stand, window) or has_window(more, stand, window) {
    has_window(found + more, stand, window)
  }
}

pub data TooLarge {
  largest_window: Positive?,  // of 2 or more, that a search could have and be solved
}

fn too_large_at(window: Positive) -> TooLarge {
  TooLarge { largest_window: if window > 2 { window - 1 } else { none } }
}

pub fn TooLarge.message(self) -> Text {
  remedy = if @largest_window is some(window) {
    "the largest search window that would be solved is {window}"
  } else {
    "try a lower limit on passes or fewer types of party"
  }

  "the search is too large to solve: {remedy}"
}

// Returns the rules in the order that wins ties. The budget is for all of them together, and leaves
// enough to compare them with each other and with the listed rules.
pub fn find_rules(stand: Stand, listed: [Candidate], budget: Budget = Budget()) -> List<Candidate> {
  claim if succeeds { are_true(result, stand) }

  // No row of a table could have a rule that passes some type too often, so none is solved.
  claim if succeeds { have_allowed_worst_cases(result, stand) }

  // Nothing is left out but what the top of this file lists, so a search is never cut short.
  claim if succeeds and stand.search is some(search) and could_step_ahead(stand) {
    every window in 2..=search.window { has_window(result, stand, window) }
  }

  claim if stand.search is none { succeeds and result.is_empty() }

  // However small the budget, a search isn't refused if there's nothing for it to find.
  claim if not could_step_ahead(stand) or stand.allowed.loosest_passes() == 0 { succeeds }

  var found = List<Candidate>(), left = budget, comparing = Workload()
  search = stand.search else return found

  // Each acceptable rule is then strict order, so a table has one row. Filling that takes less than
  // each listed rule has already paid for its own figures.
  if stand.allowed.loosest_passes() == 0 or not room.lets_anyone_ahead(stand) { return found }

  for candidate in listed { comparing.add(candidate.figures, stand.allowed) }
  if comparing.steps() > left.steps { fail too_large_at(1) }

  // What a window costs doesn't depend on the ones after it, so a search that stopped at the last
  // one to be paid for would be solved.
  for window in 2..=search.window {
    invariant every done in 2..window { has_window(found, stand, done) }

    latest = try_window(stand, window, edit left) catch _ { fail too_large_at(window) }
    for tried in latest { comparing.add(tried.figures, stand.allowed) }
    if comparing.steps() > left.steps { fail too_large_at(window) }

    prove every done in 2..=window { has_window(found + latest, stand, done) } by {
      more_rules_cover_as_much(found, latest, stand, done)
    }

    found.append(latest)
  }

  found
}

fn try_window(stand: Stand, window: Positive, edit budget: Budget) -> List<Candidate> {
  claim if succeeds {
    are_true(result, stand)
      and have_allowed_worst_cases(result, stand)
      and has_window(result, stand, window)
  }

  var sizes = stand.parties.map(party => party.people).sorted(), found = List<Candidate>()
  sizes.dedup()
  for done, pick in Pick.all {
    for max_people in sizes {
      invariant every earlier in Pick.all[..done] {
        every people in sizes { has_each_max_passes(found, stand, window, earlier, people) }
      }

      found.append(try_each_max_passes(stand, window, pick, max_people, edit budget))
    }
  }

  found
}

fn try_each_max_passes(
  stand: Stand,
  window: Positive,
  pick: Pick,
  max_people: Positive,
  edit budget: Budget,
) -> List<Candidate> {
  claim if succeeds {
    are_true(result, stand)
      and have_allowed_worst_cases(result, stand)
      and has_each_max_passes(result, stand, window, pick, max_people)
  }

  var found = List<Candidate>()
  for max_passes in 1..=stand.allowed.loosest_passes() {
    name = "{found_prefix} window {window}, {pick.name}, max_people {max_people}, "
      + "max_passes {max_passes}"
    rule = Rule { name, window, max_people, max_passes, pick }
    room_before = budget.bytes
    budget.spend(steps: steps_to_begin)
    trial = try_rule(stand, rule, edit budget)

    // A rule's tables are gone by now, so only its figures take room from the next rule.
    budget.free_to(room_before)
    if trial is :kept(kept) {
      budget.spend(bytes: bytes_for_candidate(kept.figures))
      found.push(kept)
    }

    if trial.most_passes().all(most => most < max_passes) { break }
  }

  found
}

// This covers finding a prime, which is too little for one rule's own budget to count.
const steps_to_begin = 300_000

// Solves the rule, unless a line passes some type too often. It stops at the first that does.
//
// A lower limit on passes drops a rule no later, and with no higher counts. So it never adds work.
fn try_rule(stand: Stand, rule: Rule, edit budget: Budget) -> Trial {
  claim if succeeds {
    match result {
      :kept(kept) => kept.rule == rule
        and kept.figures.are_true_of(stand, rule)
        and are_few_enough(kept.figures.most_passes, stand.allowed)
      :dropped(dropped) =>
        dropped.rule == rule and breaks_limit_within(stand, rule, dropped.most_passes)
    }
  }

  var walk = Walk(stand, rule)
  while not walk.is_finished() {
    invariant walk.is_sound(stand, rule) and are_few_enough(walk.most_passes, stand.allowed)

    is_worse = walk.advance(stand, rule, edit budget)
    if is_worse and first_passed_too_often(walk.most_passes, stand.allowed) is not none {
      return :dropped(Dropped { rule, most_passes: walk.most_passes })
    }
  }

  :kept(Candidate { rule, figures: solve(stand, rule, walk, edit budget) })
}

// These are round numbers on the high side.
// - 1,000 is for the record itself, its four totals and its name, in a list that has spare room.
// - 200 is for each fraction in a list, with the two allocations for its digits.
// - 32 is for a word of both numerator and denominator, and as much again that may be unused.
fn bytes_for_candidate(figures: Figures) -> i128 {
  totals = [figures.empty_seats, figures.seats_filled, figures.leaving_full, figures.spare_bags]
  words = totals.sum(total => total.words())
    + figures.empty_seats_by_boat.sum(seats => seats.words())
    + figures.chance_passed.sum(chance => chance.words())
  1_000 + 200 * (figures.empty_seats_by_boat.size + figures.chance_passed.size) + 32 * words
}
