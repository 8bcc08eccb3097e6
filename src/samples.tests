// Small stands for the other tests, written by hand or generated.
import ./budget { Budget }
import ./figures { Candidate, Figures }
import ./fraction { Fraction }
import ./pattern { Pattern }
import ./stand {
  Allowance, Allowances, Boat, Description, Hundredths, OwnAllowance, Party, Pick, Rule, Search,
  Stand,
}
import ./walk

// Parties are (people, bags, share), and boats are (seats, bags).
pub fn stand_of(parties: [(Int, Int, Int)], boats: [(Int, Int)]) -> Stand {
  Stand.new(Description {
    parties: List.filled_by(parties.size, i => {
      (people, bags, share) = parties[i]
      Party { name: "party {i}", people, bags, share }
    }),
    boats: List.filled_by(boats.size, i => Boat {
      name: "boat {i}",
      seats: boats[i].0,
      bags: boats[i].1,
    }),
    rules: [],
    allowed: Allowance { passes: 0, percent: none },
  }) catch _ {
    panic("the sample isn't a valid stand")
  }
}

pub fn rule_of(
  window: Int,
  max_people: Int? = none,
  max_passes: Int? = none,
  pick: Pick = :first,
) -> Rule {
  Rule { name: "rule", window, max_people, max_passes, pick }
}

pub type UpToThree = Int where 0 <= it <= 3
pub type OneToThree = Int where 1 <= it <= 3
pub type TwoOrThree = Int where 2 <= it <= 3
pub type OneToFour = Int where 1 <= it <= 4

pub data SampleParty { people: OneToFour, bags: UpToThree, share: OneToFour }
pub data SampleBoat { seats: OneToFour, bags: UpToThree }

// A generated stand and rule. The main boat is given as what it has beyond the largest party's
// needs, so the stand is always valid. The other boat may be too small for anyone.
pub data Sample {
  parties: (SampleParty, SampleParty?, SampleParty?),
  spare_seats: UpToThree,
  spare_bags: UpToThree,
  other_boat: SampleBoat?,
  is_other_boat_first: Bool,
  window: OneToFour,
  max_people: OneToFour?,
  max_passes: UpToThree?,
  pick: Pick,
}

// Its boats are listed once for each round.
pub fn Sample.stand(self, rounds: Size = 1) -> Stand {
  var parties: List<SampleParty> = [@parties.0]
  if @parties.1 is some(party) { parties.push(party) }
  if @parties.2 is some(party) { parties.push(party) }

  seats = parties.map(party => party.people).max() else panic("there's a party")
  bags = parties.map(party => party.bags).max() else panic("there's a party")
  var boats: List<(Int, Int)> = [(seats + @spare_seats, bags + @spare_bags)]
  if @other_boat is some(boat) { boats.push((boat.seats, boat.bags)) }
  if @is_other_boat_first { boats.reverse() }

  stand_of(
    parties.map(party => (Int(party.people), Int(party.bags), Int(party.share))),
    List.filled_by(rounds * boats.size, i => boats[i % boats.size]),
  )
}

pub fn Sample.rule(self) -> Rule { rule_of(@window, @max_people, @max_passes, @pick) }

// The same parties and boats, with these rules to compare.
pub fn with_rules(
  taxis: Stand,
  rules: [Rule],
  allowed: Allowance,
  search_window: Int? = none,
) -> Stand {
  Stand.new(Description {
    parties: taxis.parties,
    boats: taxis.boats,
    rules: List.filled_by(rules.size, i => Rule { ..rules[i], name: "rule {i + 1}" }),
    search: search_window.map(window => Search { window }),
    allowed,
  }) catch _ {
    panic("the sample isn't a valid stand")
  }
}

// The same stand, but each type of party has these limits of its own. Any more are ignored.
pub fn with_own(taxis: Stand, own: [OwnAllowance]) -> Stand {
  Stand.new(Description {
    parties: List.filled_by(taxis.parties.size, i => Party { ..taxis.parties[i], allowed: own[i] }),
    boats: taxis.boats,
    rules: taxis.rules[1..],
    search: taxis.search,
    allowed: taxis.allowed.general,
  }) catch _ {
    panic("the sample isn't a valid stand")
  }
}

pub type UpToHundred = Int where 0 <= it <= 100
pub data SampleAllowance { passes: UpToThree?, percent: UpToHundred? }

// Generated limits for each of a sample's types of party. Often none of them has any.
pub data SampleOwn { types: [SampleAllowance; 3]? }

pub fn SampleOwn.list(self) -> List<OwnAllowance> {
  types = @types else return List.filled(3, OwnAllowance {})
  types.map(own => OwnAllowance {
    passes: own.passes,
    percent: own.percent.map(whole => Hundredths(whole)),
  })
}

// The limits for two kinds of party, of which only the second may have its own.
pub fn for_two(general: Allowance, second: OwnAllowance = OwnAllowance {}) -> Allowances {
  Allowances { general, own: [OwnAllowance {}, second] }
}

// Made-up figures for a rule that never passes the first kind of party, and passes the second as
// given.
pub fn figures_of(
  empty_seats: Fraction,
  passes: Int,
  chance: Fraction = fraction.of(1, 8),
) -> Figures {
  Figures {
    empty_seats,
    empty_seats_by_boat: [empty_seats],
    seats_filled: fraction.of(0),
    leaving_full: fraction.of(0),
    spare_bags: fraction.of(0),
    chance_passed: [fraction.of(0), chance],
    most_passes: [0, passes],
  }
}

// For the code that only looks at the figures.
pub fn candidates_with(all_figures: [Figures]) -> List<Candidate> {
  all_figures.map(figures => Candidate { rule: rule_of(1), figures })
}

pub fn merged(full: Pattern) -> Pattern {
  var budget = Budget()
  full.merged(edit budget)
}

pub fn pattern_of(taxis: Stand, rule: Rule) -> Pattern {
  var budget = Budget()
  Pattern(taxis, rule, walk.follow_every_line(taxis, rule, edit budget), edit budget)
}
