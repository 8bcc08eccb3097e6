// A taxi stand as its operator describes it: who comes, in what boats they leave, and the rules to
// compare.
import json { Json }
import unicode

pub type Positive = Int where 1 <= it, "must be 1 or more"
pub type Count = Int where 0 <= it, "can't be negative"
pub type Name = Text where is_printable(it), "can't be blank or have control characters"
pub type Hundredths = Decimal(2)
pub type Percent = Hundredths where 0 <= it <= 100, "must be from 0 to 100"

fn is_printable(name: Str) -> Bool {
  not name.is_blank() and not name.char_list().any(c => c.is_unsafe_to_print())
}

// A type of party. Its share is how often it comes, compared with the other types' shares.
pub data Party is Json {
  name: Name,
  people: Positive,
  bags: Count,
  share: Positive,
  allowed: OwnAllowance = OwnAllowance {},
}

pub data Boat is Json { name: Name, seats: Positive, bags: Count }

// Which party is called, if several could be. Of two that are as large, it's the earlier.
pub type Pick = first | largest

// Who may step ahead when the party at the front doesn't fit.
pub data Rule is Json {
  name: Name,
  window: Positive,       // how many parties are in view, counting the one at the front
  max_people: Positive?,  // no larger party is called forward
  max_passes: Count?,     // nobody steps ahead of a party that's been passed this many times
  pick: Pick = :first,
}

// What the operator will accept of a rule.
pub data Allowance is Json {
  passes: Count,      // the most times that any one party may be passed over
  percent: Percent?,  // the highest chance of being passed over that any type of party may have
}

// Each number that's given takes the place of the operator's, for one type of party.
pub data OwnAllowance is Json { passes: Count? = none, percent: Percent? = none }

// All of a stand's limits on being passed.
pub data Allowances {
  general: Allowance,       // the operator's
  own: List<OwnAllowance>,  // for each kind of party
}

// Returns the limits that apply to this kind of party.
pub fn Allowances.for_kind(self, kind: Size) -> Allowance {
  require kind < @own.size

  // A number of its own applies, stricter or looser, and the operator's only if it has none.
  claim result.passes == if @own[kind].passes is some(passes) { passes } else { @general.passes }
  claim result.percent
    == if @own[kind].percent is none { @general.percent } else { @own[kind].percent }

  own = @own[kind]
  Allowance { passes: own.passes else @general.passes, percent: own.percent else @general.percent }
}

// Returns the loosest limit on passes that applies to any kind of party.
pub fn Allowances.loosest_passes(self) -> Count {
  claim every kind in 0..@own.size { @for_kind(kind).passes <= result }
  claim any kind in 0..@own.size { @for_kind(kind).passes == result }

  List.filled_by(@own.size, kind => @for_kind(kind).passes).max()
    else panic("there's a type of party")
}

// Asks for every rule to be tried, with a window up to this one.
pub data Search is Json { window: Positive }

// The input file, before its parts have been checked against each other.
pub data Description is Json {
  parties: List<Party>,
  boats: List<Boat>,
  rules: List<Rule> = [],
  search: Search? = none,
  allowed: Allowance,
}

pub type Problem =
  | no_parties
  | no_boats
  | too_large(Party)
  | repeated_name(Text)
  | reserved_name(Text)
  | shares_overflow

pub fn Problem.message(self) -> Text {
  match self {
    :no_parties => "there has to be at least one type of party"
    :no_boats => "there has to be at least one boat"
    :too_large(party) => {
      people = party.people.with_noun("person", "people")
      bags = party.bags.with_noun("bag", "bags")
      "no boat can carry the party \"{party.name}\", of {people} with {bags}"
    }
    :repeated_name(name) | :reserved_name(name) => "the name \"{name}\" is already taken"
    :shares_overflow => "the shares add up to more than {Int.max_value()}"
  }
}

// The rule that the others are measured against.
pub const strict_order = Rule { name: "strict order", window: 1, max_people: none, max_passes: 0 }

// The name of each rule that a search finds begins with this.
pub const found_prefix = "found:"

pub type Stand {
  pub readonly parties: List<Party>,
  pub readonly boats: List<Boat>,  // They come in turn.
  pub readonly rules: List<Rule>,  // The first is strict order.
  pub readonly search: Search?,
  pub readonly allowed: Allowances,
}
  claim @parties.size > 0 and @boats.size > 0
  claim @rules.size > 0 and @rules[0] == strict_order
  claim @allowed.own.size == @parties.size
    and every kind, party in @parties { @allowed.own[kind] == party.allowed }
  claim every party in @parties {
    any boat in @boats { party.people <= boat.seats and party.bags <= boat.bags }
  }

// Whether two of these names differ only in case, or not at all.
spec fn has_repeat(names: [Name]) -> Bool {
  any later in 0..names.size {
    any earlier in 0..later {
      unicode.name_key(names[earlier]) == unicode.name_key(names[later])
    }
  }
}

spec fn Description.has_repeated_name(self) -> Bool {
  has_repeat(@parties.map(party => party.name))
    or has_repeat(@boats.map(boat => boat.name))
    or has_repeat(([strict_order] + @rules).map(rule => rule.name))
}

spec fn Description.has_reserved_name(self) -> Bool {
  @search is not none and any rule in @rules { unicode.name_key(rule.name).starts_with("found:") }
}

spec fn Description.is_valid(self) -> Bool {
  @parties.size > 0
    and @boats.size > 0
    and every party in @parties {
      any boat in @boats { party.people <= boat.seats and party.bags <= boat.bags }
    }
    and not @has_repeated_name()
    and not @has_reserved_name()
    and @parties.sum(party => party.share) <= Int.max_value()
}

pub fn Stand.new(description: Description) -> Stand {
  // Each valid stand is accepted, and any other is refused for a reason that's true of it.
  claim succeeds == description.is_valid()
  claim if fails Problem.no_parties { description.parties.is_empty() }
  claim if fails Problem.no_boats { description.boats.is_empty() }
  claim if fails Problem.repeated_name(_) { description.has_repeated_name() }
  claim if fails Problem.reserved_name(_) { description.has_reserved_name() }
  claim if fails Problem.shares_overflow {
    description.parties.sum(party => party.share) > Int.max_value()
  }

  // A party is only called too large if it's too large for each boat.
  claim if fails Problem.too_large(party) {
    description.parties.has(party)
      and every boat in description.boats { party.people > boat.seats or party.bags > boat.bags }
  }

  // No party is quietly left out, and no limit is changed.
  claim if succeeds {
    result.parties == description.parties
      and result.boats == description.boats
      and result.rules == [strict_order] + description.rules
      and result.search == description.search
      and result.allowed.general == description.allowed
  }

  Description { parties, boats, search, allowed: general, .. } = description
  if parties.is_empty() { fail Problem.no_parties }
  if boats.is_empty() { fail Problem.no_boats }
  if parties.first_where(party => not boats.any(boat => boat.can_carry(party))) is some(party) {
    fail Problem.too_large(party)
  }

  var rules: List<Rule> = [strict_order]
  rules.extend(description.rules)
  for names in [parties.map(p => p.name), boats.map(b => b.name), rules.map(r => r.name)] {
    if first_repeat(names) is some(name) { fail Problem.repeated_name(name) }
  }

  if first_reserved(description) is some(name) { fail Problem.reserved_name(name) }
  if parties.sum(party => i128(party.share)) > Int.max_value() { fail Problem.shares_overflow }
  allowed = Allowances { general, own: parties.map(party => party.allowed) }
  Stand { parties, boats, rules, search, allowed }
}

fn Boat.can_carry(self, party: Party) -> Bool { party.people <= @seats and party.bags <= @bags }

fn first_repeat(names: [Name]) -> Text? {
  claim (result is not none) == has_repeat(names)

  var seen = Set<Text>()
  for name in names {
    if not seen.add(unicode.name_key(name)) { return name }
  }

  none
}

fn first_reserved(description: Description) -> Text? {
  claim (result is not none) == description.has_reserved_name()

  if description.search is none { return none }
  for rule in description.rules {
    if unicode.name_key(rule.name).starts_with(found_prefix) { return rule.name }
  }

  none
}

pub fn read(source: [u8]) -> Stand {
  // It's the description as it was read that's judged, and the verdict is passed on unchanged.
  claim before Stand.new(judged) {
    any json.decode_strict<Description>(_) returned description { description == judged }
  }

  claim after json.decode_strict(_) returned _ { Stand.new called }
  claim succeeds == Stand.new returned _
  claim if succeeds {
    any Stand.new(_) returned accepted { accepted == result }
  }

  Stand.new(json.decode_strict<Description>(source))
}
