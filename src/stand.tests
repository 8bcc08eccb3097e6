const example = `
  {
    "parties": [{"name": "couple", "people": 2, "bags": 3, "share": 1}],
    "boats": [{"name": "taxi", "seats": 2, "bags": 3}],
    "rules": [{"name": "next", "window": 2}],
    "allowed": {"passes": 1, "percent": 12.5}
  }
  `

// Returns why the example is refused after an edit, or none if it's accepted.
fn refusal(before: Str, after: Str) -> Text? {
  _ = read(example.replace(before, after)) catch e {
    return match e {
      Problem(problem) => problem.message()
      json.Error(error) => "{error}"
    }
  }

  none
}

test "a party that exactly fills a boat is accepted, and strict order comes first" {
  expect read(example).rules.map(rule => rule.name) == ["strict order", "next"]
}

test "a party with one person or one bag too many is rejected" {
  expect refusal(`"seats": 2`, `"seats": 1`)
    == `no boat can carry the party "couple", of 2 people with 3 bags`
  expect refusal(`"bags": 3, "share"`, `"bags": 4, "share"`)
    == `no boat can carry the party "couple", of 2 people with 4 bags`
}

test "a party needs its seats and its luggage room on the same boat" {
  taxi = `{"name": "taxi", "seats": 2, "bags": 3}`
  lopsided = `{"name": "a", "seats": 9, "bags": 2}, {"name": "b", "seats": 1, "bags": 9}`
  expect refusal(taxi, lopsided) == `no boat can carry the party "couple", of 2 people with 3 bags`
  expect refusal(taxi, "{lopsided}, {taxi}") is none
}

test "empty lists, repeated names and shares that overflow are rejected" {
  couple = `{"name": "couple", "people": 2, "bags": 3, "share": 1}`
  crowd = `{"name": "crowd", "people": 1, "bags": 0, "share": 9223372036854775807}`
  expect refusal(couple, "") == "there has to be at least one type of party"
  expect refusal(`{"name": "taxi", "seats": 2, "bags": 3}`, "")
    == "there has to be at least one boat"
  expect refusal(couple, "{couple}, {couple}") == `the name "couple" is already taken`
  expect refusal(`"next"`, `"Strict Order"`) == `the name "Strict Order" is already taken`
  expect refusal(couple, "{couple}, {crowd}")
    == "the shares add up to more than 9223372036854775807"
}

test "a name that only looks like another is a different name" {
  expect refusal(`"next"`, `"strict order\u200b"`) is none
}

test "a name that begins like a found rule's is only taken if there's a search" {
  name = each("found:", "Found: mine", "FOUND:x", " found: mine")
  listed = `"rules": [{"name": "next"`
  renamed = listed.replace("next", name)
  expect refusal(listed, renamed) is none
  expect refusal(listed, `"search": {"window": 1}, ` + renamed)
    == "the name \"{name}\" is already taken"
}

test "a search takes no other names" {
  searching = example.replace(`"allowed"`, `"search": {"window": 2}, "allowed"`)
  expect read(searching.replace("next", each("found", "found it", "not found: x"))) succeeds
  expect read(searching.replace(each("couple", "taxi"), "found: x")) succeeds
}

test "a search needs a whole window of 1 or more, and nothing else" {
  expect refusal(`"allowed"`, `"search": {"window": 0}, "allowed"`)
    == `"search.window": must be 1 or more`
  search = each(`{}`, `{"window": 2.5}`, `{"window": 2, "pick": "first"}`)
  expect (refusal(`"allowed"`, "\"search\": {search}, \"allowed\"") else "").contains("search")
}

test "a name may be in two lists, and the shares may add up to the largest Int" {
  expect refusal(`"taxi"`, `"couple"`) is none
  expect refusal(`"next"`, `"taxi"`) is none
  expect refusal(`"share": 1`, `"share": 9223372036854775807`) is none
}

test "each field is read into its own place" {
  stand = read(`
    {
      "parties": [{"name": "a", "people": 1, "bags": 2, "share": 3}],
      "boats": [{"name": "b", "seats": 4, "bags": 5}],
      "rules": [{"name": "c", "window": 6, "max_people": 7, "max_passes": 8, "pick": "largest"}],
      "search": {"window": 11},
      "allowed": {"passes": 9, "percent": 10.25}
    }
    `)
  expect stand.parties == [Party { name: "a", people: 1, bags: 2, share: 3 }]
  expect stand.boats == [Boat { name: "b", seats: 4, bags: 5 }]
  expect stand.rules[1]
    == Rule { name: "c", window: 6, max_people: 7, max_passes: 8, pick: :largest }
  expect stand.search == Search { window: 11 }
  expect stand.allowed.general == Allowance { passes: 9, percent: 10.25 }
}

test "the limit on passes can't be left out or given twice" {
  expect (refusal(`"passes": 1,`, each("", `"passes": 1, "passes": 9,`)) else "").contains("passes")
}

test "a number out of range or a misspelled limit is rejected, with its place" {
  expect refusal(`"people": 2`, `"people": 0`) == `"parties[0].people": must be 1 or more`
  expect refusal(`"passes": 1`, `"passes": -1`) == `"allowed.passes": can't be negative`
  expect refusal("12.5", "100.01") == `"allowed.percent": must be from 0 to 100`
  expect (refusal("12.5", "12.555") else "").starts_with(`"allowed.percent"`)
  expect (refusal(`"window": 2`, `"window": 2, "max_pases": 1`) else "").contains("max_pases")
}

// The example's party, with this as its `allowed`.
fn share_and_own(allowed: Str) -> Text { `"share": 1, "allowed": ` + allowed }

test "a type of party may have either limit of its own, both or neither" {
  (allowed, expected) = each(
    (`{"passes": 5, "percent": 50.25}`, OwnAllowance { passes: 5, percent: 50.25 }),
    (`{"passes": 0}`, OwnAllowance { passes: 0 }),
    (`{"percent": 0}`, OwnAllowance { percent: 0 }),
    (`{"passes": null, "percent": null}`, OwnAllowance {}),
    (`{}`, read(example).parties[0].allowed),
  )
  expect read(example.replace(`"share": 1`, share_and_own(allowed))).parties[0].allowed == expected
}

test "a type's own limits are checked as the operator's are" {
  expect refusal(`"share": 1`, share_and_own(`{"passes": -1}`))
    == `"parties[0].allowed.passes": can't be negative`
  expect refusal(`"share": 1`, share_and_own(each(`{"percent": 100.01}`, `{"percent": -1}`)))
    == `"parties[0].allowed.percent": must be from 0 to 100`
}

test "a type's own limit can't be misspelled, too fine or given twice" {
  wrong =
    each(`{"pases": 1}`, `{"passes": 1.5}`, `{"percent": 1.555}`, `{"passes": 1, "passes": 9}`)
  expect (refusal(`"share": 1`, share_and_own(wrong)) else "").starts_with(`"parties[0].allowed`)
}

test "the operator's limit on passes is needed even if each type has its own" {
  own = example.replace(`"share": 1`, share_and_own(`{"passes": 5}`))
  expect read(own.replace(`"passes": 1,`, "")) fails json.Error { .. }
}

test "a name can't be blank, or break the report's lines" {
  expect refusal(`"taxi"`, each(`" "`, `"a\nb"`, `"\u001b[2J"`))
    == `"boats[0].name": can't be blank or have control characters`
}

test "damaged input is read or refused, without a panic" (position: u16, new_byte: u8?) {
  var input = copy example.bytes
  index = Int(position) % input.size
  if new_byte is some(byte) { input[index] = byte } else { input.truncate(index) }
  _ = read(input) catch _ {}
}
