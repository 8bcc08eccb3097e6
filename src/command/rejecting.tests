// Descriptions that are rejected. stand.tests has more of the faults.
import server/scenarios
import ./inputs { Input, error_on }

with scenarios

test "a party that's too large is rejected, and nothing is reported" {
  expect error_on(Input { parties: [("solo", 1, 0, 1), ("couple", 3, 0, 1)] })
    == "water-taxis: no boat can carry the party \"couple\", of 3 people with 0 bags\n"
}

test "a party is rejected if its seats are on one boat and its luggage on another" {
  input = Input {
    parties: [("solo", 1, 0, 9), ("family", 4, 5, 1)],
    boats: [("launch", 10, 4), ("barge", 3, 12)],
    rules: none,
    search_window: 2,
  }

  expect error_on(input)
    == "water-taxis: no boat can carry the party \"family\", of 4 people with 5 bags\n"
}

test "a number that's out of range is rejected, with its place" {
  expect error_on(Input { rules: `{"name": "next", "window": 0}` })
    == "water-taxis: \"rules[0].window\": must be 1 or more\n"
}

test "a type's limit that's out of range is rejected" {
  (own, message) = each(
    (`{"percent": 100.01}`, `"parties[1].allowed.percent": must be from 0 to 100`),
    (`{"passes": -1}`, `"parties[1].allowed.passes": can't be negative`),
  )
  expect error_on(Input { own: [("couple", own)] }) == "water-taxis: {message}\n"
}

test "a misspelled field is rejected" {
  input = Input {
    rules: `{"name": "next", "window": 2}, {"name": "of 3", "window": 3, "max_pases": 1}`,
    allowed: `{"passes": 1, "percent": 20}`,
  }

  expect error_on(input).contains("max_pases isn't allowed here. Did you mean max_passes?")
}

test "with a search, a rule's name can't begin with found:" {
  expect error_on(Input { rules: `{"name": "Found: mine", "window": 2}`, search_window: 2 })
    == "water-taxis: the name \"Found: mine\" is already taken\n"
}
