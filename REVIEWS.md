# Reviews

## 2027-01-09, at 678f798

No wrong figure, wrong recommendation or panic was found. There's one minor bug, at a size that no
real stand has.

### Bug: a search is refused though nobody could step ahead

```json
{"parties": [{"name": "solo", "people": 1, "bags": 0, "share": 1}],
 "boats": [{"name": "ferry", "seats": 25000, "bags": 0}],
 "search": {"window": 2}, "allowed": {"passes": 1}}
```

- **The right answer** is a report that recommends strict order. With one type of party nobody can
  step ahead, and NOTES.md says that such a search is solved whatever its window. The same stand is
  solved without `search`, or with `passes` at 0.
- **The program** exits with 1 after 45 s, saying "the search is too large to solve: try a lower
  limit on passes or fewer types of party". With 20,000 seats it's solved.

### For the owner to decide

NOTES.md names each of these, so they aren't bugs. All were tried on examples/airport.json.

- **One rule that's too large loses the whole report, even if it could never be recommended.** Add
  `{"name": "anyone of 7", "window": 7}`, and there are no figures for the other five. The error
  does name the rule.
- **`null` doesn't lift a type's limit.** With your `percent` at 35 and the groups' own at `null`,
  they're still held to 35%, and "next party" is recommended, at a cost of 0.30 seats a boat. To
  exempt them, you have to write 100.
- **Two rules can have names that look the same.** Add a rule with a window of 4, named "largest of
  3" and a zero-width space. The report then seems to call "largest of 3" not acceptable, and to
  recommend it on the next line.
- **There's no limit on the time for all listed rules together.** Ten with a window of 8 and
  `max_passes` at 2 took 74 s, with nothing printed until the end.

### What was tried

- The whole `--exact` report, against a separately written model in exact fractions that keeps the
  full window in view and tries every rule. They agreed on all of about 6,000 random small stands,
  over half with a search. Those had fleets, luggage, types' own limits, `null`s and huge shares.
- About 400 random large stands, with up to 230 seats, 30 boats, 150 types and a window of 40. Each
  was solved or refused within 62 s and 1 GB, with four running at once.
- The airport's three searches in README.md. Each refusal named a window that is then solved.
- Limits just above and below a chance, and a chance so small that it takes 9,000 places to show
  that it's over 0%.
- Odd numbers, repeated and misspelled fields, a byte order mark, bad UTF-8, deep nesting, and names
  in other scripts.
- A file that's empty, cut short or reached by a link, a folder, a full or closed output, and the
  report piped back in.

## 2027-01-09, second review, at 64231cb

This one looked where the first didn't. Again, no wrong figure, wrong recommendation or panic was
found. There's one more minor bug, on a stand that no real operator would write.

### Bug: a search is refused though every type is held to 0 passes

This Python prints the stand, which has 300 listed rules and very long shares:

```python
import json
print(json.dumps({
  "parties": [{"name": "solo", "people": 1, "bags": 0, "share": 10**18 + 1},
              {"name": "couple", "people": 2, "bags": 0, "share": 10**18}],
  "boats": [{"name": "taxi", "seats": 2, "bags": 0}],
  "rules": [{"name": f"r{w}", "window": w, "max_passes": 1} for w in range(2, 302)],
  "search": {"window": 2}, "allowed": {"passes": 0}}))
```

- **The right answer** is a report that recommends strict order. NOTES.md says that a search is
  solved if every type is held to 0 passes, and the same stand is solved without `search`. The first
  review's bug is against the other half of that sentence.
- **The program** exits with 1 after 10 s, saying "the search is too large to solve: try a lower
  limit on passes or fewer types of party", though the limit is already 0. It does the same with a
  search window of 1, which has no rule to try.

### For the owner to decide

README.md or NOTES.md names each of these, so they aren't bugs. All were tried on
examples/airport.json.

- **Lifting one type's limit on passes can lose the whole report.** A search with a window of 5 is
  solved in 1 s. Give just the solos their own `passes` of 1000000, as README.md suggests if you
  don't mind, and it's refused after 28 s. The error says to use a window of 4, and doesn't mention
  that limit. With 5 for the solos, it's solved in 9 s, and recommends the same rule as before.
- **A gain too small to print can cost six more passes.** With `"allowed": {"passes": 1000000}` and
  a search window of 4, the recommended rule can pass a group 13 times. The same rule with
  `max_passes` at 7 has the same 0.6564 empty seats to four places. The table of limits shows that,
  but the recommendation doesn't.
- **The gain is overstated if like parties come together, and the report doesn't say so.** I
  simulated the same mix, with each party repeating the type before it half of the time and
  otherwise drawn afresh. "largest of 3" then gained about 0.52 seats a boat, and not the 0.7533
  that's reported. The limit on passes still held.

### What was tried

- About 3,300 random stands, each changed in ways that have a known effect, with the exact figures
  compared: seats, bags and shares scaled up toward 2^63, the types shuffled, a type split in two,
  and the fleet listed twice or begun at another boat. All agreed. Shares made of the solver's own
  primes were all solved, with the same worst cases.
- The same stands with a search, against the program as it was before types had their own limits
  (bd14b01). With no such limits, every report was the same, byte for byte.
- About 18,000 rows of the tables of limits, each run again with its limit as the operator's. The
  row's rule was always recommended, and each found rule had the same figures when it was listed.
- 73 larger fleets, with up to 45 seats and a window of 7, against a separately written simulation.
  Empty seats, seats filled, leave full, spare bags and the chances all agreed to within 0.01, or 1%
  of a figure over 1.
- About 50 stands built to strain the limits: long lines that drain into a large boat, 20,000 types,
  30,000 boats or rules, a window or seats of 2^63 - 1, and a chance that takes over 20,000 places
  to print. Each was solved or refused within 36 s and 1.1 GB, but for a list of 1,000 rules, which
  I stopped after 280 s. The first review has that gap.
- Odd options and file names, UTF-16, two documents in one file, a closed input, slow and
  non-blocking pipes, values of the wrong kind, and names with accents or direction marks.
