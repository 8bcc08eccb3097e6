# Reviews

## 2027-01-09, at 678f798

No wrong figure, wrong recommendation or panic was found. There's one minor bug, at a size that no
real stand has.

### Bug: a search is refused though nobody could step ahead

```json
{"parties": [{"name": "solo", "people": 1, "bags": 0, "share": 1}],
 "boats": [{"name": "ferry", "seats": 25000, "bags": 0}],
 "search": {"window": 2}, "allowed": {"passes": 1}}
```

- **The right answer** is a report that recommends strict order. With one type of party nobody can
  step ahead, and NOTES.md says that such a search is solved whatever its window. The same stand is
  solved without `search`, or with `passes` at 0.
- **The program** exits with 1 after 45 s, saying "the search is too large to solve: try a lower
  limit on passes or fewer types of party". With 20,000 seats it's solved.

### For the owner to decide

NOTES.md names each of these, so they aren't bugs. All were tried on examples/airport.json.

- **One rule that's too large loses the whole report, even if it could never be recommended.** Add
  `{"name": "anyone of 7", "window": 7}`, and there are no figures for the other five. The error
  does name the rule.
- **`null` doesn't lift a type's limit.** With your `percent` at 35 and the groups' own at `null`,
  they're still held to 35%, and "next party" is recommended, at a cost of 0.30 seats a boat. To
  exempt them, you have to write 100.
- **Two rules can have names that look the same.** Add a rule with a window of 4, named "largest of
  3" and a zero-width space. The report then seems to call "largest of 3" not acceptable, and to
  recommend it on the next line.
- **There's no limit on the time for all listed rules together.** Ten with a window of 8 and
  `max_passes` at 2 took 74 s, with nothing printed until the end.

### What was tried

- The whole `--exact` report, against a separately written model in exact fractions that keeps the
  full window in view and tries every rule. They agreed on all of about 6,000 random small stands,
  over half with a search. Those had fleets, luggage, types' own limits, `null`s and huge shares.
- About 400 random large stands, with up to 230 seats, 30 boats, 150 types and a window of 40. Each
  was solved or refused within 62 s and 1 GB, with four running at once.
- The airport's three searches in README.md. Each refusal named a window that is then solved.
- Limits just above and below a chance, and a chance so small that it takes 9,000 places to show
  that it's over 0%.
- Odd numbers, repeated and misspelled fields, a byte order mark, bad UTF-8, deep nesting, and names
  in other scripts.
- A file that's empty, cut short or reached by a link, a folder, a full or closed output, and the
  report piped back in.
