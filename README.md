# water-taxis

Travelers queue for shared water taxis in parties that can't be split, so boats often leave with
empty seats. Calling a smaller party forward fills some of those seats, but it passes over the
people ahead. This command helps an operator to choose a rule for when to do that.

You describe a *stand*, which is the place where the line forms: the types of party that come, the
boats that they leave in, and how much passing over you'll accept. You list some rules, or have the
command search for them. For a line that never empties, it reports each rule's empty seats per boat
and each type's chance of being passed over, and it recommends the best rule that you'd accept.
Nothing is simulated. It finds every state that the front of the line can be in, and solves for the
long run in exact fractions.

## A first run

The stand in examples/small.json has as many solos as couples, and a boat with two seats. Its one
rule lets the second party in line step ahead, and nobody may be passed more than once.

```json
{
  "parties": [
    {"name": "solo", "people": 1, "bags": 0, "share": 1},
    {"name": "couple", "people": 2, "bags": 0, "share": 1}
  ],
  "boats": [{"name": "taxi", "seats": 2, "bags": 0}],
  "rules": [{"name": "next", "window": 2}],
  "allowed": {"passes": 1}
}
```

Build the command, and run it on that file:

```sh
stet build -o tmp/water-taxis
tmp/water-taxis examples/small.json
```

It prints this report:

```text
Per boat
Rule          Empty seats  Exactly    Gain  Seats filled  Leave full  Spare bags
strict order       0.2000      1/5  0.0000        90.00%      80.00%      0.0000
next               0.0909     1/11  0.1091        95.45%      90.91%      0.0000

Chance of being passed over (and the most times it can happen to one party)
Rule           solo      couple
strict order  never       never
next          never  14.29% (1)

Decimals are rounded from exact fractions, which --exact prints.

Recommended: next. It fills 0.1091 more seats per boat than strict order.
```

*Strict order*, where nobody steps ahead, is always included. *Gain* is the seats that a rule fills
beyond it, *leave full* is the share of boats with no empty seat, and *spare bags* is unused room
for luggage. Add `--exact` to get every figure as a fraction too, or give `-` in place of the file
to read standard input.

For a more realistic stand, run examples/airport.json. It has five types of party with their
luggage, a boat with ten seats, and five rules. This page calls it *the airport*.

The exit code is 1 if the stand is rejected or too large to solve, 2 for a wrong command line or a
file that can't be read, and 3 if the report couldn't be written. If the report's reader goes away,
as with `| head`, it's 141.

## Describing your stand

Each type of party has its `people`, its `bags` and a `share`. The share is a whole number of 1 or
more that says how often that type comes, such as a percentage or a count from a survey. The shares
have to add up to less than 2^63. Each boat has its `seats` and its room for `bags`, and the boats
come in turn, in the order listed. You may leave out `rules`.

Each party is taken to be **drawn from the mix afresh**, whoever came before it. If like parties
come together, as when a coach unloads ten couples, the figures can be well off, and that includes
the gains and the chances of being passed. In a simulation of the airport where half of the parties
just repeat the type before them, "largest of 3" gains about 0.52 seats a boat, and not 0.75. The
worst cases hold even then, since they cover every order in which the parties could come.

The party at the front boards whenever it fits. If it doesn't, the rule may call forward one that
does. That passes over everyone ahead of it once, and the line moves up. The boat leaves when nobody
can board.

| In a rule | Meaning |
|-|-|
| `window` | How many parties are in view, counting the one at the front |
| `max_people` | Optional. No larger party is called forward |
| `max_passes` | Optional. Nobody steps ahead of a party that's been passed this many times |
| `pick` | Call the `"first"` party that may board (the default), or the `"largest"` by people |

| In `allowed` | Meaning |
|-|-|
| `passes` | The most times that any one party may be passed over, in the worst possible line |
| `percent` | Optional. The highest chance of being passed that any type may have, to two places |

A type of party may have an `allowed` of its own, with either of those numbers or both:

```json
{"name": "group", "people": 6, "bags": 6, "share": 8, "allowed": {"passes": 5, "percent": 50}}
```

Each number that's given takes the place of yours for that type, whether it's stricter or looser,
and its `percent` counts even if you give none. For a number that's left out, the type is held to
yours, so `{}` is the same as having none. Your own `allowed`, with its `passes`, is still needed. A
rule is acceptable when each type is within the limits that apply to it. They never change who
boards under a rule, or its figures.

## Searching for the rule

The stand in examples/search.json is the small one again, but it lists no rules and ends with this:

```json
  "search": {"window": 3},
  "allowed": {"passes": 1, "percent": 20}
```

That covers every rule that you could write with a window from 2 to 3: either `pick`, any
`max_people` or none, and any `max_passes` or none. They compete with strict order and any rules
that you list, under the limits that apply to each type. Running
`tmp/water-taxis examples/search.json` prints this:

```text
Per boat
Rule                                                Empty seats  Exactly    Gain  Seats filled  Leave full  Spare bags
strict order                                             0.2000      1/5  0.0000        90.00%      80.00%      0.0000
found: window 2, first, max_people 1, max_passes 1       0.0909     1/11  0.1091        95.45%      90.91%      0.0000

Chance of being passed over (and the most times it can happen to one party)
Rule                                                 solo      couple
strict order                                        never       never
found: window 2, first, max_people 1, max_passes 1  never  14.29% (1)

Best rule for each limit on passes
Rule                                                Limit  Empty seats    Gain
strict order                                            0       0.2000  0.0000
found: window 2, first, max_people 1, max_passes 1      1       0.0909  0.1091

Best rule for each limit on chance
Rule                                                 Limit  Empty seats    Gain
strict order                                         0.00%       0.2000  0.0000
found: window 2, first, max_people 1, max_passes 1  14.29%       0.0909  0.1091
found: window 3, first, max_people 1, max_passes 1  26.67%       0.0435  0.1565

Decimals are rounded from exact fractions, which --exact prints.

Recommended: found: window 2, first, max_people 1, max_passes 1. It fills 0.1091 more seats per boat than strict order.
```

If a found rule is recommended, it joins the usual tables as their last row. The two new tables show
what a stricter or a looser limit would do.

The first goes from 0 to your own `passes`, and keeps your `percent`. The second goes from 0.00% to
100.00%, and keeps your `passes`. Each has a row for its first limit, and one for each limit at
which the recommended rule leaves fewer empty seats than the row above. So a chance of 28.091% first
shows at 28.10%. If you don't mind how often a party is passed, set `passes` to 1000000.

Only your own limits vary. A type's own numbers hold in every row, so the first row needn't be
strict order.

## How large a stand can be

Each rule, including strict order, may take **40 billion steps** of work and **1.6 GB** of tables.
Both are counted from the sizes of the problem, such as its states and the length of its fractions,
so a stand is refused on every machine or on none. A step is about a nanosecond, and the counts err
on the high side, so a rule is solved or refused within about a minute and 2 GB. If any rule is over
either limit, there's no report, and the first such rule is named:

```text
water-taxis: the rule "everyone" is too large to solve: try a smaller window, a lower max_passes or fewer types of party
```

Each listed rule has those limits to itself, so a stand with many large rules can take longer than a
minute. Work grows steeply with the window, and with the square of the seats and of the boats
listed. Boats that are all alike only need to be listed once.

| Stand | Solved | Refused |
|-|-|-|
| The airport's parties and boat, with `max_passes` at 2 | A window of 8, in 8 s | 9 |
| The same, with no `max_passes` | A window of 6, in 3 s | 7 |
| The same, with a window of 3 and `max_passes` at 2 | 500 boats, in 8 s | 700 |
| Solos and couples, with a window of 2 | 25,000 seats, in 20 s | 50,000 |

A search begins once strict order and the listed rules are solved. **The whole search** may then
take **40 billion steps**, for all of its rules and for comparing them, and **1.6 GB** at any one
time. So it too ends within about a minute and 2 GB, whatever its window. Over that, there's no
report, and the message names the largest window of 2 or more that would be solved, if there is one:

```text
water-taxis: the search is too large to solve: the largest search window that would be solved is 6
```

| Search | Solved | Refused |
|-|-|-|
| The airport | A window of 6, in 3 s | 7 |
| The same, with `passes` at 1000000 | A window of 4, in 2 s | 5 |
| The same, with `passes` at 2 and any one type's own at 1000000 | A window of 6, in 3 s | 7 |
| examples/search.json | A window of 279, in 5 s | 280 |

A search's work grows with the rules that keep every type within its limit on passes. It drops any
other rule at the first line that passes someone too often, so a loose limit for one type usually
costs little unless it allows more rules. Dropping a rule isn't free, though, so a huge window can
be refused even when some types are held to 0 passes. A listed rule that passes someone too often is
measured and shown, but the search doesn't have to compare it. A limit on chance never saves a
search any work, even at 0%.

A search is **never refused**, whatever its window, if every type is held to 0 passes. Nor is it if
nobody could ever step ahead, which is when no boat ever has room for one type of party and not for
another.

## What's proved, and what's only tested

What's proved holds for every stand and every line that could form, in any run that finishes. The
proofs rely on the claims of Stet's own libraries. They begin once your file has been read, and they
end at the answers. Of the report itself, it's only proved that it's printed whenever a run on a
stand exits with 0, and that its last line names the rule that was chosen.

### Proved

- **Nobody is passed over more often than you allow.** Under the recommended rule, no party is
  passed more often than its type's own limit, or than yours if it has none. A pass is a party that
  came later and boarded sooner. The worst case that's worked out for each rule is exact, since no
  line is worse and some line is that bad, and it's never above the rule's own `max_passes`.
- **No party is split or lost, and no boat is overloaded.** Each party that has come is either
  waiting or on one boat, whole and with its luggage. The boats come in turn, and none holds more
  passengers or bags than it has room for.
- **Boats are loaded as the rule says.** A party at the front that fits always boards next, any
  other that boards is the one that the rule calls, and a boat only leaves when nobody in view may
  board. The limits in an `allowed` never change who boards next.
- **Empty seats per boat and the chances of being passed are exact.** They're the averages over a
  *steady state*, in which the chance of each situation at the stand stays the same as more parties
  come. The solver that finds that state isn't proved, so its answer is checked on every run, and
  it's proved that the check lets no wrong answer through.
- **The recommended rule is the best acceptable one** of those that were listed or tried, since none
  of them leaves fewer empty seats. A tie goes to the milder worst case, and then to strict order,
  the listed rules and the found ones, in that order.
- **Each row in a table of limits has the best rule at its limit,** of those listed or tried. It
  leaves fewer empty seats than the row above, and no limit that would earn a row is left out.
- **A search is never cut short.** If anybody could step ahead, it tries each window, either `pick`,
  each size of party as `max_people`, and each `max_passes` up to the loosest limit of any type. It
  drops just the rules under which some line passes a party too often. It skips a higher
  `max_passes` only if a lower one is never reached, or breaks a limit without being reached. A
  search is never refused if every type is held to 0 passes, or if nobody could step ahead.
- **A stand is solved in full, or there's no report.** It's accepted exactly when it has a party and
  a boat, each party fits some boat, no name is repeated or reserved, and the shares aren't too
  large. Any other is rejected, for a fault that it does have, before anything is solved. If an
  accepted stand is too large, the refusal is for the first rule that is, or else for the search,
  and the exit code is 1.

### Only tested

- **Reading and writing are only tested.** That covers the JSON, the wording of errors, the other
  exit codes, rounding, reducing fractions, and the rest of the report. It includes that a found
  rule's name gives its own numbers, that "Not acceptable" gives the right limit, that a chance over
  a limit is printed as a larger number, and that a gain is never called nothing.
- **The other figures are only tested.** They are gain, seats filled, leave full, spare bags and
  each boat's own empty seats. So is the fact that there's just one steady state, which makes it the
  long run however the day began.
- **It's only tested that a search misses no better rule.** The tests compare it with listing every
  rule. The reasons for leaving rules out are only proved for one move at a time: the next move is
  the same with any `max_people` that admits the same types, or any `max_passes` that nobody has
  reached, and it never calls a party forward if boats always have room for all types or for none.
  It's also only tested that somebody can step ahead on any other stand, and that a search stays
  within your window and goes in the order that wins ties.
- **It's only tested that two runs agree.** A row's rule is recommended when you make that row's
  limit your own, a found rule has the same figures when you list it, and a type's limits change no
  rule's figures.
- **The sizes above are only tested.** That covers which stands are solved, the window that a
  refusal names, that a dropped rule costs little, and that the counts keep up with the real time
  and memory.
- **It's only tested that a run finishes without a crash.** That includes that the solver finds an
  answer, and that strict order passes nobody and so is always acceptable.

The boarding, the figures and the choice are also compared with cases done by hand, and with a
separate plain model on generated stands.

To check all of this, run `stet prove --thorough` and `stet test --thorough --scripts`. The tests of
the whole command are in src/command/, by subject, and the scripts in test/ run the built program on
large stands. The script slow/sizes.sh tries the sizes in full, and isn't part of `stet test`.
