# water-taxis

Works out how full shared water taxis leave when parties can't be split, and what it gains and
costs to call a party forward. You give it the mix of parties and the boats, and list some rules or
have it search for them. For a line that never empties, it reports each rule's empty seats per boat
and each type of party's chance of being passed over, and recommends the best rule that you'd
accept. Nothing is simulated: it finds every state that the front of the line can be in, and solves
for the long run in exact fractions.

    stet build -o tmp/water-taxis
    tmp/water-taxis examples/airport.json
    tmp/water-taxis --exact examples/airport.json    # also prints the fractions
    tmp/water-taxis examples/search.json             # finds the rule for you

## The input

A JSON file, or `-` for standard input:

```json
{
  "parties": [
    {"name": "solo", "people": 1, "bags": 0, "share": 1},
    {"name": "couple", "people": 2, "bags": 0, "share": 1}
  ],
  "boats": [{"name": "taxi", "seats": 2, "bags": 0}],
  "rules": [{"name": "next", "window": 2}],
  "allowed": {"passes": 1}
}
```

A `share` is a whole number that says how often that type of party comes, such as a percentage or a
count from a survey. Boats come in turn, in the order listed. `rules` may be left out.

Each party is taken to be **drawn from the mix afresh**, whoever came before it. If like parties
come together, as when a coach unloads ten couples, the figures can be well off, and that includes
the gains and the chances of being passed. In a simulation of the airport example where half of the
parties just repeat the type before them, "largest of 3" gains about 0.52 seats a boat, and not
0.75. The worst cases hold even then, since they cover every order in which the parties could come.

The party at the front boards whenever it fits. If it doesn't, the rule may call forward one that
does. That passes over everyone ahead of it once, and the line moves up. The boat leaves when nobody
can board.

| In a rule | Meaning |
|-|-|
| `window` | How many parties are in view, counting the one at the front |
| `max_people` | Optional. No larger party is called forward |
| `max_passes` | Optional. Nobody steps ahead of a party that's been passed this many times |
| `pick` | Call the `"first"` party that may board (the default), or the `"largest"` by people |

| In `allowed` | Meaning |
|-|-|
| `passes` | The most times that any one party may be passed over, in the worst possible line |
| `percent` | Optional. The highest chance of being passed that any type may have, to two places |

A type of party may have an `allowed` of its own, with either of those numbers or both:

```json
{"name": "group", "people": 6, "bags": 6, "share": 8, "allowed": {"passes": 5, "percent": 50}}
```

Each number that's given takes the place of yours for that type, whether it's stricter or looser,
and its `percent` counts even if you give none. For a number that's left out, the type is held to
yours, so `{}` is the same as having none. Your own `allowed`, with its `passes`, is still needed. A
rule is acceptable when each type is within the limits that apply to it. They never change who
boards under a rule, or its figures.

## The report

```text
Per boat
Rule          Empty seats  Exactly    Gain  Seats filled  Leave full  Spare bags
strict order       0.2000      1/5  0.0000        90.00%      80.00%      0.0000
next               0.0909     1/11  0.1091        95.45%      90.91%      0.0000

Chance of being passed over (and the most times it can happen to one party)
Rule           solo      couple
strict order  never       never
next          never  14.29% (1)

Decimals are rounded from exact fractions, which --exact prints.

Recommended: next. It fills 0.1091 more seats per boat than strict order.
```

Strict order, where nobody steps ahead, is always included. *Gain* is the seats that a rule fills
beyond it, *leave full* is the share of boats with no empty seat, and *spare bags* is unused room
for luggage. The exit code is 1 if the description is rejected or too large to solve, 2 for a wrong
command line or a file that can't be read, and 3 if the report couldn't be written. If its reader
goes away, as with `| head`, it's 141.

## Searching for the rule

examples/search.json has the same parties and boat, and ends with this in place of `rules`:

```json
  "search": {"window": 3},
  "allowed": {"passes": 1, "percent": 20}
```

That covers every rule that you could write with a window from 2 to 3: either `pick`, any
`max_people` or none, and any `max_passes` or none. They compete with strict order and any rules
that you list, under the limits that apply to each type. If a found rule is recommended, it's the
last row of the tables above. Two more tables show what a stricter or a looser limit would do:

```text
Best rule for each limit on passes
Rule                                                Limit  Empty seats    Gain
strict order                                            0       0.2000  0.0000
found: window 2, first, max_people 1, max_passes 1      1       0.0909  0.1091

Best rule for each limit on chance
Rule                                                 Limit  Empty seats    Gain
strict order                                         0.00%       0.2000  0.0000
found: window 2, first, max_people 1, max_passes 1  14.29%       0.0909  0.1091
found: window 3, first, max_people 1, max_passes 1  26.67%       0.0435  0.1565

Decimals are rounded from exact fractions, which --exact prints.

Recommended: found: window 2, first, max_people 1, max_passes 1. It fills 0.1091 more seats per boat than strict order.
```

The first goes from 0 to your own `passes`, and keeps your `percent`. The second goes from 0.00% to
100.00%, and keeps your `passes`. Each has a row for its first limit, and one for each limit at
which the recommended rule leaves fewer empty seats than the row above. So a chance of 28.091% first
shows at 28.10%. If you don't mind how often a party is passed, set `passes` to 1000000.

Only your own limits vary. A type's own numbers hold in every row, so the first row needn't be
strict order.

## The limits

Each rule, including strict order, may take **40 billion steps** of work and **1.6 GB** of tables.
Both are counted from the sizes of the problem, such as its states and the length of its fractions,
so a stand is refused on every machine or on none. A step is about a nanosecond, and the counts err
on the high side, so a rule is solved or refused within about a minute and 2 GB. If any rule is over
either limit, there's no report, and the first such rule is named:

```text
water-taxis: the rule "everyone" is too large to solve: try a smaller window, a lower max_passes or fewer types of party
```

Work grows steeply with the window, and with the square of the seats and of the boats listed. Boats
that are all alike only need to be listed once.

| Stand | Solved | Refused |
|-|-|-|
| The airport's parties and boat, with `max_passes` at 2 | A window of 8, in 8 s | 9 |
| The same, with no `max_passes` | A window of 6, in 3 s | 7 |
| The same, with a window of 3 and `max_passes` at 2 | 500 boats, in 8 s | 700 |
| Solos and couples, with a window of 2 | 25,000 seats, in 20 s | 50,000 |

A search begins once strict order and the listed rules are solved. **The whole search** may then
take **40 billion steps**, for all of its rules and for comparing them, and **1.6 GB** at any one
time. So it too ends within about a minute and 2 GB, whatever its window. Over that, there's no
report:

```text
water-taxis: the search is too large to solve: the largest search window that would be solved is 6
```

| Search | Solved | Refused |
|-|-|-|
| The airport example | A window of 6, in 3 s | 7 |
| The same, with `passes` at 1000000 | A window of 4, in 2 s | 5 |
| The same, with `passes` at 2 and any one type's own at 1000000 | A window of 6, in 3 s | 7 |
| examples/search.json | A window of 279, in 5 s | 280 |

A search's work grows with the rules that keep every type within its limit on passes. It drops any
other rule at the first line that passes someone too often, so a loose limit for one type usually
costs little unless it allows more rules. Dropping a rule isn't free, though, and a large enough
window is still refused. A listed rule that passes someone too often is measured and shown, but the
search doesn't have to compare it.

A search is **never refused**, whatever its window, if every type is held to 0 passes. Nor is it if
nobody could ever step ahead, which is when no boat ever has room for one type of party and not for
another.

## What's proved, and what's only checked

The proofs cover every run that finishes, and rely on the claims of Stet's own libraries. They're
about the stand once it's been read, and the answers before they're printed. Reading your file and
writing those answers into the report are only tested.

The claims about passes and boats are stated on a record of the day that numbers each party
(src/day.stet), and not on the program's own counters.

**Proved**

- Under the recommended rule, nobody in any line is passed more often than their type's own limit,
  or yours if it has none, whether they've boarded or still wait. A pass is a party that came later
  and boarded sooner.
- Each rule's worst case is exact: no line is worse, and some line is that bad. Nobody is passed
  more often than a rule's own `max_passes`.
- In any line, each party that has come is either waiting or on one boat, whole and with its
  luggage. The boats come in turn, and none holds more passengers or luggage than its limits.
- The party that boards is the one that the rule calls, and a boat only leaves when nobody in the
  window may board. A party at the front that fits always boards next. No limit in an `allowed`
  changes the next move: who boards next, or whether the boat leaves.
- Empty seats per boat and each type's chance of being passed are exact averages over a *steady
  state*, in which the chance of each situation at the dock stays the same as more parties come.
- By those figures, the recommended rule is acceptable, and no acceptable rule that was listed or
  tried leaves fewer empty seats. A tie goes to the milder worst case. If that's tied too, strict
  order comes first, then the listed rules in order, and then the found ones in the order tried.
- A search is never refused if every type is held to 0 passes, or if no load leaves any boat with
  room for one type of party and not for another. In that second case, no rule's next move is ever
  to call a party forward.
- Any other search that isn't refused tries each window, either `pick`, each size of party as
  `max_people`, and each `max_passes` from 1 to the loosest limit that applies to any type. It drops
  a rule exactly when some line passes a party more often than its type's limit. It only leaves out
  a `max_passes` if a lower one is never reached, or isn't reached in a line that breaks a limit.
  All that's said here of a rule's worst case and figures holds for the rules that it keeps.
- Changing `max_people` doesn't change the next move if the same types of party are within it. Nor
  does raising or dropping a `max_passes` that nobody in the line has reached.
- Each row in a table of limits has the best rule at its limit, of those listed or tried, with each
  type's own limits kept. Each leaves fewer empty seats than the row above, and no limit in the
  table's range that would earn a row is left out.
- A stand is accepted exactly when it has a party and a boat, each party fits some boat, no name
  repeats within a list, no rule has a reserved name, and the shares add up to less than 2^63. The
  reserved names are "strict order" and, with a search, any that begins with "found:". Any other
  stand is rejected, for a fault that it does have, and isn't solved.
- An accepted stand is either solved in full, under every one of its rules, or refused as too large.
  A refusal is for the first rule that runs out of steps or memory or, if none does, for the search.
  Then nothing is printed on standard output, and the exit code is 1.
- If the command line asks for a report and the exit code is 0, the stand was accepted, the report
  is printed, and its last line has the name of the rule that was chosen. For a found rule, it's
  only tested that the window, `pick` and numbers in that name are the rule's own.

**Checked on every run:** the solver isn't proved. Its answer is put back into every balance
equation, in whole numbers, and is only used if it meets them. It's proved that this check passes
nothing else.

**Only tested**

- That a run finishes without a panic. That includes the solver finding an answer, and strict order
  always being acceptable.
- That no rule which a search leaves out is better than those it tries, that it tries no window
  larger than yours, and that it goes in the order that wins ties. The tests compare it with listing
  every rule. src/search.stet has the reasons.
- That somebody can step ahead whenever a load leaves room for only some types, and that a dropped
  rule costs a search little.
- That a row's rule is recommended when the stand is run again with that limit, and that a found
  rule has the same figures when it's listed.
- That a type's limits change no rule's figures, and that "Not acceptable" gives the limit that
  applies to the type that it names.
- That a refused search names the largest window that would be solved.
- Which stands and searches are within the limits, and that the counts keep up with the real time
  and memory. slow/sizes.sh tries that at full size, and isn't part of `stet test`.
- That a chance that's over the limit is printed as a larger number, and a gain never as nothing.
- That the built-in rule named "strict order" lets nobody step ahead.
- That there's only one steady state, so that it's the long run however the day began.
- The other figures: gain, seats filled, leave full, spare bags and each boat's own empty seats.
- That fractions are in lowest terms, and how they're rounded.
- Reading the JSON, the wording of errors, the other exit codes and the rest of the report.

The boarding, the figures and the choice are also compared with cases done by hand, and with a
separate plain model on generated stands.
