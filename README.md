# water-taxis

Works out how full shared water taxis leave when parties can't be split, and what it gains and
costs to call a party forward. You give it the mix of parties, the boats and some rules. For a line
that never empties, it reports each rule's empty seats per boat and each type of party's chance of
being passed over, and recommends the best rule that you'd accept. Nothing is simulated: it finds
every state that the front of the line can be in, and solves for the long run in exact fractions.

    stet build -o tmp/water-taxis
    tmp/water-taxis examples/airport.json
    tmp/water-taxis --exact examples/airport.json    # also prints the fractions

## The input

A JSON file, or `-` for standard input:

```json
{
  "parties": [
    {"name": "solo", "people": 1, "bags": 0, "share": 1},
    {"name": "couple", "people": 2, "bags": 0, "share": 1}
  ],
  "boats": [{"name": "taxi", "seats": 2, "bags": 0}],
  "rules": [{"name": "next", "window": 2}],
  "allowed": {"passes": 1}
}
```

A `share` is a whole number that says how often that type of party comes, such as a percentage or a
count from a survey. Boats come in turn, in the order listed.

The party at the front boards whenever it fits. If it doesn't, the rule may call forward one that
does. That passes over everyone ahead of it once, and the line moves up. The boat leaves when nobody
can board.

| In a rule | Meaning |
|-|-|
| `window` | How many parties are in view, counting the one at the front |
| `max_people` | Optional. No larger party is called forward |
| `max_passes` | Optional. Nobody steps ahead of a party that's been passed this many times |
| `pick` | Call the `"first"` party that may board (the default), or the `"largest"` by people |

| In `allowed` | Meaning |
|-|-|
| `passes` | The most times that any one party may be passed over, in the worst possible line |
| `percent` | Optional. The highest chance of being passed that any type may have, to two places |

## The report

```text
Per boat
Rule          Empty seats  Exactly    Gain  Seats filled  Leave full  Spare bags
strict order       0.2000      1/5  0.0000        90.00%      80.00%      0.0000
next               0.0909     1/11  0.1091        95.45%      90.91%      0.0000

Chance of being passed over (and the most times it can happen to one party)
Rule           solo      couple
strict order  never       never
next          never  14.29% (1)

Decimals are rounded from exact fractions, which --exact prints.

Recommended: next. It fills 0.1091 more seats per boat than strict order.
```

Strict order, where nobody steps ahead, is always included. *Gain* is the seats that a rule fills
beyond it, *leave full* is the share of boats with no empty seat, and *spare bags* is unused room
for luggage. The exit code is 1 if the description is rejected or too large to solve, 2 for a wrong
command line or a file that can't be read, and 3 if the report couldn't be written. If its reader
goes away, as with `| head`, it's 141.

## The limits

Each rule, including strict order, may take **40 billion steps** of work and **1.6 GB** of tables.
Both are counted from the sizes of the problem, such as its states and the length of its fractions,
so a stand is refused on every machine or on none. A step is about a nanosecond, and the counts err
on the high side, so a rule is solved or refused within about a minute and 2 GB. If any rule is over
either limit, there's no report, and the first such rule is named:

```text
water-taxis: the rule "everyone" is too large to solve: try a smaller window, a lower max_passes or fewer types of party
```

Work grows steeply with the window, and with the square of the seats and of the boats listed. Boats
that are all alike only need to be listed once.

| Stand | Solved | Refused |
|-|-|-|
| The airport's parties and boat, with `max_passes` at 2 | A window of 8, in 8 s | 9 |
| The same, with no `max_passes` | A window of 6, in 3 s | 7 |
| The same, with a window of 3 and `max_passes` at 2 | 500 boats, in 8 s | 700 |
| Solos and couples, with a window of 2 | 25,000 seats, in 20 s | 50,000 |

## What's proved, and what's only checked

The proofs cover every run that finishes. They rely on the claims of Stet's own libraries. Those
about passes and boats are stated on a record of the day that numbers each party (src/day.stet), and
not on the program's own counters.

**Proved**

- Under the recommended rule, nobody in any line is passed more often than the operator allows,
  whether they've boarded or still wait. A pass is a party that came later and boarded sooner.
- Each rule's worst case is exact: no line is worse, and some line is that bad. Nobody is passed
  more often than a rule's own `max_passes`.
- In any line, each party that has come is either waiting or on one boat, whole and with its
  luggage. The boats come in turn, and none holds more passengers or luggage than its limits.
- The party that boards is the one that the rule calls, and a boat only leaves when nobody in the
  window may board. A party at the front that fits always boards next.
- Empty seats per boat and each type's chance of being passed are exact averages over a *steady
  state*: a frequency for each state of the dock that one more party leaves unchanged. Merging
  states and reducing fractions change neither figure.
- By those figures, the recommended rule is within both of the operator's limits, and no other that
  is leaves fewer empty seats. Ties are broken as NOTES.md says.
- Once the JSON is read, a stand is accepted exactly when it has a party and a boat, each party fits
  some boat, no name repeats within a list, no rule is named "strict order" and the shares fit in
  63 bits. Any other is refused for a kind of reason that's true of it, and isn't solved.
- An accepted stand is either solved in full, under every one of its rules, or refused as too large.
  It's only refused for the first rule that runs out of steps or memory, and then nothing is printed
  on standard output and the exit code is 1.
- If the command line asks for a report and the exit code is 0, the stand was accepted, the report
  is printed, and its closing recommendation names the rule that was chosen.

**Checked on every run:** the solver isn't proved. Its answer is put back into every balance
equation, in whole numbers, and is only used if it meets them. It's proved that this check passes
nothing else.

**Only tested**

- That a run finishes without a panic. That includes the solver finding an answer, and strict order
  always being acceptable.
- Which stands are within the limits, and that the counts keep up with the real time and memory.
  slow/sizes.sh tries that at full size, and isn't part of `stet test`.
- That a chance that's over the limit is printed as a larger number, and a gain never as nothing.
- That the built-in rule named "strict order" lets nobody step ahead.
- That there's only one steady state, so that it's the long run however the day began.
- The other figures: gain, seats filled, leave full, spare bags and each boat's own empty seats.
- That fractions are in lowest terms, and how they're rounded.
- Reading the JSON, the wording of errors, the other exit codes and the rest of the report.

The boarding, the figures and the choice are also compared with cases done by hand, and with a
separate plain model on generated stands.
