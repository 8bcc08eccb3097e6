# water-taxis

Works out how full shared water taxis leave when parties can't be split, and what it gains and
costs to call a party forward. You give it the mix of parties, the boats and some rules. For a line
that never empties, it reports each rule's empty seats per boat and each type of party's chance of
being passed over, and recommends the best rule that you'd accept. Nothing is simulated: it finds
every state that the front of the line can be in, and solves for the long run in exact fractions.

    stet build -o tmp/water-taxis
    tmp/water-taxis examples/airport.json
    tmp/water-taxis --exact examples/airport.json    # also prints the fractions

## The input

A JSON file, or `-` for standard input:

```json
{
  "parties": [
    {"name": "solo", "people": 1, "bags": 0, "share": 1},
    {"name": "couple", "people": 2, "bags": 0, "share": 1}
  ],
  "boats": [{"name": "taxi", "seats": 2, "bags": 0}],
  "rules": [{"name": "next", "window": 2}],
  "allowed": {"passes": 1}
}
```

A `share` is a whole number that says how often that type of party comes, such as a percentage or a
count from a survey. Boats come in turn, in the order listed.

The party at the front boards whenever it fits. If it doesn't, the rule may call forward one that
does. That passes over everyone ahead of it once, and the line moves up. The boat leaves when nobody
can board.

| In a rule | Meaning |
|-|-|
| `window` | How many parties are in view, counting the one at the front |
| `max_people` | Optional. No larger party is called forward |
| `max_passes` | Optional. Nobody steps ahead of a party that's been passed this many times |
| `pick` | Call the `"first"` party that may board (the default), or the `"largest"` by people |

| In `allowed` | Meaning |
|-|-|
| `passes` | The most times that any one party may be passed over, in the worst possible line |
| `percent` | Optional. The highest chance of being passed that any type may have, to two places |

## The report

```text
Per boat
Rule          Empty seats  Exactly    Gain  Seats filled  Leave full  Spare bags
strict order       0.2000      1/5  0.0000        90.00%      80.00%      0.0000
next               0.0909     1/11  0.1091        95.45%      90.91%      0.0000

Chance of being passed over (and the most times it can happen to one party)
Rule           solo      couple
strict order  never       never
next          never  14.29% (1)

Decimals are rounded from exact fractions, which --exact prints.

Recommended: next. It fills 0.1091 more seats per boat than strict order.
```

Strict order, where nobody steps ahead, is always included. *Gain* is the seats that a rule fills
beyond it, *leave full* is the share of boats with no empty seat, and *spare bags* is unused room
for luggage. The exit code is 1 if the description is rejected, 2 for a wrong command line or a file
that can't be read, and 3 if output was lost.

No size is refused, but time and memory grow steeply with the window. On a ten-seat boat, with
`max_passes` at 2, five types of party took 2 s with a window of 7. Eight types took 0.4 s with a
window of 4, and 7 s with 5. Without `max_passes`, that last one took 22 s and 290 MB.

## What's proved, and what's only checked

Proved, for every input on which the code finishes:

- A party boards whole, with all of its luggage, and each one either boards or stays in the line.
- No boat holds more passengers or luggage than its limits.
- Nobody is passed more often than a rule's own `max_passes`.
- No line can make a party board with more passes than the worst case that the search finds. That
  some line reaches that worst case is only tested.
- Going by the rules' figures, the one that's chosen is within the operator's limits, and no other
  that is leaves fewer empty seats. Carrying the figures from the search to that choice, and on to
  the report, is only tested.
- A stand is only accepted if each party fits some boat, and a party is only called too large if it
  fits none.

Checked on every run: how often each state comes up is put back into every balance equation, in
whole numbers, before it's used.

Only tested: which party is called, the merging of states that behave alike, the figures that are
worked out from the states, tie-breaking, reading the JSON and printing. The boarding and the
figures are compared with cases done by hand, and with a separate plain model on generated stands.
