# Notes

## Open questions about the spec

None.

## Rules that must always hold

1. My party boards one boat together, and nobody vanishes from the line.
2. No boat leaves with more passengers or more luggage than its limit.
3. Under the recommended rule, no party can be passed more often than the limit that applies to its
   type: its own, or else the operator's.
4. No acceptable rule leaves fewer empty seats than the recommended one. With a search, that covers
   every rule that I could write with a window up to the search's, and each row of the tables of
   limits too.
5. A party that no boat can carry is rejected before anything is solved.
6. The figures are exact for a line that never empties. They're rounded only to be printed.
7. A chance that the report says is over a limit is printed as a larger number than that limit.
8. A stand is either solved exactly, under every one of its rules and for all of its search, or
   refused. No figure, worst case or recommendation comes from work that was cut short.
9. A stand is refused as too large on every machine or on none. The limits on work never change the
   figures or the recommended rule of one that's solved.
10. If I make a row's limit my own, that row's rule is recommended.
11. If I list a found rule myself, it has the same figures.
12. A type's limits change which rules are acceptable, and never who boards under a rule, or its
    figures.
13. If every type is held to 0 passes, or nobody could ever step ahead, a stand that's solved
    without a search is solved with one, whatever its window.

## Other rules that a user would notice

- A rule's worst case covers the first boats of the day too, and not just the long run. Each party
  that steps ahead is one pass, even if two do so for the same boat.
- A party that fits just the larger boats waits for one of those. A boat that nobody in view may
  board leaves empty, and counts toward the figures.
- Of two parties that are as large, `"largest"` calls the earlier.
- Any gain wins, however small. If it would print as 0.0000, the recommendation says "less than
  0.0001".
- If listed rules tie even on their worst cases, the one listed first wins. Among found rules, it's
  the smaller window, then `first` before `largest`, the lower `max_people` and the lower
  `max_passes`. Leaving a number out comes last, so a found rule always has both.
- A listed rule that isn't acceptable is still measured, so it can get the stand refused as too
  large. Its reason names the first type of party that's over a limit, and passes are looked at for
  all types before chances. A found rule is never called "Not acceptable".
- A chance is compared with the limit exactly. Where it's given as a reason, it has the fewest
  places, two or more, at which it rounds to more than the limit. The limit and the tables keep two.
- Decimals are rounded to the nearest, with a tie going to the even digit. A loss keeps its minus
  sign even if it rounds to zero.
- The "Exactly" column is left out if any of its fractions has more than 24 characters.
- With `--exact`, each found rule that the report names gets one block, after the listed rules, in
  the order first named.
- A name can't be blank, have control characters, or repeat among the parties, the boats or the
  rules. A rule can't be named "strict order" or, with a search, begin with "found:". Names are
  compared without their case or the spaces at either end, but two that only look alike are
  different, such as two that differ by a zero-width space.
- An unknown field in the input is an error, so that a misspelled limit isn't ignored.
- In a type's `allowed`, a number that's `null` is left out, so the type is held to the operator's.
