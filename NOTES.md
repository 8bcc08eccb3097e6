# Notes

## Open questions about the spec

None.

## Rules that must always hold

1. My party boards one boat together, and nobody vanishes from the line.
2. No boat leaves with more passengers or more luggage than its limit.
3. Under the recommended rule, no party can be passed more often than the limit that applies to its
   type: its own, or else the operator's.
4. No acceptable rule leaves fewer empty seats than the recommended one. With a search, that covers
   every rule that I could write with a window up to the search's, and each row of the tables of
   limits too.
5. A party that no boat can carry is rejected before anything is solved.
6. The figures are exact for a line that never empties. They're rounded only to be printed.
7. A chance that the report says is over a limit is printed as a larger number than that limit.
8. A stand is either solved exactly, under every one of its rules and for all of its search, or
   refused. No figure, worst case or recommendation comes from work that was cut short.
9. A stand is refused as too large on every machine or on none. The limits on work never change the
   figures or the recommended rule of one that's solved.
10. If I make a row's limit my own, that row's rule is recommended.
11. If I list a found rule myself, it has the same figures.
12. A type's limits change which rules are acceptable, and never who boards under a rule, or its
    figures.
13. If every type is held to 0 passes, or nobody could ever step ahead, a stand that's solved
    without a search is solved with one, whatever its window.

## Other rules that a user would notice

- The limit on passes is on the most times that any one party can be passed, in the worst line that
  could ever form. Each party that steps ahead is one pass, even if two do so for the same boat.
- A party is rejected only if no boat can carry it. One that fits just the larger boats waits for
  one of those.
- Boats come in turn, in the order listed.
- Between rules that leave exactly as many seats empty, the one with the milder worst case wins,
  and then the one listed first. So a rule that gains nothing loses to strict order. Found rules
  come after the listed ones: the smaller window, `first` before `largest`, the lower `max_people`,
  the lower `max_passes`. Leaving a number out comes last, so a found rule always has both.
- Any gain wins, however small. If it would print as 0.0000, the recommendation says "less than
  0.0001".
- Of two parties that are as large, `"largest"` calls the earlier.
- The worst case covers the first boats of the day too, and not just the long run.
- A boat that nobody in view may board leaves empty, and counts toward the figures.
- Decimals are rounded to the nearest, with a tie going to the even digit. A loss keeps its minus
  sign even if it rounds to zero.
- The "Exactly" column is left out if any of its fractions has more than 24 characters.
- A listed rule that isn't acceptable is still measured. Its reason names the first type of party
  that's over a limit, and gives the limit that applies to that type. Passes are looked at for all
  types before chances. A found rule is never called "Not acceptable".
- The tables of limits only vary the operator's limits. A type's own numbers hold in every row.
- With `--exact`, each found rule that the report names gets one block, after the listed rules, in
  the order first named.
- A chance is compared with the limit exactly. Where it's given as a reason, it has the fewest
  places, two or more, at which it rounds to more than the limit. The limit and the tables keep two.
- Names can't repeat among the parties, the boats or the rules, whatever their case, and "strict
  order" is taken. They can't be blank or have control characters.
- With a search, a rule's name that begins with "found:", in any case, is taken too. Spaces before
  it don't help, since names are compared without those at either end.
- Names that only look alike are different names, such as two that differ by a zero-width space.
- Each listed rule has the whole of the limits to itself, so a stand with many large rules can take
  longer than a minute. A rule that's too large refuses the stand even if it could never be
  recommended.
- The search comes after the listed rules, and has one limit for all of its work. Its refusal names
  the largest search window of 2 or more that would be solved, if there is one.
- A limit on chance never saves a search any work, even at 0%. Only the limits on passes do.
- An unknown field in the input is an error, so that a misspelled limit isn't ignored.
- In a type's `allowed`, a number that's `null` is left out, so the type is held to the operator's.
- A share is at least 1, and the shares have to add up to less than 2^63.
