# Notes

## Open questions about the spec

- **What does "passed over more often than the operator allows" count?** It's taken as the most
  times that any one party can be passed, in the worst line that could ever form. Each party that
  steps ahead counts as one pass, even if two do so for the same boat. In case it means a chance,
  the operator can limit that too.
- **Does "too large for any boat" mean for every boat, or for some boat?** A party is rejected only
  if no boat could carry it. One that fits just the larger boats waits for one of those.
- **In what order do different boats come?** They're taken to come in turn, in the order listed.
- **Does one party say anything about the next?** It's taken not to: each is drawn from the mix
  afresh, so a coach that unloads ten couples at once isn't modeled.

## Rules that must always hold

1. My party boards one boat together, and nobody vanishes from the line.
2. No boat leaves with more passengers or more luggage than its limit.
3. Under the recommended rule, nobody can be passed over more often than the operator allows.
4. No acceptable rule leaves fewer empty seats than the recommended one.
5. A party that no boat can carry is rejected before anything is solved.
6. The figures are exact for a line that never empties. They're rounded only to be printed.
