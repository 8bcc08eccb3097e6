// The most work and memory that a job may take. Each listed rule has a budget to itself, and a
// search has one for all of the rules that it tries.
//
// Each stage works out its cost from the sizes of what it handles, and never looks at the clock or
// the memory, so a stand is refused on every machine or on none. The costs were fitted so that a
// step is about a nanosecond. After changing a stage, run slow/sizes.sh to see that they still fit.
import ./stand { Count }

const max_steps = 40_000_000_000
const max_bytes = 1_600_000_000

// What's left to spend.
pub type Budget { pub readonly steps: Count, pub readonly bytes: Count }

pub data Exhausted {}

pub fn Budget.new(steps: Count = max_steps, bytes: Count = max_bytes) -> Budget {
  Budget { steps, bytes }
}

// Pays for work, and for memory that's kept. Amounts are wide, since they're products of sizes.
pub fn Budget.spend(edit self, steps: i128 = 0, bytes: i128 = 0) {
  require steps >= 0, bytes >= 0
  claim succeeds == (steps <= old @steps and bytes <= old @bytes)
  claim if succeeds {
    @steps == old @steps - steps and @bytes == old @bytes - bytes
  }

  if steps > @steps or bytes > @bytes { fail Exhausted {} }
  @steps -= Int(steps)
  @bytes -= Int(bytes)
}

// Gets back all of the memory that's been spent since this much was left.
pub fn Budget.free_to(edit self, bytes: Count) {
  require bytes >= @bytes
  claim @bytes == bytes and @steps == old @steps

  @bytes = bytes
}

// Fails unless there's room for memory that's only needed for a while.
pub fn Budget.check_room(self, bytes: i128) {
  claim succeeds == (bytes <= @bytes)

  if bytes > @bytes { fail Exhausted {} }
}

// Finding an entry takes longer in a table that's too large for the processor's cache.
pub fn steps_to_find(entries: Size) -> i128 {
  if entries < 50_000 { 20 } else { 90 }
}
