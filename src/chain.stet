// How often a Markov chain visits each state in the long run, exactly.
//
// Each state has a balance equation: what flows out of it equals what flows in. Two things make
// thousands of those quick to solve.
// - Every cycle passes through one of a few *hubs*. The other states follow from the hubs in one
//   pass, so only the hubs need a matrix.
// - That matrix is factored once, modulo a prime, and then gives the answer one digit at a time
//   (Dixon's lifting). Elimination on the fractions themselves would be far slower.
//
// None of that has to be trusted, since the answer is put back into every equation.
import big { Nat }
import graph
import ./budget { Budget, steps_to_find }
import ./expansion { Expansion }
import ./modular { Factors, Prime }

// Each step makes one of the same choices, with a chance in proportion to that choice's weight. It
// leads from a state to `next[state][choice]`. Every state has to be reachable from state 0, and
// some state from all of them.
pub data Chain {
  weights: List<Int>,
  next: List<List<Size>>,
  suggested_hubs: List<Size> = [],  // These only affect how long it takes to solve.
}

// What this many visits to a state send to the target, given where each choice leads.
spec fn Chain.flow(self, targets: [Size], visits: Int, target: Int) -> Int {
  range_list(0, targets.size).sum(choice => if targets[choice] == target {
    visits * (@weights.get(choice) else 0)
  } else {
    0
  })
}

// What the visits to the first states send to the target.
spec fn Chain.inflow(self, visits: [Nat], target: Int) -> Int {
  range_list(0, min(visits.size, @next.size))
    .sum(state => @flow(@next[state], visits[state].value(), target))
}

// Some state is visited, and as much flows into each state as flows out of it.
pub spec fn Chain.is_steady(self, visits: [Nat]) -> Bool {
  visits.size == @next.size
    and any count in visits { count.value() > 0 }
    and every state, count in visits { @inflow(visits, state) == count.value() * @weights.sum() }
}

// Returns a whole number for each state, in proportion to its share of all visits.
pub fn Chain.long_run_visits(self, edit budget: Budget) -> List<Nat> {
  claim if succeeds { @is_steady(result) }

  route = @route()
  hubs: i128 = route.hubs.size

  // Factoring is paid for first, so that a matrix that's too large is never made.
  budget.spend(steps: hubs * hubs * hubs / 2, bytes: 4 * hubs * hubs)
  solver = @solver(route, edit budget)
  var expansion = Expansion(solver.prime, route.hubs.size)

  // The balance equations only fix the proportions, and any one of them follows from the rest. So
  // the first hub's gives way to "the hubs add up to 1".
  var unmet = List<i128>.filled(@next.size, 0), digit_count = 0, next_guess = 1
  unmet[route.hubs[0]] = 1
  loop {
    // A digit takes three passes and the matrix, and makes the expansion and each guess longer.
    budget.spend(
      steps: 3 * @steps_to_send(@next.size) + 2 * hubs * hubs + digit_count * (3 * hubs + 40),
      bytes: 8 * hubs,
    )

    digits = solver.solve(self, route, unmet)
    @carry(route, digits, solver.prime, edit unmet)
    expansion.push(route.hubs.map(hub => digits[hub]))
    digit_count += 1
    if digit_count < next_guess { continue }

    next_guess += 1 + digit_count / 4
    at_hubs = expansion.guess_numerators() else continue
    visits = @spread_exactly(route, at_hubs, edit budget)
    if @is_balanced(visits) { return visits }
  }
}

// What it costs to send a digit from each of so many states.
fn Chain.steps_to_send(self, states: Size) -> i128 {
  states * (steps_to_find(@next.size) + 4 * @weights.size)
}

// Whether one more step leaves these proportions as they are.
pub fn Chain.is_balanced(self, visits: [Nat]) -> Bool {
  claim if result { @is_steady(visits) }

  if visits.size != @next.size or visits.all(count => count.is_zero()) { return false }

  var inflow = List.filled(visits.size, Nat.zero())
  for state, count in visits {
    invariant inflow.size == visits.size
    invariant every target, amount in inflow { amount.value() == @inflow(visits[..state], target) }

    @send_exactly(state, count, edit inflow)
  }

  total = natural(@weights.sum())
  for state, count in visits {
    if inflow[state] != count.mul(total) { return false }
  }

  true
}

fn natural(number: Int) -> Nat { Nat.from_u64(u64(number)) }

fn Chain.send_exactly(self, state: Size, amount: Nat, edit inflow: [Nat]) {
  claim every target, sum in inflow {
    sum.value() == (old inflow)[target].value() + @flow(@next[state], amount.value(), target)
  }

  for choice, target in @next[state] {
    invariant every other, sum in inflow {
      sum.value()
        == (old inflow)[other].value() + @flow(@next[state][..choice], amount.value(), other)
    }

    inflow[target] = inflow[target].add(amount.mul(natural(@weights[choice])))
  }
}

fn Chain.send(self, state: Size, amount: u32, edit inflow: [i128]) {
  if amount == 0 { return }
  for choice, target in @next[state] { inflow[target] += i128(amount) * @weights[choice] }
}

// Each of the others comes after all of the others that lead to it.
data Route { hubs: List<Size>, others: List<Size> }

// Takes the suggestion if it makes for fewer hubs.
fn Chain.route(self) -> Route {
  (plain, suggested) = (@route_through([]), @route_through(@suggested_hubs))
  if suggested.hubs.size < plain.hubs.size { suggested } else { plain }
}

// Starts with these hubs, and adds more for the cycles that miss them. In reverse postorder, only
// an edge that closes a cycle leads backward. Its target is a hub.
fn Chain.route_through(self, hubs: [Size]) -> Route {
  var is_hub = List.filled(@next.size, false)
  for hub in hubs { is_hub[hub] = true }
  var edges = graph.Graph.new()
  for targets in @next {
    for target in targets {
      if not is_hub[target] { edges.add(target) }
    }

    edges.end_node()
  }

  states = List.filled_by(@next.size, state => Int(state))

  // allow(slow-guard): it only goes through the states once.
  order = edges.postorder(states).reversed().map(state => Size(state))
  var is_seen = List.filled(@next.size, false)
  for state in order {
    is_seen[state] = true
    for target in @next[state] {
      if is_seen[target] { is_hub[target] = true }
    }
  }

  Route {
    hubs: order.filter(state => is_hub[state]),
    others: order.filter(state => not is_hub[state]),
  }
}

// Returns every state's visits, given the hubs'. They're all scaled up to stay whole numbers.
fn Chain.spread_exactly(self, route: Route, at_hubs: [Nat], edit budget: Budget) -> List<Nat> {
  // Each step away from the hubs divides by the total once.
  var depths = List<Size>.filled(@next.size, 0), longest: Size = 0
  for state in route.others {
    longest = max(longest, depths[state] + 1)
    for target in @next[state] { depths[target] = max(depths[target], depths[state] + 1) }
  }

  total = natural(@weights.sum())

  // This pays for `is_balanced` too, which makes a second list of such numbers.
  hub_words = at_hubs.map(count => count.limbs.size).max() else panic("there's a hub")
  words: i128 = hub_words + longest * total.bit_length() / 64 + 1
  budget.check_room(2 * @next.size * 8 * words)
  budget.spend(steps: 8 * @next.size * @weights.size * (words + 10))

  scale = total.pow(longest)
  scaled = at_hubs.map(count => count.mul(scale))
  var visits = List.filled(@next.size, Nat.zero())
  for i, hub in route.hubs { @send_exactly(hub, scaled[i], edit visits) }
  for state in route.others {
    count = visits[state].div_rem(total)?.quotient else panic("the weights are positive")
    @send_exactly(state, count, edit visits)
    visits[state] = count
  }

  for i, hub in route.hubs { visits[hub] = scaled[i] }
  visits
}

// Like `spread_exactly`, modulo the prime, with some inflow to start with. Afterward, `inflow` has
// all that reached each state.
fn Chain.spread(
  self,
  route: Route,
  at_hubs: [u32],
  prime: Prime,
  edit inflow: [i128],
) -> List<u32> {
  per_total = modular.inverse(modular.reduce(@weights.sum(), prime), prime)
  var visits = List<u32>.filled(@next.size, 0)
  for i, hub in route.hubs {
    visits[hub] = at_hubs[i]
    @send(hub, visits[hub], edit inflow)
  }

  for state in route.others {
    if inflow[state] == 0 { continue }
    visits[state] = u32(Int(modular.reduce(inflow[state], prime)) * per_total % prime)
    @send(state, visits[state], edit inflow)
  }

  visits
}

// Solves the equations modulo one prime.
data Solver { prime: Prime, hub_equations: Factors }

// A prime only fails if it divides the total or the determinant, which about one in a billion do.
const primes_to_try = 100

fn Chain.solver(self, route: Route, edit budget: Budget) -> Solver {
  var prime = modular.prime_below(1 << 31)
  for _ in 0..primes_to_try {
    if @weights.sum() % prime != 0
        and modular.factor(@hub_matrix(route, prime, edit budget), prime) is some(hub_equations) {
      return Solver { prime, hub_equations }
    }

    prime = modular.prime_below(prime)
  }

  panic("the chain settles into only one pattern")
}

// A column is what one visit to its hub adds to each hub's equation, which is outflow less inflow.
fn Chain.hub_matrix(self, route: Route, prime: Prime, edit budget: Budget) -> List<List<u32>> {
  size = route.hubs.size
  var rows = List.filled(size, List<u32>.filled(size, 1))
  for column in 0..size {
    var inflow = List<i128>.filled(@next.size, 0)
    visits = @spread(route, List.filled_by(size, i => u32(Int(i == column))), prime, edit inflow)
    budget.spend(steps: 5 * @next.size + @steps_to_send(visits.count(count => count > 0)))
    inflow[route.hubs[column]] -= @weights.sum()
    for row in 1..size {
      rows[row][column] = modular.reduce(-inflow[route.hubs[row]], prime)
    }
  }

  rows
}

// Returns the digit for each state that makes up what's unmet, modulo the prime.
fn Solver.solve(self, chain: Chain, route: Route, unmet: [i128]) -> List<u32> {
  // First see what reaches the hubs without any visits to them. They have to balance that.
  var inflow = copy unmet
  _ = chain.spread(route, List<u32>.filled(route.hubs.size, 0), @prime, edit inflow)
  inflow[route.hubs[0]] = unmet[route.hubs[0]]
  at_hubs = @hub_equations.solve(route.hubs.map(hub => modular.reduce(inflow[hub], @prime)))

  inflow.copy_from(unmet)
  chain.spread(route, at_hubs, @prime, edit inflow)
}

// Takes what these digits have met out of each equation. What's left is a multiple of the prime,
// and is carried to the next digit.
fn Chain.carry(self, route: Route, digits: [u32], prime: Prime, edit unmet: [i128]) {
  total = @weights.sum()
  unmet_sum = unmet[route.hubs[0]] - route.hubs.sum(hub => Int(digits[hub]))
  for state, digit in digits {
    unmet[state] -= i128(digit) * total
    @send(state, digit, edit unmet)
  }

  unmet[route.hubs[0]] = unmet_sum
  for edit amount in unmet {
    carried = amount / prime
    if carried * prime != amount { panic("the digits meet each equation modulo the prime") }
    amount = carried
  }
}
