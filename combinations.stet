// Finds a network's solutions by trying every combination of its quantities' values.

part proofs/combinations

import ./network { Assignment, Network, Slot, Equation, Value, is_single }
import ./value_pairs
import ./rangeset { RangeSet }
import ./spans { Integer, Span, holds, is_normal }
import ./trees

// How a slot gets its value in a combination.
type Use = unused | input | computed

// An input that has several values. The combinations are numbered as on an odometer.
data Dial { slot: Slot, values: List<Value> } where values.size > 0

data Odometer { dials: List<Dial>, count: Size }

// The values that some slots have had in the solutions so far.
data Tally { seen: List<Set<Value>>, has_solution: Bool = false }

type Verdict = solution | no_solution | overflow

// Returns the values that each wanted slot has in some solution. Returns none if there are more
// than max_count combinations, or if an equation overflows.
pub fn try_all(network: Network, wanted: [Slot], max_count: Size) -> List<List<Span>>? {
  proved require every slot in wanted { slot < network.sets.size }
  proved require network.has_no_empty_set()
  claim if result is some(found) {
    found.size == wanted.size and every at in 0..wanted.size {
      is_normal(found[at]) and every n: Integer {
        holds(found[at], n.value) == network.can_be(wanted[at], n.value)
      }
    }
  }

  uses_of = find_uses(network)

  // Counting first saves listing one input's values, only to find that the next has too many.
  if (try count_combinations(network, uses_of)) > max_count { return none }
  odometer = try Odometer.of(network, uses_of, max_count)
  var varying = List<Slot>()
  for at, slot in wanted {
    invariant every each in varying { each < uses_of.size and uses_of[each] != :unused }
    invariant every i in 0..at {
      if varies(network.sets[wanted[i]], uses_of[wanted[i]]) { varying.has(wanted[i]) }
    }

    if varies(network.sets[slot], uses_of[slot]) { varying.push(slot) }
  }

  tally = try odometer.try_each(network, uses_of, varying)
  prove every slot in varying {
    every each: Assignment {
      if network.is_solution(each.values) { tally.has([slot], each.values) }
    }
  }

  wanted.map(slot => tally.values_of(network, uses_of, slot))
}

// Returns none if an equation overflows.
fn Odometer.try_each(self, network: Network, uses_of: [Use], varying: [Slot]) -> Tally? {
  proved require network.has_no_empty_set() and are_uses(uses_of, network) and @fits(network)
  proved require every slot in varying { slot < uses_of.size and uses_of[slot] != :unused }
  claim if result is some(tally) {
    tally.is_true(network) and every each: Assignment {
      if network.is_solution(each.values) { tally.has(varying, each.values) }
    }
  }

  are_inputs = varying.all(slot => uses_of[slot] is :input)
  var values = network.sets.map(set => any_value(set))
  var tally = Tally { seen: List.filled(network.sets.size, Set<Value>()) }
  for number in 0..@count {
    invariant network.allows(exact(values)) and tally.is_true(network)
    invariant every each: Assignment {
      every done in 0..number {
        if network.is_solution(each.values) and shows(@dials, done, each.values) {
          tally.has(varying, each.values)
        }
      }
    }

    @turn_to(number, edit values, proof_only(network))

    // Most combinations have no value that's new, and long rules take a while to run.
    if tally.has_solution
        and are_inputs
        and varying.all(slot => tally.seen[slot].has(values[slot])) {
      continue
    }

    match run(network, edit values) {
      :solution => tally.add(varying, values, proof_only(network))
      :no_solution => {}
      :overflow => return none
    }
  }

  tally
}

fn Tally.add(edit self, varying: [Slot], values: [Value], network: ProofOnly<Network>) {
  proved require @is_true(network) and network.is_solution(exact(values))
  proved require every slot in varying { slot < values.size }
  claim @is_true(network) and @has(varying, exact(values))
  claim every each: Assignment {
    if (old self).has(varying, each.values) { @has(varying, each.values) }
  }

  @has_solution = true
  for slot in varying { @seen[slot].add(values[slot]) }
}

fn Tally.values_of(self, network: Network, uses_of: [Use], slot: Slot) -> List<Span> {
  proved require are_uses(uses_of, network) and slot < uses_of.size and @is_true(network)
  proved require every each: Assignment {
    if network.is_solution(each.values) {
      @has_solution and if varies(network.sets[slot], uses_of[slot]) { @has([slot], each.values) }
    }
  }

  claim is_normal(result)
    and every n: Integer { holds(result, n.value) == network.can_be(slot, n.value) }

  // A slot that doesn't vary has its whole set, so long as there's a solution.
  if @has_solution and not varies(network.sets[slot], uses_of[slot]) {
    prove every each: Assignment {
      every n: Integer {
        if network.is_solution(each.values) and network.sets[slot].includes(n.value) {
          network.can_be(slot, n.value)
        }
      }
    } by {
      is_free(network, each.values, slot, n.value)
    }

    return copy network.sets[slot].spans
  }

  spans.normalize(@seen[slot].keys().map(n => Span { low: n, high: n }))
}

fn find_uses(network: Network) -> List<Use> {
  claim are_uses(result, network)

  var found = List.filled(network.sets.size, Use.unused)
  for equation in network.equations {
    if found[equation.left] is :unused { found[equation.left] = :input }
    if found[equation.right] is :unused { found[equation.right] = :input }
    found[equation.out] = :computed
  }

  found
}

// Returns none if there are too many for an Int.
fn count_combinations(network: Network, uses_of: [Use]) -> Int? {
  proved require uses_of.size == network.sets.size

  var count = 1
  for slot, set in network.sets {
    if uses_of[slot] is :input {
      count = try count.checked_mul(try value_pairs.count_values(set.spans))
    }
  }

  count
}

fn varies(set: RangeSet, use: Use) -> Bool {
  use is :computed or use is :input and not is_single(set)
}

fn any_value(set: RangeSet) -> Value {
  proved require set.spans.size > 0
  claim set.includes(result)

  span = set.spans[0]
  Value(i128(0).clamp(span.low, span.high))
}

// Returns none if there are more than max_count combinations.
fn Odometer.of(network: Network, uses_of: [Use], max_count: Size) -> Odometer? {
  proved require network.has_no_empty_set() and are_uses(uses_of, network)
  claim if result is some(odometer) { odometer.fits(network) }

  var dials = List<Dial>(), count: Size = 1
  for slot, set in network.sets {
    // Each input so far that has several values has its dial.
    invariant count >= 1 and are_dials(dials, network, slot)

    // This is why counting up to `count` misses no solution.
    invariant has_every_combination(dials, count, network)

    if uses_of[slot] is not :input or is_single(set) { continue }
    singles = try spans.one_by_one(set.spans, max_count / count)
    dial = Dial { slot, values: singles.map(single => Value(single.low)) }
    proof one_more_dial(dials, count, dial, network)
    dials.push(dial)
    count *= singles.size
  }

  Odometer { dials, count }
}

fn Odometer.turn_to(self, number: Size, edit values: List<Value>, network: ProofOnly<Network>) {
  proved require @fits(network) and network.allows(exact(values))
  claim network.allows(exact(values))
  claim every each: Assignment {
    if network.allows(each.values) and shows(@dials, number, each.values) {
      agree_on_inputs(network, each.values, values)
    }
  }

  var rest = number
  for at, dial in reverse @dials {
    invariant every each: Assignment {
      if shows(@dials, number, each.values) {
        shows(@dials[..at], rest, each.values)
          and every done in @dials[at..] { each.values.get(done.slot) == values[done.slot] }
      }
    }

    values[dial.slot] = dial.values[rest % dial.values.size]
    rest /= dial.values.size
  }
}

// Works out each equation's result from the inputs' values, until one isn't allowed.
fn run(network: Network, edit values: List<Value>) -> Verdict {
  proved require network.allows(exact(values))
  claim network.allows(exact(values))
  claim if result == :solution { network.is_solution(exact(values)) }
  claim every each: Assignment {
    if network.is_solution(each.values)
        and agree_on_inputs(network, each.values, old values)
        and result != :overflow {
      result == :solution and every slot in 0..values.size {
        use_of(network.equations, slot) == :unused or each.values[slot] == values[slot]
      }
    }
  }

  for at, equation in network.equations {
    invariant every each: Assignment {
      if network.is_solution(each.values) and agree_on_inputs(network, each.values, old values) {
        agree_on_inputs(network, each.values, values)
          and every done in network.equations[..at] { each.values[done.out] == values[done.out] }
      }
    }

    match equation.operation.apply(values[equation.left], values[equation.right]) {
      :value(n) => {
        if spans.find(network.sets[equation.out].spans, n) is none { return :no_solution }
        values[equation.out] = n
      }
      :nothing => return :no_solution
      :overflow => return :overflow
    }
  }

  :solution
}
