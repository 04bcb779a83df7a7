// Finds a network's solutions by trying every combination of its quantities' values.

import ./network { Network, Slot, Value, is_single }
import ./rangeset { RangeSet }
import ./spans { Span }

// How a slot gets its value in a combination.
type Use = unused | input | computed

// An input that has several values. The combinations are numbered as on an odometer.
data Dial { slot: Slot, values: List<Value> } where values.size > 0

data Odometer { dials: List<Dial>, count: Size }

type Verdict = solution | no_solution | overflow

// Returns the values that each wanted slot has in some solution. Returns none if there are more
// than max_count combinations, or if a step overflows.
pub fn try_all(network: Network, wanted: [Slot], max_count: Size) -> List<List<Span>>? {
  uses_of = find_uses(network)
  odometer = try Odometer.of(network, uses_of, max_count)

  // Any other slot has its whole set, so long as there's a solution.
  varying = wanted.filter(slot => varies(network.sets[slot], uses_of[slot]))
  are_inputs = varying.all(slot => uses_of[slot] is :input)
  var values = network.sets.map(set => any_value(set)), has_solution = false
  var seen = List.filled(network.sets.size, Set<Value>())
  for number in 0..odometer.count {
    odometer.turn_to(number, edit values)

    // Most combinations have no value that's new, and long rules take a while to run.
    if has_solution and are_inputs and varying.all(slot => seen[slot].has(values[slot])) {
      continue
    }

    match run(network, edit values) {
      :solution => {
        has_solution = true
        for slot in varying { seen[slot].add(values[slot]) }
      }
      :no_solution => {}
      :overflow => return none
    }
  }

  wanted.map(slot => {
    if has_solution and not varies(network.sets[slot], uses_of[slot]) {
      copy network.sets[slot].spans
    } else {
      spans.normalize(seen[slot].keys().map(n => Span { low: n, high: n }))
    }
  })
}

fn find_uses(network: Network) -> List<Use> {
  var found = List.filled(network.sets.size, Use.unused)
  for step in network.steps {
    if found[step.left] is :unused { found[step.left] = :input }
    if found[step.right] is :unused { found[step.right] = :input }
    found[step.out] = :computed
  }

  found
}

fn varies(set: RangeSet, use: Use) -> Bool {
  use is :computed or use is :input and not is_single(set)
}

fn any_value(set: RangeSet) -> Value {
  span = set.spans[0]
  Value(i128(0).clamp(span.low, span.high))
}

// Returns none if there are more than max_count combinations.
fn Odometer.of(network: Network, uses_of: [Use], max_count: Size) -> Odometer? {
  var dials = List<Dial>(), count: Size = 1
  for slot, set in network.sets {
    if uses_of[slot] is not :input or is_single(set) { continue }
    singles = try spans.one_by_one(set.spans, max_count / count)
    dials.push(Dial { slot, values: singles.map(single => Value(single.low)) })
    count *= singles.size
  }

  Odometer { dials, count }
}

fn Odometer.turn_to(self, number: Size, edit values: List<Value>) {
  var rest = number
  for dial in reverse @dials {
    values[dial.slot] = dial.values[rest % dial.values.size]
    rest /= dial.values.size
  }
}

// Works out each step's result from the inputs' values, until one isn't allowed.
fn run(network: Network, edit values: List<Value>) -> Verdict {
  for step in network.steps {
    match step.operation.apply(values[step.left], values[step.right]) {
      :value(n) => {
        if spans.find(network.sets[step.out].spans, n) is none { return :no_solution }
        values[step.out] = n
      }
      :nothing => return :no_solution
      :overflow => return :overflow
    }
  }

  :solution
}
