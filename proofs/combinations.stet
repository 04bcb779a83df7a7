part of combinations

spec fn exact(values: [Value]) -> [Int] {
  claim result.size == values.size and every at in 0..values.size { result[at] == values[at] }

  range_list(0, values.size).map(at => Int(values[at]))
}

spec fn use_of(equations: [Equation], slot: Int) -> Use {
  if any equation in equations { equation.out == slot } { return :computed }
  if any equation in equations { equation.takes(slot) } { :input } else { :unused }
}

spec fn are_uses(uses_of: [Use], network: Network) -> Bool {
  uses_of.size == network.sets.size
    and every slot in 0..uses_of.size { uses_of[slot] == use_of(network.equations, slot) }
}

spec fn agree_on_inputs(network: Network, solution: [Int], values: [Value]) -> Bool {
  solution.size == values.size and every slot in 0..values.size {
    if use_of(network.equations, slot) == :input { solution[slot] == values[slot] }
  }
}

// The tally has only what solutions have.
spec fn Tally.is_true(self, network: Network) -> Bool {
  @seen.size == network.sets.size
    and (if @has_solution {
      any each: Assignment { network.is_solution(each.values) }
    })
    and every slot in 0..@seen.size {
      every n in @seen[slot] { network.can_be(slot, n) }
    }
}

spec fn Tally.has(self, varying: [Slot], solution: [Int]) -> Bool {
  @has_solution and every slot in varying {
    slot < @seen.size and slot < solution.size and any n in @seen[slot] { n == solution[slot] }
  }
}

// Whether the dials show these values when they're turned to this number.
spec fn shows(dials: [Dial], number: Int, values: [Int]) -> Bool {
  last = dials.last() else return true
  number >= 0
    and last.slot < values.size
    and values[last.slot] == last.values[number % last.values.size]
    and shows(dials[..dials.size - 1], number / last.values.size, values)
}

spec fn Odometer.fits(self, network: Network) -> Bool {
  are_dials(@dials, network, network.sets.size) and has_every_combination(@dials, @count, network)
}

// There's a dial for each input before `end` that has several values, and it has only those.
spec fn are_dials(dials: [Dial], network: Network, end: Int) -> Bool {
  end <= network.sets.size
    and (every dial in dials {
      dial.slot < end and every n in dial.values { network.sets[dial.slot].includes(n) }
    })
    and every slot in 0..end {
      if use_of(network.equations, slot) == :input and not is_single(network.sets[slot]) {
        any dial in dials { dial.slot == slot }
      }
    }
}

spec fn has_every_combination(dials: [Dial], count: Int, network: Network) -> Bool {
  every each: Assignment {
    if network.allows(each.values) { has_number(dials, count, each.values) }
  }
}

spec fn has_number(dials: [Dial], count: Int, values: [Int]) -> Bool {
  any number in 0..count { shows(dials, number, values) }
}

proof fn one_more_dial(dials: [Dial], count: Int, dial: Dial, network: Network) {
  require has_every_combination(dials, count, network), dial.slot < network.sets.size
  require every n: Integer {
    if network.sets[dial.slot].includes(n.value) {
      any value in dial.values { value == n.value }
    }
  }

  claim has_every_combination(dials + [dial], count * dial.values.size, network)

  prove every each: Assignment {
    if network.allows(each.values) {
      has_number(dials + [dial], count * dial.values.size, each.values)
    }
  } by {
    prove every number in 0..count {
      every at in 0..dial.values.size {
        if shows(dials, number, each.values) and dial.values[at] == each.values[dial.slot] {
          has_number(dials + [dial], count * dial.values.size, each.values)
        }
      }
    } by {
      one_more_digit(dials, count, dial, each.values, number, at)
    }
  }
}

proof fn one_more_digit(
  dials: [Dial],
  count: Int,
  dial: Dial,
  values: [Int],
  number: Int,
  at: Int,
) {
  require 0 <= number < count, 0 <= at < dial.values.size, dial.slot < values.size
  require shows(dials, number, values), dial.values[at] == values[dial.slot]
  claim has_number(dials + [dial], count * dial.values.size, values)

  size = dial.values.size
  next = number * size + at
  prove next / size == number and next % size == at and 0 <= next < count * size
  prove (dials + [dial])[..dials.size] == dials
  prove shows(dials + [dial], next, values)
}

// A slot that no equation uses can have any of its values, in any solution.
proof fn is_free(network: Network, solution: [Int], slot: Int, n: Int) {
  require network.is_solution(solution), 0 <= slot < solution.size, network.sets[slot].includes(n)
  require use_of(network.equations, slot) == :unused or is_single(network.sets[slot])
  claim network.can_be(slot, n)

  trees.is_witness(network, solution.with_item_at(slot, n), slot)
}
