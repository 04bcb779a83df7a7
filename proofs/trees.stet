part of trees

// The equation's three sets have these values, and they meet it.
spec fn is_triple(network: Network, at: Int, x: Int, y: Int, z: Int) -> Bool {
  equation = network.equations.get(at) else return false
  network.sets[equation.left].includes(x)
    and network.sets[equation.right].includes(y)
    and network.sets[equation.out].includes(z)
    and equation.operation.gives(x, y, z)
}

proof fn one_support_is_kept(
  before: Network,
  after: Network,
  at: Int,
  role: Role,
  i: Int,
  kept: Role,
) {
  require share_no_operand(before.equations), before == after or shrinks(before, after, at, role)
  require 0 <= i < before.equations.size
  claim if has_support(before, i, kept)
      and (i == at or (if i < at { kept == :out } else { role != :out })) {
    has_support(after, i, kept)
  }
}

spec fn meets_from(network: Network, at: Int, values: [Int]) -> Bool {
  network.allows(values)
    and every i in 0..network.equations.size { i < at or network.equations[i].is_met(values) }
}

// Some values meet the equations from this one on, and give the slot the value n.
spec fn extends(network: Network, at: Int, slot: Int, n: Int) -> Bool {
  0 <= slot < network.sets.size and any each: Assignment {
    meets_from(network, at, each.values) and each.values[slot] == n
  }
}

proof fn is_extension(network: Network, at: Int, values: [Int], slot: Int) {
  require meets_from(network, at, values), 0 <= slot < values.size
  claim extends(network, at, slot, values[slot])
}

proof fn extend(network: Network, required_count: Int, at: Int, slot: Int, n: Int) {
  require is_settled(network, required_count),
    network.has_no_empty_set(),
    0 <= slot < network.sets.size
  require required_count == network.equations.size or slot == network.sets.size - 1
  require 0 <= at <= network.equations.size, network.sets[slot].includes(n)
  claim extends(network, at, slot, n)
  decreases network.equations.size - at

  if at == network.equations.size {
    lows = network.sets.map(set => lowest(set.spans))
    is_extension(network, at, lows.with_item_at(slot, n), slot)
    return
  }

  equation = network.equations[at]
  if slot == equation.left and not is_single(network.sets[slot]) {
    prove every y: Integer {
      every z: Integer {
        if is_triple(network, at, n, y.value, z.value) { extends(network, at, slot, n) }
      }
    } by {
      extend(network, required_count, at + 1, equation.out, z.value)
      extend_to_operands(network, at, n, y.value, z.value)
    }
  } else if slot == equation.right and not is_single(network.sets[slot]) {
    prove every x: Integer {
      every z: Integer {
        if is_triple(network, at, x.value, n, z.value) { extends(network, at, slot, n) }
      }
    } by {
      // This mirrors the left operand's case.
      extend(network, required_count, at + 1, equation.out, z.value)

      // The later equations are met, and none of them takes these operands.
      extend_to_operands(network, at, x.value, n, z.value)
    }
  } else {
    extend(network, required_count, at + 1, slot, n)
    prove every each: Assignment {
      if meets_from(network, at + 1, each.values) and each.values[slot] == n {
        extends(network, at, slot, n)
      }
    } by {
      extend_past(network, at, each.values, slot)
    }
  }
}

spec fn lowest(spans: [spans.Span]) -> Int {
  if spans.size > 0 { spans[0].low } else { 0 }
}

proof fn extend_to_operands(network: Network, at: Int, x: Int, y: Int, z: Int) {
  require share_no_operand(network.equations),
    0 <= at < network.equations.size,
    is_triple(network, at, x, y, z)
  require extends(network, at + 1, network.equations[at].out, z)

  spec equation = network.equations[at]
  claim extends(network, at, equation.left, x) and extends(network, at, equation.right, y)

  prove every each: Assignment {
    if meets_from(network, at + 1, each.values) and each.values[equation.out] == z {
      extends(network, at, equation.left, x) and extends(network, at, equation.right, y)
    }
  } by {
    put_operands(network, at, each.values, x, y, equation.left)
    put_operands(network, at, each.values, x, y, equation.right)
  }
}

// Whatever value the equation's result has, its operands can give it.
proof fn extend_past(network: Network, at: Int, values: [Int], slot: Int) {
  require share_no_operand(network.equations),
    0 <= at < network.equations.size,
    has_support(network, at, :out)
  require meets_from(network, at + 1, values), 0 <= slot < values.size
  require not network.equations[at].takes(slot) or is_single(network.sets[slot])
  claim extends(network, at, slot, values[slot])

  z = values[network.equations[at].out]
  prove every x: Integer {
    every y: Integer {
      if is_triple(network, at, x.value, y.value, z) { extends(network, at, slot, values[slot]) }
    }
  } by {
    put_operands(network, at, values, x.value, y.value, slot)
  }
}

// No later equation takes these operands, so they can be given any values that fit.
proof fn put_operands(network: Network, at: Int, values: [Int], x: Int, y: Int, slot: Int) {
  require share_no_operand(network.equations), 0 <= at < network.equations.size
  require meets_from(network, at + 1, values), 0 <= slot < values.size
  require is_triple(network, at, x, y, values[network.equations[at].out])

  spec equation = network.equations[at]
  claim extends(
    network,
    at,
    slot,
    if slot == equation.left { x } else if slot == equation.right { y } else { values[slot] },
  )

  is_extension(
    network,
    at,
    values.with_item_at(equation.left, x).with_item_at(equation.right, y),
    slot,
  )
}
