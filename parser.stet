// Reads formulas and comparisons, and adds their equations to a network. It doesn't recurse, so
// brackets may nest to any depth.

import scan { Scanner }

import ./errors { Problem, RuleError, Source }
import ./network { Network, Operation, Slot }
import ./rangeset { RangeSet }

pub type Names = Map<Text, Slot>

const digits = ascii_set_where(c => c.is_digit())
const name_bytes = ascii_set_where(c => c.is_letter() or c.is_digit() or c == '_')

// How tightly an operator binds, from loosest to tightest.
type Binding = sum | product | sign

// What's been read, and is waiting for the value on its right.
type Pending = bracket | operator(Slot, Operation, Binding)

data Comparison { symbol: Text, operation: Operation, is_reversed: Bool = false }

// A symbol comes before any shorter one that it starts with.
const comparisons: List<Comparison> = [
  Comparison { symbol: "=", operation: :equal },
  Comparison { symbol: "!=", operation: :unequal },
  Comparison { symbol: "<=", operation: :at_most },
  Comparison { symbol: "<", operation: :less },
  Comparison { symbol: ">=", operation: :at_most, is_reversed: true },
  Comparison { symbol: ">", operation: :less, is_reversed: true },
]

pub spec fn are_in(names: Names, network: Network) -> Bool {
  every _, slot in names { slot < network.sets.size }
}

spec fn are_waiting_in(pending: [Pending], network: Network) -> Bool {
  every each in pending {
    if each is :operator(slot, _, _) { slot < network.sets.size }
  }
}

spec fn has_operator(pending: [Pending]) -> Bool {
  any each in pending { each is not :bracket }
}

type Reader { input: Scanner, source: Source }

// Returns the offset at which the text stops being a name, or none if it is one.
pub fn find_flaw(name: Str) -> Size? {
  if name.is_empty() or name[0].is_digit() { return 0 }
  end = name.bytes.skip(0, name_bytes)
  if end < name.size { end } else { none }
}

// Returns the slot of the formula's value.
pub fn add_formula(edit network: Network, names: Names, text: Str, source: Source) -> Slot {
  proved require are_in(names, network)
  claim network.extends(old network)
  claim if succeeds { result < network.sets.size }
  claim if succeeds {
    network.equations.size == old network.equations.size or result == network.sets.size - 1
  }

  var reader = Reader { input: scan.new(text), source }
  value = reader.read_formula(edit network, names)
  reader.expect_end()
  value
}

pub fn add_comparison(edit network: Network, names: Names, text: Str, source: Source) {
  proved require are_in(names, network)
  claim network.extends(old network)

  var reader = Reader { input: scan.new(text), source }
  first = reader.read_formula(edit network, names)
  comparison = reader.read_comparison() else {
    reader.expect_end()
    fail reader.error(:expected_comparison)
  }

  second = reader.read_formula(edit network, names)
  reader.expect_end()
  (left, right) = if comparison.is_reversed { (second, first) } else { (first, second) }
  _ = network.add_equation(left, comparison.operation, right, RangeSet.between(0, 0))
}

fn Reader.read_formula(edit self, edit network: Network, names: Names) -> Slot {
  proved require are_in(names, network)
  claim network.extends(old network)
  claim if succeeds { result < network.sets.size }
  claim if succeeds {
    network.equations.size == old network.equations.size or result == network.sets.size - 1
  }

  var pending = List<Pending>()
  loop {
    invariant network.equations.size == old network.equations.size or has_operator(pending)
    decreases @input.remaining()

    if @input.eat_token("(") {
      pending.push(:bracket)
      continue
    }

    // A minus before a number is part of it, or else the lowest Int couldn't be written.
    is_negative = @input.eat_token("-")
    if is_negative and not @is_at_digit() {
      pending.push(:operator(network.add_number(0), :minus, :sign))
      continue
    }

    var value = if @is_at_digit() {
      network.add_number(@read_number(is_negative))
    } else {
      @read_name(names)
    }

    value = @close_brackets(edit network, edit pending, value)
    (operation, binding) = @read_operator() else {
      value = complete(edit network, edit pending, value, :sum)
      if not pending.is_empty() { fail @error(:expected_closing_bracket) }
      return value
    }

    value = complete(edit network, edit pending, value, binding)
    pending.push(:operator(value, operation, binding))
  }
}

// Reads any closing brackets that come after a value, and returns the value of what they enclose.
fn Reader.close_brackets(
  edit self,
  edit network: Network,
  edit pending: List<Pending>,
  last: Slot,
) -> Slot {
  proved require last < network.sets.size and are_waiting_in(pending, network)
  claim network.extends(old network) and @input.remaining() <= old @input.remaining()
  claim if succeeds {
    result < network.sets.size and are_waiting_in(pending, network)
  }

  claim if succeeds {
    result == network.sets.size - 1
      or network == old network and has_operator(pending) == has_operator(old pending)
  }

  var value = last
  while @input.skip_to_token() == ')' {
    decreases pending.size

    value = complete(edit network, edit pending, value, :sum)
    if pending.pop() is none { fail @error(:unopened_bracket) }
    _ = @input.eat(")")
  }

  value
}

// Applies the pending operators to the value on their right, back to a bracket or to one that's
// looser than `loosest`.
fn complete(
  edit network: Network,
  edit pending: List<Pending>,
  right: Slot,
  loosest: Binding,
) -> Slot {
  proved require right < network.sets.size and are_waiting_in(pending, network)
  claim result < network.sets.size and are_waiting_in(pending, network)
  claim network.extends(old network) and pending.size <= old pending.size
  claim result == network.sets.size - 1
    or (result == right and network == old network and pending == old pending)
  claim if loosest == :sum { pending.last() is none | some(:bracket) }

  var value = right
  while pending.last() is some(:operator(left, operation, binding))
      and Int(binding) >= Int(loosest) {
    value = network.add_equation(left, operation_between(left, operation, value), value)
    _ = pending.pop()
  }

  value
}

// A name times itself is a square. Every number and every result gets a new slot, even if it was
// written before, so two operands only share one if they're the same name. Brackets add no slot.
fn operation_between(left: Slot, written: Operation, right: Slot) -> Operation {
  is_same_name = left == right
  if written is :times and is_same_name { :square } else { written }
}

fn Reader.is_at_digit(edit self) -> Bool { @input.skip_to_token() is some(c) and c.is_digit() }

fn Reader.read_number(edit self, is_negative: Bool) -> Int {
  too_large = @error(:number_too_large)
  magnitude = i128(@input.eat_while(digits).to_u64() else fail too_large)
  Int.of(if is_negative { -magnitude } else { magnitude }) else fail too_large
}

fn Reader.read_name(edit self, names: Names) -> Slot {
  offset = @input.offset()
  name = @input.eat_while(name_bytes)
  names.get(name) else fail RuleError {
    source: @source,
    offset,
    problem: if name.is_empty() { :expected_value } else { :unknown_name(name) },
  }
}

fn Reader.read_operator(edit self) -> (Operation, Binding)? {
  claim if result is not none { @input.remaining() < old @input.remaining() }

  if @input.eat_token("+") { return (:plus, :sum) }
  if @input.eat_token("-") { return (:minus, :sum) }
  if @input.eat_token("*") { return (:times, :product) }
  if @input.eat_token("/") { return (:over, :product) }
  none
}

fn Reader.read_comparison(edit self) -> Comparison? {
  for comparison in comparisons {
    if @input.eat_token(comparison.symbol) { return comparison }
  }

  none
}

fn Reader.expect_end(edit self) {
  if @input.skip_to_token() is none { return }
  offset = @input.offset()
  problem: Problem = if @read_comparison() is none { :expected_operator } else { :extra_comparison }
  fail RuleError { source: @source, offset, problem }
}

fn Reader.error(self, take problem: Problem) -> RuleError {
  RuleError { source: @source, offset: @input.offset(), problem }
}
