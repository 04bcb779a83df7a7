// A product's rules, stated once as named quantities and requirements on them.

pub module

must not panic

import ./errors
import ./gaps
import ./network { Network, Slot }
import ./parser { Names }
import ./rangeset { Limits, RangeSet }
import ./solver
import ./spans { Integer }

pub type RuleError = errors.RuleError
pub type Source = errors.Source
pub type Problem = errors.Problem

// A name has ASCII letters, digits and underscores, and doesn't begin with a digit.
pub data Quantity { name: Text, set: RangeSet }

pub fn Quantity.new(take name: Text, take set: RangeSet) -> Quantity { Quantity { name, set } }

pub type Requirement =
  // Two formulas joined by one of =, !=, <, <=, > and >=.
  | holds(Text)
  // A formula, and the set that it must lie in.
  | lies_in(Text, RangeSet)

// A solution gives each name one value from its set, and meets every requirement.
pub type Rules { names: Names, network: Network }
  claim @names.size <= @network.sets.size
  claim every _, slot in @names { slot < @names.size }

// Fails at the first name or text that's wrong.
pub fn Rules.of(quantities: [Quantity], requirements: [Requirement]) -> Rules fails RuleError {
  claim terminates
  claim if succeeds {
    every quantity in quantities { result.given(quantity.name) == quantity.set }
  }

  var names = Names(), network = Network.new()
  for index, quantity in quantities {
    invariant every done in quantities[..index] {
      names.get(done.name) is some(slot) and network.sets.get(slot) == done.set
    }

    Quantity { name, set } = quantity
    source: Source = :quantity(index)
    if parser.find_flaw(name) is some(offset) {
      fail RuleError { source, offset, problem: :invalid_name(name) }
    }

    if names.has(name) {
      fail RuleError { source, offset: 0, problem: :repeated_name(name) }
    }

    names[name] = network.add_slot(set)
  }

  for index, requirement in requirements {
    match requirement {
      :holds(text) => parser.add_comparison(edit network, names, text, :requirement(index))
      :lies_in(text, set) => {
        // The formula may be just a name, whose own set has to stay as it was given. So this set
        // goes on an equation that adds 0.
        value = parser.add_formula(edit network, names, text, :requirement(index))
        _ = network.add_equation(value, :plus, network.add_number(0), set)
      }
    }
  }

  Rules { names, network }
}

// Returns the same rules, with another set in place of the one that a quantity was given.
pub fn Rules.choose(self, name: Str, take set: RangeSet) -> Rules fails RuleError {
  claim terminates
  claim fails == (@given(name) is none)
  claim if succeeds {
    @names.get(name) is some(slot)
      and identical(result.names, @names)
      and result.network.equations == @network.equations
      and result.network.sets == @network.sets.with_item_at(slot, old set)
  }

  slot = @names.get(name)
    else fail RuleError { source: :choice, offset: 0, problem: :unknown_name(name) }
  var network = copy @network
  network.replace_set(slot, set)
  Rules { names: @names, network }
}

// Returns the values that each quantity has in some solution, by name and in the order given. As
// with a narrowed operand, the cap never closes a gap that a quantity was given.
pub fn Rules.narrow(self, limits: Limits = Limits {}) -> Map<Text, RangeSet> {
  claim terminates
  claim every name, slot in @names {
    result.get(name) is some(set) and is_narrowed(set, @network, slot, limits)
  }

  slots = List.filled_by(@names.size, at => Slot(at))
  found = solver.solve(@network, @network.equations.size, slots, limits)
  var answers = Map<Text, RangeSet>()
  for name, slot in @names {
    invariant every done, at in @names {
      _rest.has(done) or answers.get(done) is some(set) and is_narrowed(set, @network, at, limits)
    }

    given = @network.sets[slot].spans
    answer = rangeset.finish(found.values[slot], found.is_exact, limits, given)
    proof gaps.no_more_pieces_than(answer.spans, limits.max_pieces, given)
    prove is_narrowed(answer, @network, slot, limits)
    answers[name] = answer
  }

  answers
}

// Returns the values that a formula takes over the solutions. Where it divides by 0, it gives none.
pub fn Rules.evaluate(self, formula: Str, limits: Limits = Limits {}) -> RangeSet fails RuleError {
  claim terminates
  claim if succeeds and @with_formula(formula) returns extended {
    is_true_of(result, extended.network, extended.slot) and result.spans.size <= limits.max_pieces
  }

  Extended { network, slot } = @with_formula(formula)
  found = solver.solve(network, @network.equations.size, [slot], limits)
  rangeset.finish(found.values[0], found.is_exact, limits)
}

// The rules' network with a formula's equations added, and the slot of that formula's value.
data Extended { network: Network, slot: Slot }

fn Rules.with_formula(self, formula: Str) -> Extended fails RuleError {
  var network = copy @network
  slot = parser.add_formula(edit network, @names, formula, :formula)
  Extended { network, slot }
}

// The set that a quantity was given, or none if there's no such quantity.
pub spec fn Rules.given(self, name: Str) -> RangeSet? { @network.sets.get(try @names.get(name)) }

// The answer has every value that the slot has in a solution. If it's marked exact, it has no
// others, and it's empty unless every given set was exact.
spec fn is_true_of(answer: RangeSet, network: Network, slot: Int) -> Bool {
  (if answer.is_exact { answer.spans.size == 0 or network.is_exact() }) and every n: Integer {
    (if network.can_be(slot, n.value) { answer.includes(n.value) })
      and (if answer.is_exact and answer.includes(n.value) { network.can_be(slot, n.value) })
  }
}

// The answer is true, has no value that the quantity wasn't given, and is capped as an operand is.
spec fn is_narrowed(answer: RangeSet, network: Network, slot: Int, limits: Limits) -> Bool {
  given = network.sets.get(slot) else return false
  is_true_of(answer, network, slot)
    and spans.is_inside(answer.spans, given.spans)
    and answer.keeps_to_cap(given, limits)
}
