// A product's rules, stated once as named quantities and requirements on them.

pub module

must not panic

import ./errors
import ./network { Network, Slot }
import ./parser { Names }
import ./rangeset { Limits, RangeSet }
import ./solver

pub type RuleError = errors.RuleError
pub type Source = errors.Source
pub type Problem = errors.Problem

// A name has ASCII letters, digits and underscores, and doesn't begin with a digit.
pub data Quantity { name: Text, set: RangeSet }

pub fn Quantity.new(take name: Text, take set: RangeSet) -> Quantity { Quantity { name, set } }

pub type Requirement =
  // Two formulas joined by one of =, !=, <, <=, > and >=.
  | holds(Text)
  // A formula, and the set that it must lie in.
  | lies_in(Text, RangeSet)

// A solution gives each name one value from its set, and meets every requirement.
pub type Rules { names: Names, network: Network }
  claim @names.size <= @network.sets.size
  claim every _, slot in @names { slot < @names.size }

// Fails at the first name or text that's wrong.
pub fn Rules.of(quantities: [Quantity], requirements: [Requirement]) -> Rules fails RuleError {
  claim terminates

  var names = Names(), network = Network.new()
  for index, quantity in quantities {
    Quantity { name, set } = quantity
    source: Source = :quantity(index)
    if parser.find_flaw(name) is some(offset) {
      fail RuleError { source, offset, problem: :invalid_name(name) }
    }

    if names.has(name) {
      fail RuleError { source, offset: 0, problem: :repeated_name(name) }
    }

    names[name] = network.add_slot(set)
  }

  for index, requirement in requirements {
    match requirement {
      :holds(text) => parser.add_comparison(edit network, names, text, :requirement(index))
      :lies_in(text, set) => {
        // The formula may be just a name, whose own set has to stay as it was given. So this set
        // goes on a step that adds 0.
        value = parser.add_formula(edit network, names, text, :requirement(index))
        _ = network.add_step(value, :plus, network.add_number(0), set)
      }
    }
  }

  Rules { names, network }
}

// Returns the same rules, with another set in place of the one that a quantity was given.
pub fn Rules.choose(self, name: Str, take set: RangeSet) -> Rules fails RuleError {
  claim terminates

  slot = @names.get(name)
    else fail RuleError { source: :choice, offset: 0, problem: :unknown_name(name) }
  var network = copy @network
  network.replace_set(slot, set)
  Rules { names: @names, network }
}

// Returns the values that each quantity has in some solution, by name and in the order given. As
// with a narrowed operand, the cap never closes a gap that a quantity was given.
pub fn Rules.narrow(self, limits: Limits = Limits {}) -> Map<Text, RangeSet> {
  claim terminates

  slots = List.filled_by(@names.size, at => Slot(at))
  found = solver.solve(@network, @network.steps.size, slots, limits)
  var answers = Map<Text, RangeSet>()
  for name, slot in @names {
    given = @network.sets[slot].spans
    answers[name] = rangeset.finish(found.values[slot], found.is_exact, limits, given)
  }

  answers
}

// Returns the values that a formula takes over the solutions. Where it divides by 0, it gives none.
pub fn Rules.evaluate(self, formula: Str, limits: Limits = Limits {}) -> RangeSet fails RuleError {
  claim terminates

  var network = copy @network
  slot = parser.add_formula(edit network, @names, formula, :formula)
  found = solver.solve(network, @network.steps.size, [slot], limits)
  rangeset.finish(found.values[0], found.is_exact, limits)
}
