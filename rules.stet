// A product's rules, stated once as named quantities and requirements on them.

pub module

must not panic

import ./errors
import ./network { Network }
import ./parser { Names }
import ./rangeset { RangeSet }

pub type RuleError = errors.RuleError
pub type Source = errors.Source
pub type Problem = errors.Problem

// A name has ASCII letters, digits and underscores, and doesn't begin with a digit.
pub data Quantity { name: Text, set: RangeSet }

pub fn Quantity.new(take name: Text, take set: RangeSet) -> Quantity { Quantity { name, set } }

pub type Requirement =
  // Two formulas joined by one of =, !=, <, <=, > and >=.
  | holds(Text)
  // A formula, and the set that it must lie in.
  | lies_in(Text, RangeSet)

// A solution gives each name one value from its set, and meets every requirement.
pub type Rules { names: Names, network: Network }

// Fails at the first name or text that's wrong.
pub fn Rules.of(quantities: [Quantity], requirements: [Requirement]) -> Rules fails RuleError {
  var names = Names(), network = Network.new()
  for index, quantity in quantities {
    Quantity { name, set } = quantity
    source: Source = :quantity(index)
    if parser.find_flaw(name) is some(offset) {
      fail RuleError { source, offset, problem: :invalid_name(name) }
    }

    if names.has(name) {
      fail RuleError { source, offset: 0, problem: :repeated_name(name) }
    }

    names[name] = network.add_slot(set)
  }

  for index, requirement in requirements {
    match requirement {
      :holds(text) => parser.add_comparison(edit network, names, text, :requirement(index))
      :lies_in(text, set) => {
        // The formula may be just a name, whose own set has to stay as it was given. So this set
        // goes on a step that adds 0.
        value = parser.add_formula(edit network, names, text, :requirement(index))
        _ = network.add_step(value, :plus, network.add_number(0), set)
      }
    }
  }

  Rules { names, network }
}
