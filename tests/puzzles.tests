// Random rules, and a slow, plain model of what they mean. It keeps each formula as a tree, and
// shares no code with the package.

import big { Integer }
import random { Rng }
import rangeset { RangeSet }
import rangeset/rules { Quantity, Requirement, Rules }

import ../helpers { values_in }
import ./samples { Operator, includes }

pub type Formula = name(Int) | number(Int) | negated(Formula) | joined(Formula, Operator, Formula)

pub table Relation | symbol: Str {
  equal            | "="
  unequal          | "!="
  less             | "<"
  at_most          | "<="
  greater          | ">"
  at_least         | ">="
}

pub type Demand = compared(Formula, Relation, Formula) | lies_in(Formula, RangeSet)

// The quantities are named q0, q1 and so on.
pub data Puzzle { sets: List<RangeSet>, demands: List<Demand> }

// Writes only the brackets that are needed where an operator of this strength binds it.
pub fn Formula.text(self, strength: Int = 0) -> Text {
  match self {
    :name(index) => "q{index}"
    :number(n) => "{n}"
    :negated(inner) => "-{inner.text(3)}"
    :joined(left, operator, right) => {
      own = if operator is :add | :sub { 1 } else { 2 }
      text = "{left.text(own)}{[" + ", "-", "*", " / "][Int(operator)]}{right.text(own + 1)}"
      if own < strength { "({text})" } else { text }
    }
  }
}

pub fn Formula.value(self, values: [Integer]) -> Integer? {
  match self {
    :name(index) => values[index]
    :number(n) => Integer.from_int(n)
    :negated(inner) => (try inner.value(values)).neg()
    :joined(left, operator, right) =>
      operator.apply(try left.value(values), try right.value(values))
  }
}

fn Relation.holds(self, x: Integer, y: Integer) -> Bool {
  order = x.compare(y)
  match self {
    :equal => order == 0
    :unequal => order != 0
    :less => order < 0
    :at_most => order <= 0
    :greater => order > 0
    :at_least => order >= 0
  }
}

pub fn Demand.is_met(self, values: [Integer]) -> Bool {
  match self {
    :compared(left, relation, right) =>
      left.value(values) is some(x) and right.value(values) is some(y) and relation.holds(x, y)
    :lies_in(formula, set) => formula.value(values) is some(n) and includes(set, n)
  }
}

pub fn Puzzle.rules(self) -> Rules {
  Rules.of(
    List.filled_by(@sets.size, at => Quantity("q{at}", @sets[at])),
    @demands.map(demand => match demand {
      :compared(left, relation, right) =>
        Requirement.holds("{left.text()}{relation.symbol}{right.text()}")
      :lies_in(formula, set) => Requirement.lies_in(formula.text(), set)
    }),
  )
}

// Lists every solution. The sets have to be small.
pub fn Puzzle.solutions(self) -> List<List<Integer>> {
  var all: List<List<Integer>> = [[]]
  for set in @sets {
    all = all.flat_map(start => values_in(set).map(n => start + [Integer.from_int(n)]))
  }

  all.filter(values => @demands.all(demand => demand.is_met(values)))
}

// Makes random formulas. Unless names may repeat, it uses each at most once.
pub data Maker { rng: Rng, name_count: Int, may_repeat: Bool, used: Int = 0 }

pub fn Maker.formula(edit self, depth: Int) -> Formula {
  if depth == 0 or @rng.below(4) == 0 { return @leaf() }
  if @rng.below(6) == 0 { return :negated(@formula(depth - 1)) }
  left = @formula(depth - 1)
  operator = Operator.all[@rng.below(4)]
  :joined(left, operator, @formula(depth - 1))
}

fn Maker.leaf(edit self) -> Formula {
  if @rng.below(4) == 0 or @used == @name_count { return :number(@rng.below(11) - 3) }
  if @may_repeat { return :name(@rng.below(@name_count)) }
  @used += 1
  :name(@used - 1)
}

pub fn Maker.demand(edit self) -> Demand {
  left = @formula(2)
  if @rng.below(4) == 0 { return :lies_in(left, @small_set(12)) }
  relation = Relation.all[@rng.below(6)]
  :compared(left, relation, @formula(1))
}

pub fn Maker.small_set(edit self, max_size: Int) -> RangeSet {
  RangeSet.of_values(List.filled_by(1 + @rng.below(max_size), _ => @rng.below(15) - 5))
}

pub fn Maker.small_puzzle(edit self) -> Puzzle {
  sets = List.filled_by(@name_count, _ => @small_set(8))
  Puzzle { sets, demands: List.filled_by(@rng.below(4), _ => @demand()) }
}
