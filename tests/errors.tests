// Names and texts that are wrong.

import rangeset { RangeSet }
import rangeset/rules { Problem, Quantity, Requirement, RuleError, Rules }

fn quantities(names: [Str]) -> List<Quantity> {
  names.map(name => Quantity(name, RangeSet.between(2, 5)))
}

fn error_of(names: [Str], requirements: [Requirement]) -> RuleError? {
  _ = Rules.of(quantities(names), requirements) catch error { return error }
  none
}

fn flaw(text: Str) -> (Int, Problem)? {
  error = try error_of(["bays"], [:holds(text)])
  (error.offset, error.problem)
}

test flaw {
  "bays * (2 + 1 = 6"            => (14, :expected_closing_bracket)
  "bays * depth = 6"             => (7, :unknown_name("depth"))
  "1 < bays < 5"                 => (9, :extra_comparison)
  "bays + 1"                     => (8, :expected_comparison)
  "bays < 99999999999999999999"  => (7, :number_too_large)
  "bays < 9223372036854775808"   => (7, :number_too_large)
  "bays < -9223372036854775809"  => (8, :number_too_large)
  "bays < 1-9223372036854775808" => (9, :number_too_large)
  ""                             => (0, :expected_value)
  "bays =  "                     => (8, :expected_value)
  "bays == 1"                    => (6, :expected_value)
  "bays < = 1"                   => (7, :expected_value)
  "+bays = 1"                    => (0, :expected_value)
  "() = 1"                       => (1, :expected_value)
  "bays = - é"                   => (9, :expected_value)
  "bays ! 1"                     => (5, :expected_operator)
  "2bays = 4"                    => (1, :expected_operator)
  "bays = 1 2"                   => (9, :expected_operator)
  "bays = 1.5"                   => (8, :expected_operator)
  "(bays)) = 1"                  => (6, :unopened_bracket)
  "(bays = 1)"                   => (6, :expected_closing_bracket)
  "Bays = 1"                     => (0, :unknown_name("Bays"))
  "bays>-9223372036854775808"    => none
  "\tbays\n!= --(007) "          => none
}

test "a name that's invalid or given twice is refused" {
  expect error_of(["bays", "a", "bays"], [])
    == RuleError { source: :quantity(2), offset: 0, problem: :repeated_name("bays") }

  for (name, offset) in [("2x", 0), ("", 0), ("a b", 1), (" a", 0), ("café", 3), ("a-b", 1)] {
    expect error_of(["a", name], [])
      == RuleError { source: :quantity(1), offset, problem: :invalid_name(name) }
  }

  expect error_of(["_", "x2", "Bays_2", "bays_2"], []) is none
}

test "an error says what's wrong and where" {
  unknown = error_of(["bays"], [:holds("bays > 2"), :holds("bays * depth = 6")])
  expect unknown.map(error => "{error}") == "requirement 2, column 8: no quantity is named 'depth'"
  expect error_of(["bays"], [:lies_in("bays < 3", RangeSet.all())])
    == RuleError { source: :requirement(0), offset: 5, problem: :extra_comparison }
}

fn message_of(call: fn() fails RuleError) -> Text? {
  call() catch error { return "{error}" }
  none
}

test "an error's message names the text or the name that it's in" {
  rules = Rules.of(quantities(["a"]), [])
  expect message_of(() => { _ = rules.evaluate("(a + 1") })
    == "the formula, column 7: expected an operator or ')'"
  expect message_of(() => { _ = rules.evaluate("a + 1)") })
    == "the formula, column 6: this ')' closes no bracket"
  expect message_of(() => { _ = Rules.of(quantities(["a"]), [:holds("a + 1")]) })
    == "requirement 1, column 6: expected a comparison: =, !=, <, <=, > or >="
  expect message_of(() => { _ = rules.choose("b", RangeSet.all()) })
    == "the chosen name, column 1: no quantity is named 'b'"
  expect message_of(() => { _ = Rules.of(quantities(["a", "a"]), []) })
    == "quantity 2, column 1: 'a' is given twice"
}

test "brackets may nest to any depth" {
  expect flaw("{"-(".repeat(100_000)}bays{")".repeat(100_000)} = 1") is none
  expect flaw("(".repeat(100_000)) == (100_000, :expected_value)
}

const tokens: List<Text> = [
  "bays", "x", "1", "99999999999999999999", "(", ")", "-", "*", "/", "<", "=", "!", " ", "é",
]

test "any text is either read, or refused at a place in it" (picks: List<u8>, tail: Text) {
  start = picks.map(pick => tokens[Int(pick) % tokens.size]).join("")
  for text in [start, start + tail] {
    if flaw(text) is some((offset, _)) { expect offset <= text.size }
  }
}
