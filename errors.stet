// What can be wrong with the names and texts that a caller gives, and where.

// The offset counts bytes from the start of the name or text, and is 0 at its first.
pub data RuleError { source: Source, offset: Size, problem: Problem }

// A quantity or a requirement is given by its index in the caller's list. The other two are the
// text that was passed to `evaluate`, and the name that was passed to `choose`.
pub type Source = quantity(Size) | requirement(Size) | formula | choice

pub type Problem =
  | invalid_name(Text)
  | repeated_name(Text)
  | unknown_name(Text)
  | number_too_large
  | expected_value
  | expected_operator
  | expected_closing_bracket
  | unopened_bracket
  | expected_comparison
  | extra_comparison

pub RuleError is Shown {
  fn text(self) -> Text {
    source = match @source {
      :quantity(index) => "quantity {index + 1}"
      :requirement(index) => "requirement {index + 1}"
      :formula => "the formula"
      :choice => "the chosen name"
    }

    "{source}, column {@offset + 1}: {@problem}"
  }
}

pub Problem is Shown {
  fn text(self) -> Text {
    match self {
      :invalid_name(name) =>
        "'{name}' isn't a name, which has ASCII letters, digits and _, and no digit first"
      :repeated_name(name) => "'{name}' is given twice"
      :unknown_name(name) => "no quantity is named '{name}'"
      :number_too_large => "the number is too large for a range"
      :expected_value => "expected a name, a number or '('"
      :expected_operator => "expected an operator"
      :expected_closing_bracket => "expected an operator or ')'"
      :unopened_bracket => "this ')' closes no bracket"
      :expected_comparison => "expected a comparison: =, !=, <, <=, > or >="
      :extra_comparison => "a formula can't have a comparison, and a requirement has only one"
    }
  }
}
