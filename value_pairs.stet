// Finds an equation's supported values by trying every pair of its operands' values. That's sure to
// find every gap, and can be quicker than a search when there are many.

import ./network { Operation, Role, Value, is_supported }
import ./spans { Integer, Span, holds, is_normal }

// Returns how many pairs there are, or none if there are more than max_count.
pub fn count(left: [Span], right: [Span], max_count: Size) -> Size? {
  pairs = try (try count_values(left)).checked_mul(try count_values(right))
  if 0 <= pairs <= max_count { pairs } else { none }
}

// Returns none if there are too many for an Int.
pub fn count_values(spans: [Span]) -> Int? {
  var total = 0
  for span in spans {
    size = try Int.of(i128(try Int.of(span.high)) - (try Int.of(span.low)) + 1)
    total = try total.checked_add(size)
  }

  total
}

// Returns none if an operand has more than max_count values.
pub fn try_all(
  operation: Operation,
  role: Role,
  left: [Span],
  right: [Span],
  out: [Span],
  max_count: Size,
) -> List<Span>? {
  proved require is_normal(out)
  claim if result is some(found) {
    is_normal(found) and every n: Integer {
      holds(found, n.value) == is_supported(operation, role, left, right, out, n.value)
    }
  }

  (xs, ys) = (try spans.one_by_one(left, max_count), try spans.one_by_one(right, max_count))
  var found = List<Span>()
  for i, x in xs {
    invariant every n: Integer {
      holds(found, n.value) == is_supported(operation, role, xs[..i], ys, out, n.value)
    }

    for j, y in ys {
      invariant every n: Integer {
        holds(found, n.value)
          == (is_supported(operation, role, xs[..i], ys, out, n.value)
            or is_supported(operation, role, [x], ys[..j], out, n.value))
      }

      match operation.apply(Value(x.low), Value(y.low)) {
        :value(z) => if spans.find(out, z) is not none {
          found.push(match role {
            :left => x
            :right => y
            :out => Span { low: z, high: z }
          })
        }
        :nothing => {}
        :overflow => return none
      }
    }
  }

  spans.normalize(found)
}
