// The magnitudes y for which x / y is among some quotients, for some dividend x.

import ./kinds { gives, is_hull, is_solid, witness }
import ./magnitudes { Magnitudes, over }
import ./spans { Integer, Span, far }

// Returns all of them. They have no gaps, so they need no search.
pub fn all(dividends: Magnitudes, quotients: Magnitudes) -> Span? {
  claim is_hull(:divisor, dividends, quotients, result)
  claim if result is some(span) { is_solid(:divisor, dividends, quotients, span) }

  found = try spans.between(
    dividends.low / (quotients.high + 1) + 1,
    if quotients.is_zero() { far } else { over(dividends.high, quotients.low) },
  )

  prove every n: Integer {
    if found.has(n.value) { gives(:divisor, dividends, quotients, n.value) }
  } by {
    spec x = max(dividends.low, quotients.low * n.value)
    witness(:divisor, dividends, quotients, x, x / n.value, n.value)
  }

  found
}
