// The magnitudes y for which x / y is among some quotients, for some dividend x.

import ./magnitudes { Magnitudes, over }
import ./spans { Span, far }

// Returns all of them. They have no gaps, so they need no search.
pub fn all(dividends: Magnitudes, quotients: Magnitudes) -> Span? {
  spans.between(
    dividends.low / (quotients.high + 1) + 1,
    if quotients.is_zero() { far } else { over(dividends.high, quotients.low) },
  )
}
