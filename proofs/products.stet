part of products

// No multiple of row lies between below and above, which are on either side of n.
spec fn skips(row: Int, n: Int, below: Int, above: Int) -> Bool {
  row >= 1 and n - n % row <= below and above <= n - n % row + row
}

proof fn multiple_is_outside(row: Int, n: Int, below: Int, above: Int, y: Int) {
  require n >= 0, skips(row, n, below, above)
  claim row * y <= below or above <= row * y

  if y <= n / row { mul_monotonic(y, n / row, row) } else { mul_monotonic(n / row + 1, y, row) }
}

proof fn product_grows_with_both(x: Int, y: Int, larger_x: Int, larger_y: Int) {
  require 0 <= x <= larger_x, 0 <= y <= larger_y
  claim x * y <= larger_x * larger_y
}

// A gap is vacant if the rows from first to last skip it, and the others lie to one side of it.
proof fn gap_is_vacant(
  rows: Magnitudes,
  columns: Magnitudes,
  n: Int,
  first: Int,
  last: Int,
  gap: Span,
) {
  require n >= 0, last >= 0
  require first <= rows.low or (first - 1) * columns.high < gap.low
  require last >= rows.high or gap.high < (last + 1) * columns.low
  require every row in first..last + 1 { skips(row, n, gap.low - 1, gap.high + 1) }
  claim is_vacant(:product, rows, columns, gap)

  prove every x in rows.low..rows.high + 1 {
    every y in columns.low..columns.high + 1 { x * y < gap.low or gap.high < x * y }
  } by {
    if x < first {
      product_grows_with_both(x, y, first - 1, columns.high)
    } else if x > last {
      product_grows_with_both(last + 1, columns.low, x, y)
    } else {
      multiple_is_outside(x, n, gap.low - 1, gap.high + 1, y)
    }
  }
}
