part of products

// No multiple of row lies between below and above, which are on either side of n.
spec fn skips(row: Int, n: Int, below: Int, above: Int) -> Bool {
  row >= 1 and n - n % row <= below and above <= n - n % row + row
}

// A gap is vacant if the rows from first to last skip it, and the others lie to one side of it.
proof fn gap_is_vacant(
  rows: Magnitudes,
  columns: Magnitudes,
  n: Int,
  first: Int,
  last: Int,
  gap: Span,
) {
  require n >= 0, last >= 0
  require first <= rows.low or (first - 1) * columns.high < gap.low
  require last >= rows.high or gap.high < (last + 1) * columns.low
  require every row in first..last + 1 { skips(row, n, gap.low - 1, gap.high + 1) }
  claim is_vacant(:product, rows, columns, gap)
}
