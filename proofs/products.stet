part of products

// No multiple of row lies between below and above, which are on either side of n.
spec fn skips(row: Int, n: Int, below: Int, above: Int) -> Bool {
  row >= 1 and n - n % row <= below and above <= n - n % row + row
}

proof fn no_multiple_between(row: Int, column: Int, n: Int, below: Int, above: Int) {
  require n >= 0, skips(row, n, below, above)
  claim row * column <= below or above <= row * column
}

// A gap is vacant if the rows from first to last skip it, and the others lie to one side of it.
proof fn gap_is_vacant(
  rows: Magnitudes,
  columns: Magnitudes,
  n: Int,
  first: Int,
  last: Int,
  gap: Span,
) {
  require n >= 0, last >= 0, 0 <= gap.low, gap.high < far
  require first <= rows.low or columns.high < far and (first - 1) * columns.high < gap.low
  require rows.high < far and last >= rows.high or gap.high < (last + 1) * columns.low
  require every row in first..last + 1 { skips(row, n, gap.low - 1, gap.high + 1) }
  claim is_vacant(:product, rows, columns, gap)

  prove every row: Integer {
    every column: Integer {
      if rows.has(row.value) and columns.has(column.value) { not gap.has(row.value * column.value) }
    }
  } by {
    if first <= row.value <= last {
      no_multiple_between(row.value, column.value, n, gap.low - 1, gap.high + 1)
    }
  }
}

// The table's first entry is a product, and so is all of a row or a column whose number is 1.
proof fn edges_are_products(a: Magnitudes, b: Magnitudes) {
  claim gives(:product, a, b, a.low * b.low)
  claim if a.low == 1 { is_solid(:product, a, b, b.span()) }
  claim if b.low == 1 { is_solid(:product, a, b, a.span()) }

  witness(:product, a, b, a.low, b.low, a.low * b.low)
}

// At least max_rows rows cross n, from where the crowd starts until too few rows are left.
proof fn rows_cross(rows: Magnitudes, columns: Magnitudes, max_rows: u32, n: Magnitude) {
  require rows.high - rows.low > max_rows, columns.high - columns.low > max_rows
  require crowd_start(rows, columns, max_rows) <= n
  require rows.high == far or columns.high == far or n <= (rows.high - max_rows) * columns.high
  claim count_rows(rows, columns, n) >= max_rows

  spec row = n / columns.low - max_rows
  prove row >= rows.low and row > columns.low * max_rows / (columns.high - columns.low)
  prove row * (columns.high - columns.low) > columns.low * max_rows
  prove (row + 1) * columns.high >= n
}
