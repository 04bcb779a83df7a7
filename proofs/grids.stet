part of grids

proof fn neighbors_are_evenly_spaced(grid: Grid, known: Int) {
  require grid.has(known)
  claim grid.has(known + grid.spacing) and grid.has(known - grid.spacing)
  claim every n: Integer {
    if 0 < (n.value - known).abs() < grid.spacing { not grid.has(n.value) }
  }
}

// Rounding an end up or down lands on the grid, and passes none of its values.
proof fn rounds_to_nearest(grid: Grid, end: Int) {
  spec up = end + (grid.start - end).floor_mod(grid.spacing)
  spec down = end - (end - grid.start).floor_mod(grid.spacing)
  claim grid.has(up) and grid.has(down)
  claim every n: Integer {
    if end <= n.value < up or down < n.value <= end { not grid.has(n.value) }
  }
}

proof fn counts_each_value(grid: Grid, low: Int, high: Int, first: Int, last: Int) {
  require low <= first <= last <= high, grid.has(first), grid.has(last)
  claim grid.count(low, high) >= (last - first) / grid.spacing + 1
  decreases high - low

  if last < high {
    counts_each_value(grid, low, high - 1, first, last)
  } else if first < last {
    counts_each_value(grid, low, high - 1, first, last - grid.spacing)
  }
}
