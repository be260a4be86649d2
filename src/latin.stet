// Latin squares, which rotate items through conditions.

// The cyclic square of this size, which repeats without end in both directions.
pub fn cyclic(row: Size, column: Size, size: Size) -> Size {
  require size >= 1
  claim result == (row + column) % size  // This ties it to `visits`.

  (row + column) % size
}

// How often `symbol` comes in the first `length` places of a row of the cyclic square. The square
// is symmetric, so this is true of a column too.
pub spec fn visits(row: Int, length: Int, size: Int, symbol: Int) -> Int {
  if length <= 0 or size <= 0 { return 0 }
  visits(row, length - 1, size, symbol) + Int((row + length - 1) % size == symbol)
}

// With an item for the row, it meets every condition equally over a rotation of the item lists.
// With an item list for the row, it has equally many items in every condition.
pub proof fn whole_laps_visit_equally(row: Int, laps: Int, size: Int, symbol: Int) {
  require row >= 0, laps >= 0, 0 <= symbol < size
  claim visits(row, laps * size, size, symbol) == laps

  visits_so_far(row, laps * size, size, symbol)
}

proof fn visits_so_far(row: Int, length: Int, size: Int, symbol: Int) {
  require row >= 0, length >= 0, 0 <= symbol < size
  claim visits(row, length, size, symbol)
    == (row + length + size - 1 - symbol) / size - (row + size - 1 - symbol) / size

  if length > 0 { visits_so_far(row, length - 1, size, symbol) }
}
