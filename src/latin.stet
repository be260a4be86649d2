// The cyclic Latin square. It moves items through their conditions, blocks through their positions,
// and each item list through the block orders as the seats of a rotation go by.

// The cyclic square of this size, which repeats without end in both directions.
pub fn cyclic(row: Size, column: Size, size: Size) -> Size {
  require size >= 1
  claim result == (row + column) % size  // This ties it to `visits`.

  (row + column) % size
}

// How often `symbol` comes in the first `length` columns of a row of the cyclic square. The square
// is symmetric, so this is true of a column too.
pub spec fn visits(row: Int, length: Int, size: Int, symbol: Int) -> Int {
  if length <= 0 or size <= 0 { return 0 }
  visits(row, length - 1, size, symbol) + Int((row + length - 1) % size == symbol)
}

// With an item for the row, it meets every condition equally over a rotation of the item lists.
// With an item list for the row, it has equally many items in every condition.
pub proof fn whole_laps_visit_equally(row: Int, laps: Int, size: Int, symbol: Int) {
  require row >= 0, laps >= 0, 0 <= symbol < size
  claim visits(row, laps * size, size, symbol) == laps

  visits_so_far(row, laps * size, size, symbol)
}

// So whatever is added up along whole laps, each symbol gives its share once in each.
pub proof fn sum_along_laps(row: Int, length: Int, size: Int, share: fn(Int) -> Int) {
  require row >= 0, length >= 0, size >= 1, length % size == 0
  claim range_list(0, length).sum(column => share((row + column) % size))
    == length / size * range_list(0, size).sum(share)

  symbols = range_list(0, size)
  sum_by_visits(row, length, size, share)
  prove every symbol in symbols { visits(row, length, size, symbol) == length / size } by {
    whole_laps_visit_equally(row, length / size, size, symbol)
  }

  sum_scaled(
    symbols,
    length / size,
    share,
    symbol => visits(row, length, size, symbol) * share(symbol),
  )
}

proof fn sum_by_visits(row: Int, length: Int, size: Int, share: fn(Int) -> Int) {
  require row >= 0, length >= 0, size >= 1
  claim range_list(0, length).sum(column => share((row + column) % size))
    == range_list(0, size).sum(symbol => visits(row, length, size, symbol) * share(symbol))

  if length == 0 { return }
  sum_by_visits(row, length - 1, size, share)
  sum_differs_at(
    range_list(0, size),
    (row + length - 1) % size,
    symbol => visits(row, length, size, symbol) * share(symbol),
    symbol => visits(row, length - 1, size, symbol) * share(symbol),
  )
}

proof fn visits_so_far(row: Int, length: Int, size: Int, symbol: Int) {
  require row >= 0, length >= 0, 0 <= symbol < size
  claim visits(row, length, size, symbol)
    == (row + length + size - 1 - symbol) / size - (row + size - 1 - symbol) / size

  if length > 0 { visits_so_far(row, length - 1, size, symbol) }
}
