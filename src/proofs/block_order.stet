// Sums along the rows and the columns of a square of block orders.
part of block_order

// Whatever is added up over a participant's blocks, each block gives its share once in each round.
pub proof fn each_round_has_every_block(
  kind: BlockOrder,
  blocks: Int,
  order: Int,
  rounds: Int,
  share: fn(Int) -> Int,
) {
  require blocks >= 1, order >= 0, rounds >= 0
  claim range_list(0, rounds * blocks)
      .sum(number => share(kind.entry(blocks, order, number % blocks)))
    == rounds * range_list(0, blocks).sum(share)

  latin.sum_along_laps(0, rounds * blocks, blocks, at => share(kind.entry(blocks, order, at)))

  sums.sum_in_any_order(blocks, at => kind.entry(blocks, order, at), share)
}

// And over whole laps of the orders, each block gives its share to any position once in each lap.
pub proof fn each_position_has_every_block(
  kind: BlockOrder,
  blocks: Int,
  orders: Int,
  position: Int,
  share: fn(Int) -> Int,
) {
  require kind is not :fixed, 0 <= position < blocks, orders >= 0, orders % blocks == 0
  claim range_list(0, orders).sum(order => share(kind.entry(blocks, order, position)))
    == orders / blocks * range_list(0, blocks).sum(share)

  (laps, whole) = (orders / blocks, range_list(0, blocks).sum(share))
  prove every lap in 0..laps {
    whole == range_list(0, blocks).sum(at => share(kind.entry(blocks, lap * blocks + at, position)))
  } by {
    one_lap_of_orders(kind, blocks, lap, position, share)
  }

  sums.sum_in_rows(laps, blocks, order => share(kind.entry(blocks, order, position)), _ => whole)
}

proof fn one_lap_of_orders(
  kind: BlockOrder,
  blocks: Int,
  lap: Int,
  position: Int,
  share: fn(Int) -> Int,
) {
  require kind is not :fixed, 0 <= position < blocks, lap >= 0
  claim range_list(0, blocks).sum(at => share(kind.entry(blocks, lap * blocks + at, position)))
    == range_list(0, blocks).sum(share)

  start = lap * blocks + kind.column(blocks, lap, position)
  prove every at in 0..blocks {
    kind.entry(blocks, lap * blocks + at, position) == (start + at) % blocks
  }

  latin.sum_along_laps(start, blocks, blocks, share)
}
