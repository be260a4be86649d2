// The orders in which participants take their blocks.
import ./latin
import ./sums

pub type BlockOrder =
  | balanced  // a Williams square, in which each block also follows each other equally often
  | latin     // a cyclic square
  | fixed     // as written, for everyone

// The number of orders that it takes to balance this many blocks.
pub fn BlockOrder.period(self, blocks: Size) -> Int {
  match self {
    :balanced => if blocks % 2 == 1 and blocks > 1 { 2 * blocks } else { blocks }
    :latin => blocks
    :fixed => 1
  }
}

// The block that comes at this position in this order. The orders repeat after their period.
pub fn BlockOrder.block_at(self, blocks: Size, order: Size, position: Size) -> Size {
  require position < blocks
  claim result < blocks and result == @entry(blocks, order, position)

  match self {
    :balanced => {
      // An odd number of blocks needs the square's mirror image too.
      is_mirrored = order % @period(blocks) >= blocks
      place = if is_mirrored { blocks - 1 - position } else { position }
      latin.cyclic(order, zigzag(blocks, place), blocks)
    }
    :latin => latin.cyclic(order, position, blocks)
    :fixed => position
  }
}

// The first row of a Williams square: 0, 1, n - 1, 2, n - 2 and so on.
fn zigzag(blocks: Size, place: Size) -> Size {
  require place < blocks

  if place % 2 == 1 or place == 0 { (place + 1) / 2 } else { blocks - place / 2 }
}

// The same for proofs, which can't call code inside a sum. The lemmas below give it its meaning.
pub spec fn BlockOrder.entry(self, blocks: Int, order: Int, position: Int) -> Int {
  opaque
  if blocks <= 0 or self is :fixed { return position }
  (order + @column(blocks, order / blocks, position)) % blocks
}

// The column of the cyclic square that a position reads in this lap of the orders.
spec fn BlockOrder.column(self, blocks: Int, lap: Int, position: Int) -> Int {
  if self is not :balanced { return position }
  place = if blocks % 2 == 1 and lap % 2 == 1 { blocks - 1 - position } else { position }
  if place % 2 == 1 or place == 0 { (place + 1) / 2 } else { blocks - place / 2 }
}

// Whatever is added up over a participant's blocks, each block gives its share once in each round.
pub proof fn each_round_has_every_block(
  kind: BlockOrder,
  blocks: Int,
  order: Int,
  rounds: Int,
  share: fn(Int) -> Int,
) {
  require blocks >= 1, order >= 0, rounds >= 0
  claim range_list(0, rounds * blocks)
      .sum(number => share(kind.entry(blocks, order, number % blocks)))
    == rounds * range_list(0, blocks).sum(share)

  latin.sum_along_laps(0, rounds * blocks, blocks, at => share(kind.entry(blocks, order, at)))
  prove every b in 0..blocks {
    every a in 0..b { kind.entry(blocks, order, a) != kind.entry(blocks, order, b) }
  }

  sums.sum_in_any_order(blocks, at => kind.entry(blocks, order, at), share)
}

// And over whole laps of the orders, each block gives its share to any position once in each lap.
pub proof fn each_position_has_every_block(
  kind: BlockOrder,
  blocks: Int,
  orders: Int,
  position: Int,
  share: fn(Int) -> Int,
) {
  require kind is not :fixed, 0 <= position < blocks, orders >= 0, orders % blocks == 0
  claim range_list(0, orders).sum(order => share(kind.entry(blocks, order, position)))
    == orders / blocks * range_list(0, blocks).sum(share)

  (laps, whole) = (orders / blocks, range_list(0, blocks).sum(share))
  prove every lap in 0..laps {
    whole == range_list(0, blocks).sum(at => share(kind.entry(blocks, lap * blocks + at, position)))
  } by {
    one_lap_of_orders(kind, blocks, lap, position, share)
  }

  sums.sum_in_rows(laps, blocks, order => share(kind.entry(blocks, order, position)), _ => whole)
  sum_bounds(range_list(0, laps), _ => whole, whole, whole)
}

proof fn one_lap_of_orders(
  kind: BlockOrder,
  blocks: Int,
  lap: Int,
  position: Int,
  share: fn(Int) -> Int,
) {
  require kind is not :fixed, 0 <= position < blocks, lap >= 0
  claim range_list(0, blocks).sum(at => share(kind.entry(blocks, lap * blocks + at, position)))
    == range_list(0, blocks).sum(share)

  start = lap * blocks + kind.column(blocks, lap, position)
  prove every at in 0..blocks {
    kind.entry(blocks, lap * blocks + at, position) == (start + at) % blocks
  } by {
    index_splits(lap, at, blocks)
  }

  latin.sum_along_laps(start, blocks, blocks, share)
}

// An order has as many positions as there are blocks, so none is left out either.
pub proof fn no_block_comes_twice(kind: BlockOrder, blocks: Size, order: Size, a: Size, b: Size) {
  require a < b < blocks
  claim kind.block_at(blocks, order, a) != kind.block_at(blocks, order, b)
}
