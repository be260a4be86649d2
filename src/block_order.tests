fn BlockOrder.square(self, blocks: Size) -> List<List<Int>> {
  List.filled_by(
    @period(blocks),
    order => List.filled_by(blocks, at => Int(@block_at(blocks, order, at))),
  )
}

expect BlockOrder.balanced.square(4) == [[0, 1, 3, 2], [1, 2, 0, 3], [2, 3, 1, 0], [3, 0, 2, 1]]
expect BlockOrder.latin.square(3) == [[0, 1, 2], [1, 2, 0], [2, 0, 1]]
expect BlockOrder.fixed.square(3) == [[0, 1, 2]]

test "each block is in each position equally often" {
  blocks = each(1..=12)
  orders = each(BlockOrder.balanced, BlockOrder.latin).square(blocks)
  for block in 0..blocks {
    for at in 0..blocks {
      expect orders.count(order => order[at] == block) * blocks == orders.size
    }
  }
}

test "in a balanced order, each block follows each other equally often" {
  blocks = each(2..=12)
  var pairs = Map<(Int, Int), Int>()
  for order in BlockOrder.balanced.square(blocks) {
    for at in 1..blocks { pairs.increment((order[at - 1], order[at])) }
  }

  expect pairs.size == blocks * (blocks - 1)
  expect Set.of(pairs.values()).size == 1
}
