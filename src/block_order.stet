// The orders in which participants take their blocks.
part proofs/block_order

import ./latin
import ./sums

pub type BlockOrder =
  | balanced  // a Williams square, in which each block also follows each other equally often
  | latin     // a cyclic square
  | fixed     // as written, for everyone

// The number of orders that it takes to balance this many blocks.
pub fn BlockOrder.period(self, blocks: Size) -> Int {
  match self {
    :balanced => if blocks % 2 == 1 and blocks > 1 { 2 * blocks } else { blocks }
    :latin => blocks
    :fixed => 1
  }
}

// The block that comes at this position in this order. The orders repeat after their period.
pub fn BlockOrder.block_at(self, blocks: Size, order: Size, position: Size) -> Size {
  require position < blocks
  claim result < blocks and result == @entry(blocks, order, position)

  match self {
    :balanced => {
      // An odd number of blocks needs the square's mirror image too.
      is_mirrored = order % @period(blocks) >= blocks
      step = if is_mirrored { blocks - 1 - position } else { position }
      latin.cyclic(order, zigzag(blocks, step), blocks)
    }
    :latin => latin.cyclic(order, position, blocks)
    :fixed => position
  }
}

// The first row of a Williams square: 0, 1, n - 1, 2, n - 2 and so on.
fn zigzag(blocks: Size, step: Size) -> Size {
  require step < blocks

  if step % 2 == 1 or step == 0 { (step + 1) / 2 } else { blocks - step / 2 }
}

// The same for proofs, which can't call code inside a sum. Its lemmas give it its meaning.
pub spec fn BlockOrder.entry(self, blocks: Int, order: Int, position: Int) -> Int {
  opaque
  if blocks <= 0 or self is :fixed { return position }
  (order + @column(blocks, order / blocks, position)) % blocks
}

// The column of the cyclic square that a position reads in this lap of the orders.
spec fn BlockOrder.column(self, blocks: Int, lap: Int, position: Int) -> Int {
  if self is not :balanced { return position }
  step = if blocks % 2 == 1 and lap % 2 == 1 { blocks - 1 - position } else { position }
  if step % 2 == 1 or step == 0 { (step + 1) / 2 } else { blocks - step / 2 }
}
