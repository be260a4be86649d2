// Decides which trials each participant gets. Nothing here is random.
import ./crossing { Cell, complete, cross, spell_out }
import ./design { Combination, Design, only }
import ./items { Pool }
import ./latin
import ./tokens { Count, Mistake }

// The design has more trials or participants than can be counted.
pub data TooLarge {}

// A combination of the between factors, and the items that go with it.
pub data Group { levels: Combination, pools: List<Pool> }

// A participant's place in the rotation.
pub data Seat { group: Size, item_list: Size, block_order: Size }

// `levels` is what all the block's trials share, because the design is blocked by it.
pub data Block { levels: Combination, trials: List<Combination> }

pub type Plan {
  pub readonly design: Design,
  pub readonly groups: List<Group>,  // Each is listed as often as its weight says.
  pub readonly item_lists: Size,
  pub readonly block_orders: Size,
  pub readonly rotation_size: Size,  // Everything is balanced after this many participants.
}

pub fn Plan.new(take design: Design) -> Plan {
  if not crossing.is_countable(design) { fail TooLarge {} }

  groups = make_groups(design)
  var item_lists: Size = 1
  for group in groups {
    for pool in group.pools { item_lists = common_multiple(item_lists, pool.period()) }
  }

  // With nested factors, groups may differ in how many blocks they have.
  var block_orders: Size = 1
  for group in groups {
    block_orders = common_multiple(block_orders, orders_needed(design, group, item_lists))
  }

  rotation_size = product(groups.size, product(item_lists, block_orders))
  Plan { design, groups, item_lists, block_orders, rotation_size }
}

fn make_groups(design: Design) -> List<Group> {
  between = design.factors_where(id => design.factors[id].role is :between)
  spell_out(cross(design, Cell { combination: design.blank() }, between)).map(levels => {
    rotation = design.rotation else return Group { levels, pools: [] }
    Group { levels, pools: items.pools(design, rotation, levels) }
  })
}

// The number of block orders that balances this group. Fails if its item lists differ in how many
// blocks they have, since more blocks would then come first than last, whatever the orders.
fn orders_needed(design: Design, group: Group, item_lists: Size) -> Size {
  if design.block_order is :fixed { return 1 }

  blocks = cells_by_block(design, group, 0).size
  for item_list in 1..item_lists {
    others = cells_by_block(design, group, item_list).size
    if others != blocks { fail uneven_blocks(design, blocks, others) }
  }

  design.block_order.period(blocks)
}

fn uneven_blocks(design: Design, blocks: Size, others: Size) -> Mistake {
  rotation = design.rotation else panic("only a rotation makes a second item list")
  Mistake {
    line: rotation.line,
    message: "rotating '{design.factors[rotation.item].name}' gives some participants "
      + "{blocks.with_noun("block", "blocks")} and others {others}, so no block order is balanced. "
      + "Block by other factors, or write 'block order fixed'",
  }
}

fn product(a: Size, b: Size) -> Size { Size.of(i128(a) * b) else fail TooLarge {} }

fn common_multiple(a: Size, b: Size) -> Size { product(a / a.gcd(b), b) }

// Participants are numbered from 1. They go to the groups in turn.
pub fn Plan.seat(self, participant: Count) -> Seat {
  turn = (participant - 1) % @rotation_size / @groups.size
  (item_list, block_order) = list_and_order(turn, @item_lists, @block_orders)
  Seat { group: (participant - 1) % @groups.size, item_list, block_order }
}

// The item list and the block order move on together, so that neither is tied to how early a
// participant was recruited.
fn list_and_order(turn: Size, lists: Size, orders: Size) -> (Size, Size) {
  require lists >= 1, orders >= 1

  (turn % lists, latin.cyclic(turn / lists, turn % lists, orders))
}

// A group has as many turns in a rotation as there are pairs, so it gets each pair once.
pub proof fn no_pair_comes_twice(a: Size, b: Size, lists: Size, orders: Size) {
  require lists >= 1, orders >= 1, a < b < lists * orders
  claim list_and_order(a, lists, orders) != list_and_order(b, lists, orders)
}

// A participant's blocks, in the order in which they're run. The trials in them aren't yet
// arranged.
pub fn Plan.blocks(self, seat: Seat) -> List<Block> {
  written = cells_by_block(@design, @groups[seat.group], seat.item_list)
  List.filled_by(@design.rounds * written.size, number => {
    position = number % written.size
    (levels, cells) =
      written[@design.block_order.block_at(written.size, seat.block_order, position)]
    Block { levels, trials: spell_out(cells) }
  })
}

// How many blocks and trials a participant has. It doesn't list them, so that a mistyped count can
// be seen before it fills the memory.
pub fn Plan.workload(self, group: Group, item_list: Size) -> (Int, Int) {
  written = cells_by_block(@design, group, item_list)
  (
    @design.rounds * written.size,
    @design.rounds * written.sum(((_, cells)) => crossing.total(cells)),
  )
}

// The blocks come in the order in which the design lists their levels, whatever the item list.
fn cells_by_block(
  design: Design,
  group: Group,
  item_list: Size,
) -> List<(Combination, List<Cell>)> {
  deciding = design.factors_where(
    id => design.factors[id].role is :within
      and design.blocked_by.any(blocked => blocked == id or design.is_nested_in(blocked, id))
  )
  var blocks = Map<Combination, List<Cell>>()
  for cell in cross(design, Cell { combination: group.levels }, deciding) {
    blocks[only(cell.combination, design.blocked_by)] = []
  }

  for cell in cells_for(design, group, item_list) {
    edit block =
      blocks.get(only(cell.combination, design.blocked_by)) else panic("every trial has a block")
    block.push(cell)
  }

  blocks.filter_map((levels, cells) => if cells.is_empty() { none } else { (levels, cells) })
}

// Every distinct trial of a participant, with its count.
fn cells_for(design: Design, group: Group, item_list: Size) -> List<Cell> {
  dealt: List<Cell> = match design.rotation {
    some(_) => group.pools.flat_map(pool => pool.deal(item_list))
    none => [Cell { combination: group.levels }]
  }

  dealt.flat_map(cell => complete(design, Cell { ..cell, count: cell.count * design.repeats }))
}
