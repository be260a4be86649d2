// Decides which trials each participant gets. Nothing here is random.
part plan_terms, proofs/plan

import ./block_order { each_round_has_every_block }
import ./crossing { Cell, complete, cross, listed, owed, spell_out }
import ./demand { demand, level_in, nothing_chosen }
import ./design { Combination, Design, FactorId, only }
import ./items { Pool }
import ./latin
import ./limits { common_multiple, product }
import ./sums
import ./tokens { Count, Mistake }

// A combination of the between factors, and the items that go with it.
pub data Group { levels: Combination, pools: List<Pool> }

pub type GroupId = Size  // A position in `Plan.groups`.

// What a rotation gives to one participant. Participants take the groups' places in turn, and a
// group has as many places as its weight says. `place` is a position in `Plan.places`.
pub data Seat { place: Size, item_list: Size, block_order: Size }

// `levels` is what all the block's trials share, because the design is blocked by it.
pub data Block { levels: Combination, trials: List<Combination> }

pub type Plan {
  pub readonly design: Design,
  pub readonly groups: List<Group>,    // Each is listed once, so its weight adds no work.
  pub readonly places: List<GroupId>,  // The group that has each place.
  pub readonly item_lists: Size,
  pub readonly block_orders: Size,
  pub readonly rotation_size: Size,  // Everything is balanced after this many participants.
}
  claim every id in @places { id < @groups.size }
  claim @places.size >= 1 and @item_lists >= 1 and @block_orders >= 1
  claim @rotation_size == @places.size * @item_lists * @block_orders
  claim @rotation_size <= 1_000_000
  claim every group in @groups {
    every pool in group.pools { @item_lists % pool.conditions.size == 0 }
  }
  claim every group in @groups { group.follows(@design) }
  claim every column in @design.conditionals { column.covers(@design, nothing_chosen(@design)) }
  claim if @design.block_order is not :fixed {
    every group in @groups { group.is_balanced_by(@design, @item_lists, @block_orders) }
  }

pub fn Plan.new(take design: Design) -> Plan {
  claim if succeeds {
    identical(result.design, old design)
      and has_every_group(result.design, result.groups, result.places)
  }

  limits.check(design)
  for conditional in design.conditionals { conditional.check(design) }

  Grouping { groups, places } = make_groups(design)
  if places.is_empty() { panic("every factor has a level") }

  item_lists = common_multiple(groups.flat_map(group => group.pools.map(pool => pool.period())))

  // With nested factors, groups may differ in how many blocks they have.
  periods = groups.map(group => orders_needed(design, group, item_lists))
  block_orders = common_multiple(periods)

  rotation_size = product(places.size, product(item_lists, block_orders))
  Plan { design, groups, places, item_lists, block_orders, rotation_size }
}

data Grouping { groups: List<Group>, places: List<GroupId> }

fn make_groups(design: Design) -> Grouping {
  claim if succeeds {
    every group in result.groups { group.follows(design) }
  }

  claim if succeeds { has_every_group(design, result.groups, result.places) }

  between = design.factors_where(id => design.factors[id].role is :between)
  cells = cross(design, Cell { combination: design.blank() }, between)
  groups = cells.map(cell => Group(design, cell.combination))
  var places = List<GroupId>()
  for id, cell in cells {
    invariant every earlier in places { earlier < groups.size }
    invariant every trial: Combination {
      demand_in(design, groups, places, trial) == owed(design, cells[..id], trial)
    }

    places.grow_by(cell.count, id)
  }

  Grouping { groups, places }
}

fn Group.new(design: Design, levels: Combination) -> Group {
  claim if succeeds { result.levels == levels }
  claim if succeeds and has_just_between(design, levels) { result.follows(design) }

  rotation = design.rotation else return Group { levels, pools: [] }
  Group { levels, pools: items.pools(design, rotation, levels) }
}

// The number of block orders that balances this group. Fails if its item lists differ in how many
// blocks they have, since more blocks would then come first than last, whatever the orders.
fn orders_needed(design: Design, group: Group, item_lists: Size) -> Size {
  claim if succeeds and result >= 1 and design.block_order is not :fixed {
    group.is_balanced_by(design, item_lists, result)
  }

  if design.block_order is :fixed { return 1 }

  blocks = cells_by_block(design, group, 0).size
  for item_list in 1..item_lists {
    others = cells_by_block(design, group, item_list).size
    if others != blocks { fail uneven_blocks(design, blocks, others) }
  }

  design.block_order.period(blocks)
}

fn uneven_blocks(design: Design, blocks: Size, others: Size) -> Mistake {
  rotation = design.rotation else panic("only a rotation makes a second item list")
  Mistake {
    line: rotation.line,
    message: "rotating '{design.factors[rotation.item].name}' gives some participants "
      + "{blocks.with_noun("block", "blocks")} and others {others}, so no block order is balanced. "
      + "Block by other factors, or write 'block order fixed'",
  }
}

// Participants are numbered from 1.
pub fn Plan.seat(self, participant: Count) -> Seat {
  claim (result.place, result.item_list, result.block_order) == @seat_at(participant - 1)

  proof rotations_repeat(participant - 1, @places.size, @item_lists, @block_orders)
  turn = (participant - 1) % @rotation_size / @places.size
  (item_list, block_order) = list_and_order(turn, @item_lists, @block_orders)
  Seat { place: (participant - 1) % @places.size, item_list, block_order }
}

pub fn Plan.group_at(self, place: Int) -> read Group { @groups[@places[place]] }

// The item list and the block order move on together, so that neither is tied to how early a
// participant was recruited.
fn list_and_order(turn: Size, lists: Size, orders: Size) -> (Size, Size) {
  require lists >= 1, orders >= 1

  (turn % lists, latin.cyclic(turn / lists, turn % lists, orders))
}

// A participant's blocks, in the order in which they're run. The trials in them aren't yet
// arranged.
pub fn Plan.blocks(self, seat: Seat) -> List<Block> {
  claim every trial: Combination {
    times_in(result, trial)
      == @design.rounds * @group_at(seat.place).due(@design, seat.item_list, trial)
  }

  claim every block in result {
    every trial in block.trials { belongs(@design, trial, block.levels) }
  }

  claim @group_at(seat.place).has_order(@design, seat.item_list, seat.block_order, result)

  written = cells_by_block(@design, @group_at(seat.place), seat.item_list)
  blocks = List.filled_by(@design.rounds * written.size, number => {
    position = number % written.size
    (levels, cells) =
      written[@design.block_order.block_at(written.size, seat.block_order, position)]
    Block { levels, trials: spell_out(cells) }
  })

  prove every trial: Combination {
    times_in(blocks, trial) == @design.rounds * written.sum(((_, cells)) => listed(cells, trial))
  } by {
    sum_of_blocks(@design, written, seat.block_order, blocks, trial)
  }

  blocks
}

// How many blocks and trials a participant has, without listing them.
pub fn Plan.workload(self, group: Group, item_list: Size) -> (Int, Int) {
  written = cells_by_block(@design, group, item_list)
  (
    @design.rounds * written.size,
    @design.rounds * written.sum(((_, cells)) => crossing.total(cells)),
  )
}

// The blocks come in the written order, whatever the item list.
fn cells_by_block(
  design: Design,
  group: Group,
  item_list: Size,
) -> List<(Combination, List<Cell>)> {
  claim every trial: Combination {
    result.sum(((_, cells)) => listed(cells, trial)) == group.due(design, item_list, trial)
  }

  claim every (levels, cells) in result {
    every cell in cells { belongs(design, cell.combination, levels) }
  }

  var blocks = Map<Combination, List<Cell>>()
  for levels in written_order(design, group) {
    invariant every _, cells in blocks { cells.is_empty() }

    blocks[levels] = []
  }

  all = cells_for(design, group, item_list)
  for done, cell in all {
    invariant every trial: Combination {
      blocks.entry_list().sum(entry => listed(entry.value, trial)) == listed(all[..done], trial)
    }

    invariant every levels, cells in blocks {
      every own in cells { belongs(design, own.combination, levels) }
    }

    edit block =
      blocks.get(only(cell.combination, design.blocked_by)) else panic("every trial has a block")
    block.push(cell)
  }

  blocks.retain((_, cells) => not cells.is_empty())
  blocks.map((levels, cells) => (levels, cells))
}

// The levels of each block that this group could have, in the order that the design lists them.
fn written_order(design: Design, group: Group) -> List<Combination> {
  deciding =
    design.with_ancestors(design.blocked_by).filter(id => design.factors[id].role is :within)
  crossed = cross(design, Cell { combination: group.levels }, deciding)
  blocks = Set.of(crossed.map(cell => only(cell.combination, design.blocked_by)))

  // A parent that isn't blocked was crossed too, and may have split up an earlier factor's blocks.
  gathered(blocks.keys(), design.blocked_by)
}

// Brings together those that share a level of the first factor, then of the next within them, and
// so on. The levels keep the order in which they first come.
fn gathered(combinations: [Combination], factors: [FactorId]) -> List<Combination> {
  first = factors.first() else return combinations
  combinations
    .group_by(levels => levels[first])
    .values()
    .flat_map(own => gathered(own, factors[1..]))
}

// Every distinct trial of a participant, with its count.
fn cells_for(design: Design, group: Group, item_list: Size) -> List<Cell> {
  claim every trial: Combination { listed(result, trial) == group.due(design, item_list, trial) }

  dealt = dealt_cells(design, group, item_list)
  var cells = List<Cell>()
  for done, cell in dealt {
    invariant every trial: Combination {
      listed(cells, trial) == design.repeats * owed(design, dealt[..done], trial)
    }

    cells.append(complete(design, Cell { ..cell, count: cell.count * design.repeats }))
  }

  cells
}

// What's settled for a participant before the other factors are crossed.
fn dealt_cells(design: Design, group: Group, item_list: Size) -> List<Cell> {
  claim every trial: Combination {
    design.repeats * owed(design, result, trial) == group.due(design, item_list, trial)
  }

  if design.rotation is none { return [Cell { combination: group.levels }] }

  var cells = List<Cell>()
  for done, pool in group.pools {
    invariant every trial: Combination {
      owed(design, cells, trial)
        == group.pools[..done].sum(earlier => earlier.due(design, item_list, trial))
    }

    cells.append(pool.deal(item_list))
  }

  cells
}
