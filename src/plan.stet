// Decides which trials each participant gets. Nothing here is random.
part proofs/plan

import ./block_order { each_round_has_every_block }
import ./crossing { Cell, complete, cross, listed, owed, spell_out }
import ./demand { demand, level_in, nothing_chosen }
import ./design { Combination, Design, only }
import ./items { Pool }
import ./latin
import ./sums
import ./tokens { Count, Mistake }

// The design has more trials or participants than can be counted.
pub data TooLarge {}

// A combination of the between factors, and the items that go with it.
pub data Group { levels: Combination, pools: List<Pool> }

// A participant's place in the rotation.
pub data Seat { group: Size, item_list: Size, block_order: Size }

// `levels` is what all the block's trials share, because the design is blocked by it.
pub data Block { levels: Combination, trials: List<Combination> }

pub type Plan {
  pub readonly design: Design,
  pub readonly groups: List<Group>,  // Each is listed as often as its weight says.
  pub readonly item_lists: Size,
  pub readonly block_orders: Size,
  pub readonly rotation_size: Size,  // Everything is balanced after this many participants.
}
  claim @groups.size >= 1 and @item_lists >= 1 and @block_orders >= 1
  claim @rotation_size == @groups.size * @item_lists * @block_orders
  claim every group in @groups {
    every pool in group.pools { @item_lists % pool.conditions.size == 0 }
  }
  claim every group in @groups { group.follows(@design) }
  claim if @design.block_order is not :fixed {
    every group in @groups { group.is_balanced_by(@design, @item_lists, @block_orders) }
  }

// It has a level for just the between factors, and its pools divide up all of its trials.
pub spec fn Group.follows(self, design: Design) -> Bool {
  @levels.size == design.factors.size
    and every id, level in @levels { (level is none) == (design.factors[id].role is :within) }
    and every pool in @pools { pool.follows(design) }
    and if design.rotation is some(rotation) {
      every pool in @pools { pool.carries_out(rotation) } and every trial: Combination {
        @pools.sum(pool => pool.crossed(design, trial)) == demand(design, @levels, trial)
      }
    }
}

// Each group is listed as often as the weights of its levels say.
pub spec fn has_every_group(design: Design, groups: [Group]) -> Bool {
  every trial: Combination {
    groups.sum(group => demand(design, group.levels, trial))
      == demand(design, nothing_chosen(design), trial)
  }
}

// All of its item lists have the same number of blocks, and the orders make whole laps of those.
pub spec fn Group.is_balanced_by(self, design: Design, item_lists: Int, block_orders: Int) -> Bool {
  blocks = @written_blocks(design, 0).size
  blocks >= 1
    and block_orders % blocks == 0
    and every item_list in 0..item_lists { @written_blocks(design, item_list).size == blocks }
}

// An item list's blocks, before they're put in a participant's order.
pub spec fn Group.written_blocks(
  self,
  design: Design,
  item_list: Int,
) -> [(Combination, List<Cell>)] {
  if not 0 <= item_list <= Size.largest() { return [] }
  known_blocks(design, self, item_list) else []
}

// A spec can only call code that might panic by way of an optional.
fn known_blocks(design: Design, group: Group, item_list: Size) -> List<(Combination, List<Cell>)>? {
  cells_by_block(design, group, item_list)
}

pub fn Plan.new(take design: Design) -> Plan {
  claim if succeeds {
    identical(result.design, old design) and has_every_group(result.design, result.groups)
  }

  if not crossing.is_countable(design) { fail TooLarge {} }

  groups = make_groups(design)
  if groups.is_empty() { panic("every factor has a level") }

  item_lists = common_multiple(groups.flat_map(group => group.pools.map(pool => pool.period())))

  // With nested factors, groups may differ in how many blocks they have.
  periods = groups.map(group => orders_needed(design, group, item_lists))
  block_orders = common_multiple(periods)
  prove if design.block_order is not :fixed {
    every group in groups { group.is_balanced_by(design, item_lists, block_orders) }
  } by {
    prove every at, group in groups { group.is_balanced_by(design, item_lists, block_orders) } by {
      stays_a_multiple(
        periods[at],
        group.written_blocks(design, 0).size,
        block_orders / periods[at],
      )
    }
  }

  rotation_size = product(groups.size, product(item_lists, block_orders))
  Plan { design, groups, item_lists, block_orders, rotation_size }
}

fn make_groups(design: Design) -> List<Group> {
  claim if succeeds {
    every group in result { group.follows(design) }
  }

  claim if succeeds { has_every_group(design, result) }

  between = design.factors_where(id => design.factors[id].role is :between)
  spell_out(cross(design, Cell { combination: design.blank() }, between)).map(levels => {
    rotation = design.rotation else return Group { levels, pools: [] }
    Group { levels, pools: items.pools(design, rotation, levels) }
  })
}

// The number of block orders that balances this group. Fails if its item lists differ in how many
// blocks they have, since more blocks would then come first than last, whatever the orders.
fn orders_needed(design: Design, group: Group, item_lists: Size) -> Size {
  claim if succeeds and result >= 1 and design.block_order is not :fixed {
    group.is_balanced_by(design, item_lists, result)
  }

  if design.block_order is :fixed { return 1 }

  blocks = cells_by_block(design, group, 0).size
  for item_list in 1..item_lists {
    others = cells_by_block(design, group, item_list).size
    if others != blocks { fail uneven_blocks(design, blocks, others) }
  }

  design.block_order.period(blocks)
}

fn uneven_blocks(design: Design, blocks: Size, others: Size) -> Mistake {
  rotation = design.rotation else panic("only a rotation makes a second item list")
  Mistake {
    line: rotation.line,
    message: "rotating '{design.factors[rotation.item].name}' gives some participants "
      + "{blocks.with_noun("block", "blocks")} and others {others}, so no block order is balanced. "
      + "Block by other factors, or write 'block order fixed'",
  }
}

fn product(a: Size, b: Size) -> Size { Size.of(i128(a) * b) else fail TooLarge {} }

fn common_multiple(periods: [Size]) -> Size {
  require periods.all(period => period >= 1)
  claim if succeeds {
    result >= 1 and every period in periods { result % period == 0 }
  }

  var multiple: Size = 1
  for done, period in periods {
    invariant multiple >= 1 and every earlier in periods[..done] { multiple % earlier == 0 }

    missing = period / multiple.gcd(period)
    proof grows_to_a_multiple(multiple, period, multiple.gcd(period))
    prove every earlier in periods[..done] { multiple * missing % earlier == 0 } by {
      stays_a_multiple(multiple, earlier, missing)
    }

    multiple = product(multiple, missing)
  }

  multiple
}

// Participants are numbered from 1. They go to the groups in turn.
pub fn Plan.seat(self, participant: Count) -> Seat {
  claim (result.group, result.item_list, result.block_order) == @seat_at(participant - 1)

  proof rotations_repeat(participant - 1, @groups.size, @item_lists, @block_orders)
  turn = (participant - 1) % @rotation_size / @groups.size
  (item_list, block_order) = list_and_order(turn, @item_lists, @block_orders)
  Seat { group: (participant - 1) % @groups.size, item_list, block_order }
}

// The group, item list and block order of the participant who has this many before them.
pub spec fn Plan.seat_at(self, index: Int) -> (Int, Int, Int) {
  turn = index / @groups.size
  (
    index % @groups.size,
    turn % @item_lists,
    (turn / @item_lists + turn % @item_lists) % @block_orders,
  )
}

// Adds up something of each participant of this group, among the first so many.
pub spec fn Plan.sum_in_group(self, group: Int, participants: Int, term: fn(Int) -> Int) -> Int {
  range_list(0, participants).sum(index => if @seat_at(index).0 == group { term(index) } else { 0 })
}

// In each rotation, a group has each item list in each block order just once.
pub proof fn a_group_has_every_seat(
  plan: Plan,
  group: Int,
  rotations: Int,
  term: fn(Int) -> Int,
  share: fn(Int, Int) -> Int,
) {
  require 0 <= group < plan.groups.size, rotations >= 0
  require every index in 0..rotations * plan.rotation_size {
    if plan.seat_at(index).0 == group {
      term(index) == share(plan.seat_at(index).1, plan.seat_at(index).2)
    }
  }

  claim plan.sum_in_group(group, rotations * plan.rotation_size, term)
    == rotations * range_list(0, plan.item_lists)
      .sum(item_list => range_list(0, plan.block_orders).sum(order => share(item_list, order)))

  (groups, lists, orders) = (plan.groups.size, plan.item_lists, plan.block_orders)
  turns = rotations * orders * lists
  prove turns * groups == rotations * plan.rotation_size
  sum_of_one_group(
    groups,
    group,
    turns,
    term,
    turn => share(wrapped(turn, lists), order_at(turn, lists, orders)),
  )
  sum_of_turns(lists, orders, rotations, share)
}

// The item list and the block order move on together, so that neither is tied to how early a
// participant was recruited.
fn list_and_order(turn: Size, lists: Size, orders: Size) -> (Size, Size) {
  require lists >= 1, orders >= 1

  (turn % lists, latin.cyclic(turn / lists, turn % lists, orders))
}

// A group has as many turns in a rotation as there are pairs, so it gets each pair once.
pub proof fn no_pair_comes_twice(a: Size, b: Size, lists: Size, orders: Size) {
  require lists >= 1, orders >= 1, a < b < lists * orders
  claim list_and_order(a, lists, orders) != list_and_order(b, lists, orders)
}

// A participant's blocks, in the order in which they're run. The trials in them aren't yet
// arranged.
pub fn Plan.blocks(self, seat: Seat) -> List<Block> {
  claim every trial: Combination {
    times_in(result, trial)
      == @design.rounds * @groups[seat.group].due(@design, seat.item_list, trial)
  }

  claim every block in result {
    every trial in block.trials { belongs(@design, trial, block.levels) }
  }

  claim @groups[seat.group].has_order(@design, seat.item_list, seat.block_order, result)

  written = cells_by_block(@design, @groups[seat.group], seat.item_list)
  blocks = List.filled_by(@design.rounds * written.size, number => {
    position = number % written.size
    (levels, cells) =
      written[@design.block_order.block_at(written.size, seat.block_order, position)]
    Block { levels, trials: spell_out(cells) }
  })

  prove every trial: Combination {
    times_in(blocks, trial) == @design.rounds * written.sum(((_, cells)) => listed(cells, trial))
  } by {
    if written.size > 0 {
      each_round_has_every_block(
        @design.block_order,
        written.size,
        seat.block_order,
        @design.rounds,
        at => listed_at(written, at, trial),
      )
      prove every number, block in blocks {
        block.trials.count_of(trial) == listed_at(
          written,
          @design.block_order.entry(written.size, seat.block_order, number % written.size),
          trial,
        )
      }

      prove times_in(blocks, trial) == range_list(0, blocks.size).sum(
        number => listed_at(
          written,
          @design.block_order.entry(written.size, seat.block_order, number % written.size),
          trial,
        )
      )
      prove range_list(0, written.size).sum(at => listed_at(written, at, trial))
        == written.sum(((_, cells)) => listed(cells, trial))
    }
  }

  blocks
}

spec fn listed_at(written: [(Combination, List<Cell>)], at: Int, trial: Combination) -> Int {
  (_, cells) = written.get(at) else return 0
  listed(cells, trial)
}

pub spec fn times_in(blocks: [Block], trial: Combination) -> Int {
  blocks.sum(block => block.trials.count_of(trial))
}

// How often each round should have a trial, for a member of this group who has this item list.
pub spec fn Group.due(self, design: Design, item_list: Int, trial: Combination) -> Int {
  if design.rotation is none { return design.repeats * demand(design, @levels, trial) }
  design.repeats * @pools.sum(pool => pool.due(design, item_list, trial))
}

// Each round has the item list's blocks in this order.
pub spec fn Group.has_order(
  self,
  design: Design,
  item_list: Int,
  order: Int,
  blocks: [Block],
) -> Bool {
  size = @written_blocks(design, item_list).size
  blocks.size == design.rounds * size and every number, block in blocks {
    size >= 1
      and @levels_of(design, item_list, design.block_order.entry(size, order, number % size))
        == block.levels
  }
}

pub spec fn Group.levels_of(self, design: Design, item_list: Int, block: Int) -> Combination? {
  (levels, _) = try @written_blocks(design, item_list).get(block)
  levels
}

pub spec fn belongs(design: Design, trial: Combination, block: Combination) -> Bool {
  every id in design.blocked_by { level_in(trial, id) == level_in(block, id) }
}

// How many blocks and trials a participant has. It doesn't list them, so that a mistyped count can
// be seen before it fills the memory.
pub fn Plan.workload(self, group: Group, item_list: Size) -> (Int, Int) {
  written = cells_by_block(@design, group, item_list)
  (
    @design.rounds * written.size,
    @design.rounds * written.sum(((_, cells)) => crossing.total(cells)),
  )
}

// The blocks come in the order in which the design lists their levels, whatever the item list.
fn cells_by_block(
  design: Design,
  group: Group,
  item_list: Size,
) -> List<(Combination, List<Cell>)> {
  claim every trial: Combination {
    result.sum(((_, cells)) => listed(cells, trial)) == group.due(design, item_list, trial)
  }

  claim every (levels, cells) in result {
    every cell in cells { belongs(design, cell.combination, levels) }
  }

  deciding = design.factors_where(
    id => design.factors[id].role is :within
      and design.blocked_by.any(blocked => blocked == id or design.is_nested_in(blocked, id))
  )
  var blocks = Map<Combination, List<Cell>>()
  for cell in cross(design, Cell { combination: group.levels }, deciding) {
    invariant every _, cells in blocks { cells.is_empty() }

    blocks[only(cell.combination, design.blocked_by)] = []
  }

  all = cells_for(design, group, item_list)
  for done, cell in all {
    invariant every trial: Combination {
      blocks.entry_list().sum(entry => listed(entry.value, trial)) == listed(all[..done], trial)
    }

    invariant every levels, cells in blocks {
      every own in cells { belongs(design, own.combination, levels) }
    }

    edit block =
      blocks.get(only(cell.combination, design.blocked_by)) else panic("every trial has a block")
    block.push(cell)
  }

  blocks.retain((_, cells) => not cells.is_empty())
  blocks.map((levels, cells) => (levels, cells))
}

// Every distinct trial of a participant, with its count.
fn cells_for(design: Design, group: Group, item_list: Size) -> List<Cell> {
  claim every trial: Combination { listed(result, trial) == group.due(design, item_list, trial) }

  dealt = dealt_cells(design, group, item_list)
  var cells = List<Cell>()
  for done, cell in dealt {
    invariant every trial: Combination {
      listed(cells, trial) == design.repeats * owed(design, dealt[..done], trial)
    }

    cells.append(complete(design, Cell { ..cell, count: cell.count * design.repeats }))
  }

  cells
}

// What's settled for a participant before the other factors are crossed.
fn dealt_cells(design: Design, group: Group, item_list: Size) -> List<Cell> {
  claim every trial: Combination {
    design.repeats * owed(design, result, trial) == group.due(design, item_list, trial)
  }

  if design.rotation is none { return [Cell { combination: group.levels }] }

  var cells = List<Cell>()
  for done, pool in group.pools {
    invariant every trial: Combination {
      owed(design, cells, trial)
        == group.pools[..done].sum(earlier => earlier.due(design, item_list, trial))
    }

    cells.append(pool.deal(item_list))
  }

  cells
}
