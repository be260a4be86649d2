// The terms in which a plan's claims are stated. None of this runs.
part of plan

// It has a level for just the between factors, and its pools divide up all of its trials.
pub spec fn Group.follows(self, design: Design) -> Bool {
  opaque
  has_just_between(design, @levels)
    and every pool in @pools { pool.follows(design) }
    and if design.rotation is some(rotation) {
      every pool in @pools { pool.carries_out(rotation) } and every trial: Combination {
        @pools.sum(pool => pool.crossed(design, trial)) == demand(design, @levels, trial)
      }
    }
}

spec fn has_just_between(design: Design, levels: Combination) -> Bool {
  levels.size == design.factors.size
    and every id, level in levels { (level is none) == (design.factors[id].role is :within) }
}

// Each group has as many places as the weights of its levels say.
pub spec fn has_every_group(design: Design, groups: [Group], places: [GroupId]) -> Bool {
  every trial: Combination {
    demand_in(design, groups, places, trial) == demand(design, nothing_chosen(design), trial)
  }
}

// How often the groups in these places want a trial, all together.
spec fn demand_in(design: Design, groups: [Group], places: [GroupId], trial: Combination) -> Int {
  places.sum(id => if groups.get(id) is some(group) {
    demand(design, group.levels, trial)
  } else {
    0
  })
}

// All of its item lists have the same number of blocks, and the orders make whole laps of those.
pub spec fn Group.is_balanced_by(self, design: Design, item_lists: Int, block_orders: Int) -> Bool {
  opaque
  blocks = @written_blocks(design, 0).size
  blocks >= 1
    and block_orders % blocks == 0
    and every item_list in 0..item_lists { @written_blocks(design, item_list).size == blocks }
}

// An item list's blocks, before they're put in a participant's order.
pub spec fn Group.written_blocks(
  self,
  design: Design,
  item_list: Int,
) -> [(Combination, List<Cell>)] {
  opaque
  if not 0 <= item_list <= Size.largest() { return [] }
  known_blocks(design, self, item_list) else []
}

// A spec can only call code that might panic by way of an optional.
fn known_blocks(design: Design, group: Group, item_list: Size) -> List<(Combination, List<Cell>)>? {
  cells_by_block(design, group, item_list)
}

// The place, item list and block order of the participant who has this many before them.
pub spec fn Plan.seat_at(self, index: Int) -> (Int, Int, Int) {
  turn = index / @places.size
  (
    index % @places.size,
    turn % @item_lists,
    (turn / @item_lists + turn % @item_lists) % @block_orders,
  )
}

// Adds up something of each participant who has this place, among the first so many.
pub spec fn Plan.sum_in_place(self, place: Int, participants: Int, term: fn(Int) -> Int) -> Int {
  range_list(0, participants).sum(index => if @seat_at(index).0 == place { term(index) } else { 0 })
}

pub spec fn times_in(blocks: [Block], trial: Combination) -> Int {
  blocks.sum(block => block.trials.count_of(trial))
}

// How often each round should have a trial, for a member of this group who has this item list.
pub spec fn Group.due(self, design: Design, item_list: Int, trial: Combination) -> Int {
  if design.rotation is none { return design.repeats * demand(design, @levels, trial) }
  design.repeats * @pools.sum(pool => pool.due(design, item_list, trial))
}

// Each round has the item list's blocks in this order.
pub spec fn Group.has_order(
  self,
  design: Design,
  item_list: Int,
  order: Int,
  blocks: [Block],
) -> Bool {
  opaque
  size = @written_blocks(design, item_list).size
  blocks.size == design.rounds * size and every number, block in blocks {
    size >= 1
      and @levels_of(design, item_list, design.block_order.entry(size, order, number % size))
        == block.levels
  }
}

pub spec fn Group.levels_of(self, design: Design, item_list: Int, block: Int) -> Combination? {
  (levels, _) = try @written_blocks(design, item_list).get(block)
  levels
}

pub spec fn belongs(design: Design, trial: Combination, block: Combination) -> Bool {
  every id in design.blocked_by { level_in(trial, id) == level_in(block, id) }
}
