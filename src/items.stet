// Rotates items through conditions, so that a participant meets each item in just one of them.
part proofs/items

import ./crossing { Cell, cross, extends, owed, spell_out, total }
import ./demand { choosing_keeps_demand, demand, is_open, offered }
import ./design { Choice, Combination, Design, FactorId, LevelId, Rotation }
import ./latin
import ./tokens { Mistake }

// One group's items that share all the levels that they're nested in. Each pool is rotated by
// itself, so that the conditions are also crossed with those levels.
//
// The user is told of sets and not pools. A pool is one group's copy of a set. Groups that differ
// only in factors outside `Design.set_factors` share their sets, but each has pools of its own.
pub type Pool {
  pub readonly outer: Cell,
  pub readonly factor: FactorId,  // The one whose levels are the items.
  pub readonly items: List<Choice>,
  // Each extends `outer`, and is listed as often as its weight says.
  pub readonly conditions: List<Combination>,
}
  claim @conditions.size >= 1 and @items.size % @conditions.size == 0
  claim every condition in @conditions { 0 <= @factor < condition.size }

// The number of item lists after which each item has been in every condition.
pub fn Pool.period(self) -> Size { @conditions.size }

// The pool has the design's own items, and its conditions are in the design's proportions.
pub spec fn Pool.follows(self, design: Design) -> Bool {
  opaque
  every condition in @conditions {
    is_open(design, condition, @factor) and offered(design, condition, @factor) == @items
  }
    and every trial: Combination {
      @conditions.sum(condition => demand(design, condition, trial))
        == demand(design, @outer.combination, trial)
    }
}

// It rotates the factor that was asked for, over just those that were asked for.
pub spec fn Pool.carries_out(self, rotation: Rotation) -> Bool {
  opaque
  @factor == rotation.item
    and every condition in @conditions { extends(condition, @outer.combination, rotation.over) }
}

// How often the pool would have a trial if each of its items were in every condition.
pub spec fn Pool.crossed(self, design: Design, trial: Combination) -> Int {
  @outer.count * demand(design, @outer.combination, trial)
}

// Fails if some pool's items can't give a participant every condition in its due proportion.
pub fn pools(design: Design, rotation: Rotation, group: Combination) -> List<Pool> {
  claim if succeeds {
    every pool in result { pool.follows(design) and pool.carries_out(rotation) }
  }

  claim if succeeds {
    every trial: Combination {
      result.sum(pool => pool.crossed(design, trial)) == demand(design, group, trial)
    }
  }

  ancestors = design.factors_where(
    id => design.is_nested_in(rotation.item, id) and design.factors[id].role is :within
  )
  cross(design, Cell { combination: group }, ancestors).map(outer => Pool(design, rotation, outer))
}

fn Pool.new(design: Design, rotation: Rotation, outer: Cell) -> Pool {
  require not rotation.over.has(rotation.item)
  claim if succeeds {
    result.outer == outer and result.follows(design) and result.carries_out(rotation)
  }

  cells = cross(design, Cell { combination: outer.combination }, rotation.over)
  items = design.choices_in(outer.combination, rotation.item)
  check_pool(design, rotation, outer.combination, total(cells))
  conditions = spell_out(cells)

  Pool { outer, factor: rotation.item, items, conditions }
}

fn check_pool(design: Design, rotation: Rotation, outer: Combination, period: Int) {
  claim if succeeds {
    period != 0 and offered(design, outer, rotation.item).size % period == 0
  }

  factor = design.factors[rotation.item]
  names = design.level_names(outer)
  nesting = if factor.parent is none { "" } else { " in {names.join(" / ")}" }
  item_count = design.choices_in(outer, rotation.item).size
  if item_count % period != 0 {
    fail Mistake {
      line: rotation.line,
      message: "'{factor.name}' has {item_count.with_noun("item", "items")}{nesting}, "
        + "but needs a multiple of {period} to fill its conditions evenly",
    }
  }

  cells = cross(design, Cell { combination: outer }, design.factors_where(id => design.is_item(id)))
  by_item = cells.group_by(cell => cell.combination[rotation.item])
  if Set.of(by_item.map((_, own) => total(own))).size > 1 {
    fail Mistake {
      line: rotation.line,
      message: "the items of '{factor.name}'{nesting} need equal numbers of trials to be rotated",
    }
  }
}

// Pairs each item with the one condition that it has in this item list.
pub fn Pool.deal(self, item_list: Size) -> List<Cell> {
  claim result.size == @items.size
  claim every position, cell in result {
    cell.combination == @paired(position, @condition_of(position, item_list))
      and cell.count == @outer.count * @items[position].weight
  }

  claim every design: Design {
    every trial: Combination {
      owed(design, result, trial) == @due(design, item_list, trial)
    }
  }

  var cells = List<Cell>()
  for position, item in @items {
    var combination = @conditions[latin.cyclic(item_list, position, @conditions.size)]
    combination[@factor] = item.level
    cells.push(Cell { combination, count: @outer.count * item.weight })
  }

  cells
}

// How often this item list wants a trial, once the other factors are crossed.
pub spec fn Pool.due(self, design: Design, item_list: Int, trial: Combination) -> Int {
  opaque
  range_list(0, @items.size)
    .sum(position => @due_in(design, position, @condition_of(position, item_list), trial))
}

// The same for one item, if it's in this condition.
spec fn Pool.due_in(
  self,
  design: Design,
  position: Int,
  condition: [LevelId?],
  trial: Combination,
) -> Int {
  item = @items.get(position) else return 0
  @outer.count * item.weight * demand(design, @paired(position, condition), trial)
}

// The condition that an item list gives to the item at this position.
pub spec fn Pool.condition_of(self, position: Int, item_list: Int) -> [LevelId?] {
  @conditions.get((item_list + position) % @conditions.size) else []
}

spec fn Pool.paired(self, position: Int, condition: [LevelId?]) -> [LevelId?] {
  item = @items.get(position) else return []
  if 0 <= @factor < condition.size { condition.with_item_at(@factor, item.level) } else { [] }
}

// Each participant has a pool's items shared out among its conditions by their weights.
pub proof fn a_list_fills_every_condition(pool: Pool, item_list: Size, condition: Combination) {
  claim range_list(0, pool.items.size)
      .count(position => pool.condition_of(position, item_list) == condition)
    == pool.items.size / pool.conditions.size * pool.conditions.count_of(condition)

  count_along_laps(pool, item_list, pool.items.size, condition)
}

// Over whole laps of the item lists, each item is in each condition as often as its weight says.
pub proof fn an_item_meets_every_condition(
  pool: Pool,
  position: Size,
  item_lists: Size,
  condition: Combination,
) {
  require item_lists % pool.conditions.size == 0
  claim range_list(0, item_lists)
      .count(item_list => pool.condition_of(position, item_list) == condition)
    == item_lists / pool.conditions.size * pool.conditions.count_of(condition)

  count_along_laps(pool, position, item_lists, condition)
}
