// Ties the dealing of a pool to the laps of the Latin square.
part of items

proof fn count_along_laps(pool: Pool, row: Int, length: Int, condition: Combination) {
  require row >= 0, length >= 0, length % pool.conditions.size == 0
  claim range_list(0, length).count(column => pool.condition_of(row, column) == condition)
    == length / pool.conditions.size * pool.conditions.count_of(condition)

  size = pool.conditions.size
  latin.sum_along_laps(row, length, size, at => Int(pool.conditions.get(at) == condition))
  prove range_list(0, size).sum(at => Int(pool.conditions.get(at) == condition))
    == pool.conditions.count_of(condition)
}

spec fn Pool.due_in_all(self, design: Design, position: Int, trial: Combination) -> Int {
  @conditions.sum(condition => @due_in(design, position, condition, trial))
}

proof fn one_item_along_laps(
  pool: Pool,
  design: Design,
  position: Int,
  item_lists: Int,
  trial: Combination,
) {
  require position >= 0, item_lists >= 0, item_lists % pool.conditions.size == 0
  claim range_list(0, item_lists).sum(
    item_list => pool.due_in(design, position, pool.condition_of(position, item_list), trial)
  ) == item_lists / pool.conditions.size * pool.due_in_all(design, position, trial)

  size = pool.conditions.size
  latin.sum_along_laps(
    position,
    item_lists,
    size,
    at => pool.due_in(design, position, pool.conditions.get(at) else [], trial),
  )
  prove range_list(0, size)
      .sum(at => pool.due_in(design, position, pool.conditions.get(at) else [], trial))
    == pool.due_in_all(design, position, trial)
}

proof fn all_items_in_all_conditions(pool: Pool, design: Design, trial: Combination) {
  require pool.follows(design)
  claim range_list(0, pool.items.size).sum(position => pool.due_in_all(design, position, trial))
    == pool.crossed(design, trial)

  positions = range_list(0, pool.items.size)
  prove every condition in pool.conditions {
    positions.sum(position => pool.due_in(design, position, condition, trial))
      == pool.outer.count * demand(design, condition, trial)
  } by {
    all_items_in_one_condition(pool, design, condition, trial)
  }

  sum_by_rows_or_columns(
    positions,
    pool.conditions,
    (position, condition) => pool.due_in(design, position, condition, trial),
    position => pool.due_in_all(design, position, trial),
    condition => pool.outer.count * demand(design, condition, trial),
  )
  sum_scaled(
    pool.conditions,
    pool.outer.count,
    condition => demand(design, condition, trial),
    condition => pool.outer.count * demand(design, condition, trial),
  )
}

proof fn all_items_in_one_condition(
  pool: Pool,
  design: Design,
  condition: Combination,
  trial: Combination,
) {
  require is_open(design, condition, pool.factor),
    offered(design, condition, pool.factor) == pool.items
  claim range_list(0, pool.items.size)
      .sum(position => pool.due_in(design, position, condition, trial))
    == pool.outer.count * demand(design, condition, trial)

  choosing_keeps_demand(design, condition, pool.factor, trial)
  sum_scaled(
    pool.items,
    pool.outer.count,
    item => item.weight * demand(design, condition.with_item_at(pool.factor, item.level), trial),
    item => pool.outer.count * item.weight
      * demand(design, condition.with_item_at(pool.factor, item.level), trial),
  )
}

// Over whole laps, a pool's trials are in the proportions that crossing it in full would give.
pub proof fn laps_make_the_full_crossing(
  pool: Pool,
  design: Design,
  item_lists: Int,
  trial: Combination,
) {
  require pool.follows(design), item_lists >= 0, item_lists % pool.conditions.size == 0
  claim range_list(0, item_lists).sum(item_list => pool.due(design, item_list, trial))
    == item_lists / pool.conditions.size * pool.crossed(design, trial)

  laps = item_lists / pool.conditions.size
  positions = range_list(0, pool.items.size)
  prove every position in positions {
    range_list(0, item_lists).sum(
      item_list => pool.due_in(design, position, pool.condition_of(position, item_list), trial)
    ) == laps * pool.due_in_all(design, position, trial)
  } by {
    one_item_along_laps(pool, design, position, item_lists, trial)
  }

  sum_by_rows_or_columns(
    range_list(0, item_lists),
    positions,
    (item_list, position) => pool.due_in(
      design,
      position,
      pool.condition_of(position, item_list),
      trial,
    ),
    item_list => pool.due(design, item_list, trial),
    position => laps * pool.due_in_all(design, position, trial),
  )
  all_items_in_all_conditions(pool, design, trial)
}
