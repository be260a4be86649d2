// The sums behind the promises.
part of promises

proof fn pools_of_a_group(plan: Plan, place: Int, trial: Combination) {
  require 0 <= place < plan.places.size, plan.design.rotation is not none

  spec pools = plan.group_at(place).pools
  claim every pool in pools {
    pool.follows(plan.design) and plan.item_lists % pool.conditions.size == 0
  }

  claim pools.sum(pool => pool.crossed(plan.design, trial))
    == demand(plan.design, plan.group_at(place).levels, trial)

  // The sum is part of what a plan claims of each of its groups.
  prove plan.group_at(place).follows(plan.design)
}

proof fn sum_of_lists(
  plan: Plan,
  rotations: Int,
  lists: [List<Block>],
  place: Int,
  pools: [Pool],
  trial: Combination,
) {
  require are_whole_rotations(plan, rotations, lists), plan.design.rotation is not none
  require 0 <= place < plan.places.size, identical(pools, plan.group_at(place).pools)
  claim plan.sum_in_place(place, lists.size, index => times_in(lists.get(index) else [], trial))
    == rotations * plan.block_orders * plan.design.rounds * plan.design.repeats
      * range_list(0, plan.item_lists)
        .sum(item_list => pools.sum(pool => pool.due(plan.design, item_list, trial)))

  design = plan.design
  times = design.rounds * design.repeats
  prove every index, blocks in lists {
    if plan.seat_at(index).0 == place {
      times_in(blocks, trial)
        == times * pools.sum(pool => pool.due(design, plan.seat_at(index).1, trial))
    }
  }

  a_place_has_every_seat(
    plan,
    place,
    rotations,
    index => times_in(lists.get(index) else [], trial),
    (item_list, _) => times * pools.sum(pool => pool.due(design, item_list, trial)),
  )
  sum_of_seats(
    plan.item_lists,
    plan.block_orders,
    times,
    item_list => pools.sum(pool => pool.due(design, item_list, trial)),
  )
}

proof fn sum_of_seats(lists: Int, orders: Int, times: Int, share: fn(Int) -> Int) {
  require lists >= 0, orders >= 0
  claim range_list(0, lists).sum(list => range_list(0, orders).sum(_ => times * share(list)))
    == orders * times * range_list(0, lists).sum(share)

  sum_scaled(
    range_list(0, lists),
    orders * times,
    share,
    list => range_list(0, orders).sum(_ => times * share(list)),
  )
}

proof fn sum_of_pools(design: Design, pools: [Pool], item_lists: Int, trial: Combination) {
  require item_lists >= 0
  require every pool in pools {
    pool.follows(design) and item_lists % pool.conditions.size == 0
  }

  claim range_list(0, item_lists)
      .sum(item_list => pools.sum(pool => pool.due(design, item_list, trial)))
    == pools.sum(pool => item_lists / pool.conditions.size * pool.crossed(design, trial))

  prove every pool in pools {
    range_list(0, item_lists).sum(item_list => pool.due(design, item_list, trial))
      == item_lists / pool.conditions.size * pool.crossed(design, trial)
  } by {
    laps_make_the_full_crossing(pool, design, item_lists, trial)
  }

  sum_by_rows_or_columns(
    range_list(0, item_lists),
    pools,
    (item_list, pool) => pool.due(design, item_list, trial),
    item_list => pools.sum(pool => pool.due(design, item_list, trial)),
    pool => item_lists / pool.conditions.size * pool.crossed(design, trial),
  )
}

proof fn pools_of_one_period(
  design: Design,
  pools: [Pool],
  item_lists: Int,
  trial: Combination,
  period: Int,
) {
  require item_lists >= 0, every pool in pools { item_lists % pool.conditions.size == 0 }
  require every pool in pools {
    pool.crossed(design, trial) == 0 or pool.conditions.size == period
  }

  claim period * pools.sum(pool => item_lists / pool.conditions.size * pool.crossed(design, trial))
    == item_lists * pools.sum(pool => pool.crossed(design, trial))

  sum_scaled(
    pools,
    period,
    pool => item_lists / pool.conditions.size * pool.crossed(design, trial),
    pool => item_lists * pool.crossed(design, trial),
  )
}

// How often a block comes at any one position, over all the orders of one item list.
spec fn times_in_all_orders(plan: Plan, group: Group, item_list: Int, levels: Combination) -> Int {
  size = group.written_blocks(plan.design, 0).size
  if size == 0 { return 0 }
  plan.block_orders / size
    * range_list(0, size)
      .sum(block => Int(group.levels_of(plan.design, item_list, block) == levels))
}

proof fn times_at_any_position(
  plan: Plan,
  rotations: Int,
  lists: [List<Block>],
  place: Int,
  group: Group,
  size: Int,
  levels: Combination,
  position: Int,
) {
  require are_whole_rotations(plan, rotations, lists), plan.design.block_order is not :fixed
  require 0 <= place < plan.places.size

  require identical(group, plan.group_at(place)), size == group.written_blocks(plan.design, 0).size

  require 0 <= position < plan.design.rounds * size

  claim times_at(plan, lists, place, levels, position)
    == rotations * range_list(0, plan.item_lists)
      .sum(item_list => times_in_all_orders(plan, group, item_list, levels))

  (design, in_round) = (plan.design, position % size)
  a_place_has_every_seat(
    plan,
    place,
    rotations,
    index => Int(has_at(lists.get(index) else [], position, levels)),
    (item_list, order) => Int(
      group.levels_of(design, item_list, design.block_order.entry(size, order, in_round)) == levels
    ),
  )
  prove every item_list in 0..plan.item_lists {
    range_list(0, plan.block_orders).sum(
      order => Int(
        group.levels_of(design, item_list, design.block_order.entry(size, order, in_round))
          == levels
      )
    ) == times_in_all_orders(plan, group, item_list, levels)
  } by {
    each_position_has_every_block(
      design.block_order,
      size,
      plan.block_orders,
      in_round,
      block => Int(group.levels_of(design, item_list, block) == levels),
    )
  }
}
