// What's proved of the participants' finished lists, for rules 1, 2 and 4 of NOTES.md. None of it
// runs. `session.make` claims `is_list_for`, and the lemmas here draw the conclusions. What they
// say of a group holds for each of its places, and so for all of them together.
part proofs/promises

import ./block_order { each_position_has_every_block }
import ./demand { demand }
import ./design { Combination, Design }
import ./items { Pool, laps_make_the_full_crossing }
import ./plan { Block, Group, Plan, a_place_has_every_seat, belongs, times_in }

// These are the blocks of the participant who has `index` others before them. They have each trial
// just as often as it's due, in a block of its own levels, and they're in that participant's order.
pub spec fn is_list_for(plan: Plan, index: Int, blocks: [Block]) -> Bool {
  opaque
  (place, item_list, order) = plan.seat_at(index)
  id = plan.places.get(place) else return false
  group = plan.groups.get(id) else return false
  group.has_order(plan.design, item_list, order, blocks)
    and every trial: Combination {
      times_in(blocks, trial) == plan.design.rounds * group.due(plan.design, item_list, trial)
    }
    and every block in blocks {
      every trial in block.trials { belongs(plan.design, trial, block.levels) }
    }
}

pub spec fn are_whole_rotations(plan: Plan, rotations: Int, lists: [List<Block>]) -> Bool {
  rotations >= 0
    and lists.size == rotations * plan.rotation_size
    and every index, blocks in lists { is_list_for(plan, index, blocks) }
}

// Over whole rotations, a group's trials are those of crossing each pool's items with all of its
// conditions, a whole number of times. So no item is in a condition more than the weights say.
pub proof fn items_meet_their_conditions_equally(
  plan: Plan,
  rotations: Int,
  lists: [List<Block>],
  place: Int,
  trial: Combination,
) {
  require are_whole_rotations(plan, rotations, lists), 0 <= place < plan.places.size
  require plan.design.rotation is not none
  claim plan.sum_in_place(place, lists.size, index => times_in(lists.get(index) else [], trial))
    == rotations * plan.block_orders * plan.design.rounds * plan.design.repeats
      * plan.group_at(place).pools
        .sum(pool => plan.item_lists / pool.conditions.size * pool.crossed(plan.design, trial))

  sum_of_lists(plan, rotations, lists, place, plan.group_at(place).pools, trial)
  sum_of_pools(plan.design, plan.group_at(place).pools, plan.item_lists, trial)
}

// The same from the experimenter's side. Let `period` be the number of conditions that a trial's
// item has, counting their weights. The group has the trial as often as if nothing were rotated,
// over that.
pub proof fn rotating_favors_no_trial(
  plan: Plan,
  rotations: Int,
  lists: [List<Block>],
  place: Int,
  trial: Combination,
  period: Int,
) {
  require are_whole_rotations(plan, rotations, lists), 0 <= place < plan.places.size
  require plan.design.rotation is not none
  require every pool in plan.group_at(place).pools {
    pool.crossed(plan.design, trial) == 0 or pool.conditions.size == period
  }

  spec members = rotations * plan.item_lists * plan.block_orders
  spec unrotated = plan.design.rounds * plan.design.repeats
    * demand(plan.design, plan.group_at(place).levels, trial)
  claim period
      * plan.sum_in_place(place, lists.size, index => times_in(lists.get(index) else [], trial))
    == members * unrotated

  items_meet_their_conditions_equally(plan, rotations, lists, place, trial)
  pools_of_a_group(plan, place, trial)
  pools_of_one_period(plan.design, plan.group_at(place).pools, plan.item_lists, trial, period)
}

// How many of a place's participants have the block with these levels at this position.
pub spec fn times_at(
  plan: Plan,
  lists: [List<Block>],
  place: Int,
  levels: Combination,
  position: Int,
) -> Int {
  plan.sum_in_place(
    place,
    lists.size,
    index => Int(has_at(lists.get(index) else [], position, levels)),
  )
}

spec fn has_at(blocks: [Block], position: Int, levels: Combination) -> Bool {
  blocks.get(position) is some(block) and block.levels == levels
}

// Over whole rotations, a block comes in any position that one of a group's lists has as often as
// it comes first.
pub proof fn blocks_come_in_each_position_equally(
  plan: Plan,
  rotations: Int,
  lists: [List<Block>],
  member: Int,
  levels: Combination,
  position: Int,
) {
  require are_whole_rotations(plan, rotations, lists), plan.design.block_order is not :fixed
  require 0 <= member < lists.size, 0 <= position < lists[member].size

  spec place = plan.seat_at(member).0
  claim times_at(plan, lists, place, levels, position) == times_at(plan, lists, place, levels, 0)

  size = plan.group_at(place).written_blocks(plan.design, 0).size
  times_at_any_position(plan, rotations, lists, place, plan.group_at(place), size, levels, position)
  times_at_any_position(plan, rotations, lists, place, plan.group_at(place), size, levels, 0)
}
