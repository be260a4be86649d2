// How choosing a factor changes the product that is a trial's demand.
part of demand

// Choosing a factor's levels by their weights shares out the demand, and none is lost or added.
pub proof fn choosing_keeps_demand(design: Design, chosen: [LevelId?], id: Int, trial: [LevelId?]) {
  require is_open(design, chosen, id)
  claim offered(design, chosen, id)
      .sum(choice => choice.weight * demand(design, chosen.with_item_at(id, choice.level), trial))
    == demand(design, chosen, trial)

  if trial.size != chosen.size { return }

  choices = offered(design, chosen, id)
  rest = product_without(design, chosen, trial, chosen.size, id)
  factor_out(design, chosen, chosen, trial, chosen.size, id)
  prove every choice in choices {
    demand(design, chosen.with_item_at(id, choice.level), trial)
      == if trial[id] == choice.level { rest } else { 0 }
  } by {
    factor_out(design, chosen, chosen.with_item_at(id, choice.level), trial, chosen.size, id)
  }

  sum_scaled(
    choices,
    rest,
    choice => if trial[id] == choice.level { choice.weight } else { 0 },
    choice => choice.weight * demand(design, chosen.with_item_at(id, choice.level), trial),
  )

  // A trial under another level of the parent isn't wanted at all.
  if design.factors[id].parent is some(parent) and trial[parent] != chosen[parent] {
    other_parent(design, chosen, trial, chosen.size, id, parent)
  }
}

// Once every factor is chosen, just that one trial is wanted.
pub proof fn complete_demand(design: Design, chosen: [LevelId?], trial: [LevelId?]) {
  require every level in chosen { level is not none }
  claim demand(design, chosen, trial) == Int(chosen == trial)

  complete_product(design, chosen, trial, chosen.size)
}

pub proof fn a_wanted_trial_has_what_is_chosen(
  design: Design,
  chosen: [LevelId?],
  trial: [LevelId?],
) {
  claim if demand(design, chosen, trial) != 0 {
    every id, level in chosen { level is none or level_in(trial, id) == level }
  }

  nonzero_product(design, chosen, trial, chosen.size)
}

proof fn nonzero_product(design: Design, chosen: [LevelId?], trial: [LevelId?], factors: Int) {
  claim if product(design, chosen, trial, factors) != 0 {
    every id in 0..factors { multiplier(design, chosen, trial, id) != 0 }
  }

  if factors > 0 { nonzero_product(design, chosen, trial, factors - 1) }
}

proof fn complete_product(design: Design, chosen: [LevelId?], trial: [LevelId?], factors: Int) {
  require factors <= chosen.size, every level in chosen { level is not none }
  claim product(design, chosen, trial, factors)
    == Int(every id in 0..factors { level_in(trial, id) == chosen[id] })

  if factors > 0 { complete_product(design, chosen, trial, factors - 1) }
}

spec fn product_without(
  design: Design,
  chosen: [LevelId?],
  trial: [LevelId?],
  factors: Int,
  id: Int,
) -> Int {
  if factors <= 0 { return 1 }
  earlier = product_without(design, chosen, trial, factors - 1, id)
  if factors - 1 == id { earlier } else { earlier * multiplier(design, chosen, trial, factors - 1) }
}

// `changed` differs from `chosen` in that one factor at most.
proof fn factor_out(
  design: Design,
  chosen: [LevelId?],
  changed: [LevelId?],
  trial: [LevelId?],
  factors: Int,
  id: Int,
) {
  require id >= 0
  require every other in 0..factors {
    other == id or level_in(changed, other) == level_in(chosen, other)
  }

  claim product(design, changed, trial, factors)
    == product_without(design, chosen, trial, factors, id)
      * if id < factors { multiplier(design, changed, trial, id) } else { 1 }

  if factors > 0 { factor_out(design, chosen, changed, trial, factors - 1, id) }
}

proof fn other_parent(
  design: Design,
  chosen: [LevelId?],
  trial: [LevelId?],
  factors: Int,
  id: Int,
  parent: Int,
) {
  require 0 <= parent < factors, parent != id, multiplier(design, chosen, trial, parent) == 0
  claim product_without(design, chosen, trial, factors, id) == 0

  if parent < factors - 1 { other_parent(design, chosen, trial, factors - 1, id, parent) }
}
