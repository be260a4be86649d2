// What a design demands, for the claims about the trials that it's expanded into. None of it runs.
part proofs/demand

import ./design { Choice, Design, LevelId }

// How often a trial is wanted if the levels in `chosen` are settled and all the other factors are
// crossed. That's the product of its weights in those others, or 0 if it doesn't fit what's chosen.
pub spec fn demand(design: Design, chosen: [LevelId?], trial: [LevelId?]) -> Int {
  opaque
  if trial.size != chosen.size { return 0 }
  product(design, chosen, trial, chosen.size)
}

spec fn product(design: Design, chosen: [LevelId?], trial: [LevelId?], factors: Int) -> Int {
  if factors <= 0 { return 1 }
  product(design, chosen, trial, factors - 1) * multiplier(design, chosen, trial, factors - 1)
}

spec fn multiplier(design: Design, chosen: [LevelId?], trial: [LevelId?], id: Int) -> Int {
  level = level_in(trial, id)
  if level_in(chosen, id) is some(settled) { return Int(level == settled) }
  offered(design, trial, id).sum(choice => if level == choice.level { choice.weight } else { 0 })
}

// A factor's levels under the level that its parent has here.
pub spec fn offered(design: Design, levels: [LevelId?], id: Int) -> [Choice] {
  factor = design.factors.get(id) else return []
  under = if factor.parent is some(parent) { level_in(levels, parent) } else { none }
  factor.choices.get(under) else []
}

pub spec fn nothing_chosen(design: Design) -> [LevelId?] { design.factors.map(_ => none) }

pub spec fn level_in(levels: [LevelId?], id: Int) -> LevelId? {
  if 0 <= id < levels.size { levels[id] } else { none }
}

// A factor can be chosen once, and only after its parent.
pub spec fn is_open(design: Design, chosen: [LevelId?], id: Int) -> Bool {
  0 <= id < min(chosen.size, design.factors.size)
    and chosen[id] is none
    and if design.factors[id].parent is some(parent) { level_in(chosen, parent) is not none }
}
