// Describes the size of a design, so that the experimenter knows how many people to recruit.
import ./plan { Plan }

// The least and the most of some counts.
pub data Spread { least: Int, most: Int }

pub fn widen(spread: Spread?, count: Int) -> Spread {
  known = spread else return Spread { least: count, most: count }
  Spread { least: min(known.least, count), most: max(known.most, count) }
}

pub fn Spread.wording(self) -> Text {
  if @least == @most { "{@most}" } else { "{@least} to {@most}" }
}

// A group of weight 2 has two places.
fn groups_wording(plan: Plan) -> Text {
  places = plan.places.size
  groups = plan.groups.size.with_noun("group", "groups")
  if places == plan.groups.size { groups } else { "{places.with_commas()} places in {groups}" }
}

pub fn rotation_line(plan: Plan) -> Text {
  parts = [
    groups_wording(plan),
    plan.item_lists.with_noun("item list", "item lists"),
    plan.block_orders.with_noun("block order", "block orders"),
  ]
  people = plan.rotation_size.with_noun("participant", "participants")
  "Full rotation: {people} ({parts.join(" x ")})\n"
}

pub fn describe(plan: Plan) -> Text {
  var block_counts: Spread? = none, trial_counts: Spread? = none
  for group in plan.groups {
    for item_list in 0..plan.item_lists {
      (blocks, trials) = plan.workload(group, item_list)
      block_counts = widen(block_counts, blocks)
      trial_counts = widen(trial_counts, trials)
    }
  }

  (some(blocks), some(trials)) = (block_counts, trial_counts) else panic("a rotation isn't empty")
  rotation_line(plan)
    + "Blocks for each participant: {blocks.wording()}\n"
    + "Trials for each participant: {trials.wording()}\n"
}

// A warning, if this many participants don't make whole rotations.
pub fn shortfall(plan: Plan, participants: Int) -> Text? {
  extra = participants % plan.rotation_size
  if extra == 0 { return none }
  "Warning: the last rotation has only {extra} of its {plan.rotation_size} participants, "
    + "so groups, items and block orders may not be balanced."
}
