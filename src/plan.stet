// Decides which trials each participant gets. Nothing here is random.
import ./crossing { Cell, cross, spell_out }
import ./design { Combination, Design }

// The design has more trials or participants than can be counted.
pub data TooLarge {}

pub type Plan {
  pub readonly design: Design,
  // The combinations of the between factors, each listed as often as its weight says.
  pub readonly groups: List<Combination>,
}

pub fn Plan.new(take design: Design) -> Plan {
  if not crossing.is_countable(design) { fail TooLarge {} }

  between = design.factors_where(id => design.factors[id].role is :between)
  groups = spell_out(cross(design, Cell { combination: design.blank() }, between))
  Plan { design, groups }
}

// The number of participants after which everything is balanced.
pub fn Plan.rotation_size(self) -> Int { @groups.size }

pub fn Plan.trials(self, group: Combination) -> List<Combination> {
  within = @design.factors_where(id => @design.factors[id].role is :within)
  spell_out(cross(@design, Cell { combination: group, count: @design.repeats }, within))
}
