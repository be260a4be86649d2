// Rotates items through conditions, so that a participant meets each item in just one of them.
import ./crossing { Cell, cross, spell_out, total }
import ./design { Combination, Design, Rotation }
import ./latin
import ./tokens { Mistake }

// The items that share all the levels that they're nested in. Each pool is rotated by itself, so
// that the conditions are also crossed with those levels.
pub type Pool {
  outer: Cell,
  // Each extends `outer`, and is listed as often as its weight says.
  conditions: List<Combination>,
}

// The number of item lists after which each item has been in every condition.
pub fn Pool.period(self) -> Size { @conditions.size }

// Fails if some pool's items can't give a participant every condition in its due proportion.
pub fn pools(design: Design, rotation: Rotation, group: Combination) -> List<Pool> {
  ancestors = design.factors_where(
    id => design.is_nested_in(rotation.item, id) and design.factors[id].role is :within
  )
  cross(design, Cell { combination: group }, ancestors).map(outer => {
    conditions = cross(design, Cell { combination: outer.combination }, rotation.over)
    check_pool(design, rotation, outer.combination, total(conditions))
    Pool { outer, conditions: spell_out(conditions) }
  })
}

fn check_pool(design: Design, rotation: Rotation, outer: Combination, period: Int) {
  factor = design.factors[rotation.item]
  names = design.level_names(outer)
  place = if factor.parent is none { "" } else { " in {names.join(" / ")}" }
  item_count = design.choices_in(outer, rotation.item).size
  if item_count % period != 0 {
    fail Mistake {
      line: rotation.line,
      message: "'{factor.name}' has {item_count.with_noun("item", "items")}{place}, "
        + "but needs a multiple of {period} to fill its conditions evenly",
    }
  }

  cells = cross(design, Cell { combination: outer }, design.factors_where(id => design.is_item(id)))
  by_item = cells.group_by(cell => cell.combination[rotation.item])
  if Set.of(by_item.map((_, own) => total(own))).size > 1 {
    fail Mistake {
      line: rotation.line,
      message: "the items of '{factor.name}'{place} need equal numbers of trials to be rotated",
    }
  }
}

// Pairs each item with the one condition that it has in this item list.
pub fn Pool.deal(self, design: Design, rotation: Rotation, item_list: Size) -> List<Cell> {
  var cells = List<Cell>()
  for position, item in design.choices_in(@outer.combination, rotation.item) {
    var combination = @conditions[latin.cyclic(item_list, position, @conditions.size)]
    combination[rotation.item] = item.level
    cells.push(Cell { combination, count: @outer.count * item.weight })
  }

  cells
}
