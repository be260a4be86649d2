// Finds what spoils a study though its design is legal. It goes by a full rotation, however many
// lists are asked for, and mustn't make those lists, since there may be a million.
import ./crossing { Cell, cross }
import ./design { Combination, Design, FactorId, LevelId, Rotation, only }
import ./items { Pool }
import ./plan { Plan }

pub data Warnings {
  uneven: List<FactorId> = [],   // Nested in the items, and not shared fairly among the conditions.
  repeated: List<LevelId> = [],  // Items that a participant meets in more than one set.
}

pub fn Warnings.new(plan: Plan) -> Warnings {
  rotation = plan.design.rotation else return Warnings {}
  Warnings { uneven: uneven_factors(plan, rotation), repeated: repeated_items(plan) }
}

pub fn Warnings.lines(self, design: Design) -> List<Text> {
  rotation = design.rotation else return []
  item = design.factors[rotation.item]
  var lines = @uneven.map(
    id => "Warning: some participants get '{design.factors[id].name}' unevenly "
      + "across the conditions of '{item.name}'."
  )
  if not @repeated.is_empty() {
    names = @repeated.map(level => item.levels[level][..]).join(", ")
    lines.push(
      "Warning: some participants get these in more than one set of '{item.name}': {names}."
    )
  }

  lines
}

// A participant's sets are their group's pools. Levels are numbered in the order that they're first
// written.
fn repeated_items(plan: Plan) -> List<LevelId> {
  var repeated = Set<LevelId>()
  for group in plan.groups {
    if group.pools.size == 1 { continue }

    var met = Set<LevelId>()
    for pool in group.pools {
      for item in pool.items {
        if not met.add(item.level) { _ = repeated.add(item.level) }
      }
    }
  }

  repeated.keys().sorted()
}

fn uneven_factors(plan: Plan, rotation: Rotation) -> List<FactorId> {
  design = plan.design
  nested = design.factors_where(id => design.is_nested_in(id, rotation.item))
  if nested.is_empty() { return [] }

  // The pools of one set are all dealt alike, so only the first is judged.
  set_factors = design.set_factors(rotation)
  var judged_sets = Set<Combination>(), uneven = Set<FactorId>()
  for group in plan.groups {
    for pool in group.pools {
      if not judged_sets.add(only(pool.outer.combination, set_factors)) { continue }

      weights =
        Set.of(pool.conditions.group_by(condition => copy condition).map((_, own) => own.size))
      for (id, _), positions in items_by_level(design, pool, nested) {
        if not is_always_fair(positions, weights, pool.period()) { _ = uneven.add(id) }
      }
    }
  }

  nested.filter(id => uneven.has(id))
}

// The positions in the pool of the items that have each level of these factors.
fn items_by_level(
  design: Design,
  pool: Pool,
  nested: [FactorId],
) -> Map<(FactorId, LevelId?), List<Size>> {
  var found = Map<(FactorId, LevelId?), List<Size>>()
  for position, item in pool.items {
    var combination = copy pool.outer.combination
    combination[pool.factor] = item.level
    for cell in cross(design, Cell { combination }, nested) {
      for id in nested {
        edit positions = found.get_or_insert((id, cell.combination[id]), [])
        if positions.last() != position { positions.push(position) }
      }
    }
  }

  found
}

// True if every item list gives a condition of each weight its share of the items at these
// positions, rounded up or down.
//
// `Pool.deal` lays the items around a circle of `period` points. A condition takes an arc as long
// as its weight, which moves by one point with each item list. So it has the most of these items
// when it starts at one of them, and the fewest when it starts just after one.
fn is_always_fair(positions: [Size], weights: Set<Int>, period: Size) -> Bool {
  points = positions.map(position => position % period).sorted()
  two_laps = points + points.map(point => point + period)
  weights.all(weight => points.all(point => [point, point + 1].all(start => {
    count = two_laps.partition_point(at => at < start + weight)
      - two_laps.partition_point(at => at < start)
    (count * period - points.size * weight).abs() < period
  })))
}
