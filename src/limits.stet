// Refuses a design that's too large, before anything is expanded that could fill the memory.
import ./crossing { Cell, cross }
import ./design { Combination, Design, FactorId, LevelId, only }
import ./items
import ./tokens { Count }

const most_trials = 1_000_000
const most_participants = 1_000_000

pub table TooLarge | limit: Str {
  trials           | "the limit of 1,000,000 trials for a participant"
  participants     | "the limit of 1,000,000 participants in a full rotation"
}

pub type Headcount = Int where 1 <= it <= most_participants

fn headcount(count: i128) -> Headcount { Headcount.of(count) else fail TooLarge.participants }

// This and the next work out parts of a rotation's size, and fail if that's over its limit.
pub fn product(a: Size, b: Size) -> Size { headcount(i128(a) * b) }

pub fn common_multiple(periods: [Size]) -> Size {
  require periods.all(period => period >= 1)
  claim if succeeds {
    result >= 1 and every period in periods { result % period == 0 }
  }

  var multiple: Size = 1
  for period in periods {
    missing = period / multiple.gcd(period)

    multiple = product(multiple, missing)
  }

  multiple
}

// What some factors multiply a study by. The other factors can't make it smaller, so a design is
// refused as soon as any part of it is over a limit.
type Extent {
  places: Headcount = 1,  // The groups, counting their weights.
  item_lists: Headcount = 1,
  trials: Int = 1,  // In all those item lists together, for the group that has the most.
}

fn Extent.new(places: i128, item_lists: i128, trials: i128) -> Extent {
  _ = product(headcount(places), headcount(item_lists))
  if trials > most_trials * item_lists { fail TooLarge.trials }
  Extent { places: headcount(places), item_lists: headcount(item_lists), trials: Int(trials) }
}

fn Extent.crossed_with(self, other: Extent) -> Extent {
  Extent(@places * other.places, @item_lists * other.item_lists, i128(@trials) * other.trials)
}

// `item_lists` is a multiple of its own.
fn Extent.trials_in(self, item_lists: Size) -> i128 { i128(@trials) * (item_lists / @item_lists) }

// A level's weight, and the extent of all that's nested in it.
data Branch { weight: Count, nested: Extent }

fn weighted_sum(branches: [Branch], size: fn(Extent) -> i128) -> i128 {
  branches.sum(branch => branch.weight * size(branch.nested))
}

fn extent_of(design: Design, id: FactorId, branches: [Branch]) -> Extent {
  // An item takes these levels in turn, so they add item lists and share their trials among them.
  if design.rotation is some(rotation) and rotation.over.has(id) {
    item_lists = weighted_sum(branches, nested => nested.item_lists)
    return Extent(1, item_lists, weighted_sum(branches, nested => nested.trials))
  }

  item_lists = common_multiple(branches.map(branch => branch.nested.item_lists))
  match design.factors[id].role {
    :within => Extent(1, item_lists, weighted_sum(branches, nested => nested.trials_in(item_lists)))
    :between => Extent(
      weighted_sum(branches, nested => nested.places),
      item_lists,
      branches.map(branch => branch.nested.trials_in(item_lists)).max()
        else panic("a factor has a level"),
    )
  }
}

// Works from the innermost factors outward, so it looks at each line of the design just once.
fn measure(design: Design) -> Extent {
  var inside = Map<(FactorId?, LevelId?), Extent>()
  for id, factor in reverse design.factors {
    for under, choices in factor.choices {
      branches = choices.map(choice => Branch {
        weight: choice.weight,
        nested: inside.get((id, choice.level)) else Extent {},
      })

      edit siblings = inside.get_or_insert((factor.parent, under), Extent {})
      siblings = siblings.crossed_with(extent_of(design, id, branches))
    }
  }

  outermost = inside.get((none, none)) else panic("the first factor isn't nested")
  outermost.crossed_with(Extent(1, 1, i128(design.repeats) * design.rounds))
}

// Each kind of group, as far as its blocks go. Any other between factor has its first level.
fn sample_groups(design: Design) -> List<Combination> {
  var shaping = copy design.blocked_by
  if design.rotation is some(rotation) { shaping += [rotation.item] + rotation.over }

  between = design.factors_where(id => design.factors[id].role is :between)
  deciding = design.with_ancestors(shaping).filter(id => between.has(id))
  cross(design, Cell { combination: design.blank() }, deciding).map(cell => {
    var group = copy cell.combination
    for id in between {
      if group[id] is none { group[id] = design.choices_in(group, id)[0].level }
    }

    group
  })
}

// The blocks of a group's first item list. It crosses only the factors that decide them.
fn count_blocks(design: Design, group: Combination) -> Size {
  var dealt: List<Cell> = [Cell { combination: group }]
  if design.rotation is some(rotation) {
    dealt = items.pools(design, rotation, group).flat_map(pool => pool.deal(0))
  }

  deciding = design.with_ancestors(design.blocked_by)
  var blocks = Set<Combination>()
  for start in dealt {
    for cell in cross(design, start, deciding.filter(id => start.combination[id] is none)) {
      _ = blocks.add(only(cell.combination, design.blocked_by))
    }
  }

  blocks.size
}

pub fn check(design: Design) {
  extent = measure(design)
  if design.blocked_by.is_empty() or design.block_order is :fixed { return }

  // Levels with the same name share a block, so the blocks have to be listed to be counted. That's
  // safe now that the groups and each one's trials are known to be within the limits.
  var block_orders: Size = 1
  for group in sample_groups(design) {
    period = design.block_order.period(count_blocks(design, group))
    block_orders = common_multiple([block_orders, period])
    _ = product(extent.places * extent.item_lists, block_orders)
  }
}
