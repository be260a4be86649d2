// Decides which trials each participant gets. Nothing here is random.
import ./crossing { Cell, cross, spell_out }
import ./design { Combination, Design }
import ./items { Pool }
import ./tokens { Count }

// The design has more trials or participants than can be counted.
pub data TooLarge {}

// A combination of the between factors, and the items that go with it.
pub data Group { levels: Combination, pools: List<Pool> }

// A participant's place in the rotation.
pub data Seat { group: Size, item_list: Size }

pub type Plan {
  pub readonly design: Design,
  pub readonly groups: List<Group>,  // Each is listed as often as its weight says.
  pub readonly item_lists: Size,
  pub readonly rotation_size: Size,  // Everything is balanced after this many participants.
}

pub fn Plan.new(take design: Design) -> Plan {
  if not crossing.is_countable(design) { fail TooLarge {} }

  groups = make_groups(design)
  var item_lists: Size = 1
  for group in groups {
    for pool in group.pools { item_lists = common_multiple(item_lists, pool.period()) }
  }

  rotation_size = product(groups.size, item_lists)
  Plan { design, groups, item_lists, rotation_size }
}

fn make_groups(design: Design) -> List<Group> {
  between = design.factors_where(id => design.factors[id].role is :between)
  spell_out(cross(design, Cell { combination: design.blank() }, between)).map(levels => {
    rotation = design.rotation else return Group { levels, pools: [] }
    Group { levels, pools: items.pools(design, rotation, levels) }
  })
}

fn product(a: Size, b: Size) -> Size { Size.of(i128(a) * b) else fail TooLarge {} }

fn common_multiple(a: Size, b: Size) -> Size { product(a / a.gcd(b), b) }

// Participants are numbered from 1.
pub fn Plan.seat(self, participant: Count) -> Seat {
  turn = (participant - 1) / @groups.size
  Seat { group: (participant - 1) % @groups.size, item_list: turn % @item_lists }
}

pub fn Plan.trials(self, seat: Seat) -> List<Combination> {
  spell_out(cells_for(@design, @groups[seat.group], seat.item_list))
}

// Every distinct trial of a participant, with its count.
fn cells_for(design: Design, group: Group, item_list: Size) -> List<Cell> {
  dealt: List<Cell> = match design.rotation {
    some(rotation) => group.pools.flat_map(pool => pool.deal(design, rotation, item_list))
    none => [Cell { combination: group.levels }]
  }

  dealt.flat_map(cell => {
    remaining = design.factors_where(id => cell.combination[id] is none)
    cross(design, Cell { ..cell, count: cell.count * design.repeats }, remaining)
  })
}
