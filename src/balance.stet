// The tables that show the balance. They're counted from the finished lists and not worked out from
// the design, so they'd show a fault in the expansion.
import unicode { Align }
import ./design { Combination, Design, FactorId, Rotation, only }
import ./plan { Block }
import ./summary { Spread, widen }

// It counts just the participants who have some of these trials.
data Tally { participants: Int, each_has: Spread, trials: Int }

fn add_participant(edit tallies: Map<Combination, Tally>, condition: Combination, count: Int) {
  edit tally = tallies.get_or_insert(condition, Tally {
    participants: 0,
    each_has: widen(none, count),
    trials: 0,
  })

  tally.participants += 1
  tally.each_has = widen(tally.each_has, count)
  tally.trials += count
}

// An uneven factor's trials, by a set of items with a level of that factor, and then by condition.
type Shares = Map<Combination, Map<Combination, Tally>>

pub type Balance {
  conditions: Map<Combination, Tally> = Map(),
  items: Map<Combination, Map<Combination, Int>> = Map(),  // Trials, by item and condition.
  positions: Map<Combination, Map<Int, Int>> = Map(),  // Participants, by block and position.
  sets: Map<Combination, Int> = Map(),  // Participants, by set, if a factor is uneven.
  uneven: Map<FactorId, Shares>,
}

pub fn Balance.new(uneven: [FactorId]) -> Balance {
  Balance { uneven: Map.of(uneven, id => (id, Shares())) }
}

fn condition_factors(design: Design) -> List<FactorId> {
  design.factors_where(id => not design.is_item(id))
}

// Items in different pools may have the same name, so their rows name the pool too.
fn item_factors(design: Design, item: FactorId) -> List<FactorId> {
  design.factors_where(
    id => design.factors[id].role is :between or id == item or design.is_nested_in(item, id)
  )
}

fn block_factors(design: Design) -> List<FactorId> {
  design.factors_where(id => design.factors[id].role is :between or design.blocked_by.has(id))
}

// Counts one participant's list.
pub fn Balance.add(edit self, design: Design, blocks: [Block]) {
  @add_conditions(design, blocks)

  if design.rotation is some(rotation) {
    factors = item_factors(design, rotation.item)
    for block in blocks {
      for trial in block.trials {
        @items.get_or_insert(only(trial, factors), Map()).increment(only(trial, rotation.over))
      }
    }

    @add_uneven(design, rotation, blocks)
  }

  shared = block_factors(design)
  for index, block in blocks {
    @positions.get_or_insert(only(block.trials[0], shared), Map()).increment(index + 1)
  }
}

fn Balance.add_conditions(edit self, design: Design, blocks: [Block]) {
  factors = condition_factors(design)
  var counts = Map<Combination, Int>()
  for block in blocks {
    for trial in block.trials { counts.increment(only(trial, factors)) }
  }

  for condition, count in counts { add_participant(edit @conditions, condition, count) }
}

fn Balance.add_uneven(edit self, design: Design, rotation: Rotation, blocks: [Block]) {
  set_factors = design.set_factors(rotation)
  var sets = Set<Combination>()
  for id, edit shares in @uneven {
    factors = copy set_factors + [id]
    var counts = Map<(Combination, Combination), Int>()
    for block in blocks {
      for trial in block.trials {
        counts.increment((only(trial, factors), only(trial, rotation.over)))
      }
    }

    for (row, condition), count in counts {
      _ = sets.add(only(row, set_factors))
      add_participant(edit shares.get_or_insert(row, Map()), condition, count)
    }
  }

  for set in sets { @sets.increment(set) }
}

pub fn Balance.tables(self, design: Design) -> Text {
  var text = "\nTrials in each condition\n" + @condition_table(design)
  if design.rotation is some(rotation) {
    conditions = in_order(columns_of(@items))
    headings = conditions.map(condition => design.level_names(condition).join("/"))
    text += "\nTrials of each item in each of its conditions\n"
      + grid(design, item_factors(design, rotation.item), @items, conditions, headings)
    for id, shares in @uneven {
      name = design.factors[id].name
      text += "\nFewest to most trials that a participant has of each '{name}' in each condition\n"
        + @share_table(design, design.set_factors(rotation), id, shares, conditions, headings)
    }
  }

  if not design.blocked_by.is_empty() {
    positions = columns_of(@positions).sorted()
    text += "\nParticipants with each block in each position\n"
      + grid(design, block_factors(design), @positions, positions, positions.map(at => "#{at}"))
  }

  if not design.rules.is_empty() { text += "\nRules checked in every block\n" }
  for rule in design.rules { text += "{rule.wording}\n" }
  text
}

fn Balance.condition_table(self, design: Design) -> Text {
  headings: List<Text> = ["participants", "each has", "in all"]
  lay_out(design, condition_factors(design), headings, @conditions.keys(), condition => {
    tally = @conditions.get(condition) else panic("a row is one of the keys")
    ["{tally.participants}", tally.each_has.wording(), "{tally.trials}"]
  })
}

fn Balance.share_table(
  self,
  design: Design,
  set_factors: [FactorId],
  id: FactorId,
  shares: Shares,
  conditions: [Combination],
  headings: [Text],
) -> Text {
  lay_out(design, (set_factors + [id]).sorted(), headings, shares.keys(), levels => {
    row = shares.get(levels) else panic("a row is one of the keys")
    holders = @sets.get(only(levels, set_factors)) else panic("a row's set was counted with it")
    conditions.map(condition => {
      tally = row.get(condition) else return "0"
      spread = if tally.participants < holders { widen(tally.each_has, 0) } else { tally.each_has }
      spread.wording()
    })
  })
}

fn columns_of<C: Key + Copy>(counts: Map<Combination, Map<C, Int>>) -> List<C> {
  var columns = Set<C>()
  for _, row in counts { columns.extend(row.keys()) }
  columns.keys()
}

fn grid<C: Key + Copy>(
  design: Design,
  factors: [FactorId],
  counts: Map<Combination, Map<C, Int>>,
  columns: [C],
  headings: [Text],
) -> Text {
  lay_out(design, factors, headings, counts.keys(), levels => {
    row = counts.get(levels) else panic("a row is one of the keys")
    columns.map(column => "{row.get(column) else 0}")
  })
}

// A table with a row for each combination, which has its levels and then its numbers.
fn lay_out(
  design: Design,
  factors: [FactorId],
  headings: [Text],
  combinations: [Combination],
  numbers: fn(Combination) -> List<Text>,
) -> Text {
  var rows: List<List<Text>> = [factors.map(id => design.factors[id].name) + headings]
  for levels in in_order(combinations) { rows.push(design.level_names(levels) + numbers(levels)) }
  unicode.format_table(
    rows,
    List.filled(factors.size, Align.left) + List.filled(headings.size, Align.right),
  )
}

// Sorts combinations of the same factors as the design lists their levels.
fn in_order(combinations: [Combination]) -> List<Combination> {
  combinations.sorted_by(levels => levels.filter_map(level => level))
}
