// What the experimenter asked for, with every name resolved to a number.
import ./block_order { BlockOrder }
import ./conditional { Conditional }
import ./demand { is_open, nothing_chosen, offered }
import ./rules { Rule }
import ./tokens { Count }

pub type FactorId = Int  // A position in `Design.factors`.
pub type LevelId = Int   // A position in `Factor.levels`.

// A level, or none, for each factor. A trial has a level for all of them.
pub type Combination = List<LevelId?>

pub type Role = within | between

pub data Choice { level: LevelId, weight: Count }

pub data Factor {
  name: Text,
  role: Role,
  line: Int,
  parent: FactorId?,     // The factor that this one is nested in, which always comes before it.
  source: Text? = none,  // The name of the table that gives its levels, if they aren't typed.
  levels: List<Text> = [],
  level_ids: Map<Text, LevelId> = Map(),
  // What's on offer under each level of the parent, or under none if there's no parent.
  choices: Map<LevelId?, List<Choice>> = Map(),
}

// Adds the level, or finds it again.
pub fn Factor.add_level(edit self, name: Str) -> LevelId {
  level = @level_ids.get_or_insert(name, @levels.size)
  if level == @levels.size { @levels.push(name) }
  level
}

// A table's file, exactly as it was read.
pub data Table { name: Text, text: Text }

// Each level of `item` gets one combination of the `over` factors, in place of all of them.
pub data Rotation { item: FactorId, over: List<FactorId>, line: Int }

pub data Design {
  factors: List<Factor> = [],
  repeats: Count = 1,  // How often each trial comes within its block.
  rotation: Rotation? = none,
  blocked_by: List<FactorId> = [],
  block_order: BlockOrder = :balanced,
  rounds: Count = 1,  // How often a participant goes through all the blocks.
  rules: List<Rule> = [],
  tables: List<Table> = [],
  conditionals: List<Conditional> = [],  // In the order that they're first headed.
}

// The combination has to have a level for this factor's parent, and none yet for the factor.
pub fn Design.choices_in(self, combination: Combination, id: FactorId) -> [Choice] {
  require combination[id] is none
  claim is_open(self, combination, id) and result == offered(self, combination, id)

  factor = @factors[id]
  var under: LevelId? = none
  if factor.parent is some(parent) {
    under = combination[parent] else panic("a parent is chosen before what's nested in it")
  }

  factor.choices.get(under) else panic("a nested factor has levels under each level of its parent")
}

pub fn Design.factors_where(self, is_wanted: fn(FactorId) -> Bool) -> List<FactorId> {
  List.filled_by(@factors.size, id => id).filter(id => is_wanted(id))
}

// True if `inner` is nested in `outer`, directly or by way of other factors.
pub fn Design.is_nested_in(self, inner: FactorId, outer: FactorId) -> Bool {
  var id = inner
  loop {
    id = @factors[id].parent else return false
    if id == outer { return true }
  }
}

// These factors and all that they're nested in, with each parent before what's nested in it.
pub fn Design.with_ancestors(self, factors: [FactorId]) -> List<FactorId> {
  @factors_where(id => factors.any(inner => inner == id or @is_nested_in(inner, id)))
}

// True for the factor whose levels are rotated, and for those that are nested in it.
pub fn Design.is_item(self, id: FactorId) -> Bool {
  @rotation is some(rotation) and (id == rotation.item or @is_nested_in(id, rotation.item))
}

// The factors whose levels name a set of rotated items: those that the items or their conditions
// are nested in. Several groups may have one set, and each of them rotates it as an `items.Pool`.
pub fn Design.set_factors(self, rotation: Rotation) -> List<FactorId> {
  rotated = rotation.over + [rotation.item]
  @with_ancestors(rotated).filter(id => not rotated.has(id))
}

// The combination in which nothing has been chosen.
pub fn Design.blank(self) -> Combination {
  claim result == nothing_chosen(self)

  List.filled(@factors.size, none)
}

// The names of a combination's levels, in the order of the factors.
pub fn Design.level_names(self, combination: Combination) -> List<Text> {
  var names = List<Text>()
  for id, chosen in combination {
    if chosen is some(level) { names.push(@factors[id].levels[level]) }
  }

  names
}

// The part of a combination that belongs to these factors.
pub fn only(combination: Combination, factors: [FactorId]) -> Combination {
  List.filled_by(combination.size, id => if factors.has(id) { combination[id] } else { none })
}
