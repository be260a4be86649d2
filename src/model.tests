// Generates designs, and works out what they demand from README.md's words. It calls nothing of the
// program's.

pub const factor_names: List<Text> = ["f0", "f1", "f2", "item", "form"]
pub const level_names: List<Text> = ["x", "y", "z"]

// It has a weight for each of those names.
pub table Menu | wording: Str | weights: [Int; 3] {
  pair         | "x, y"       | [1, 1, 0]
  skewed       | "y*2, x"     | [1, 2, 0]
  single       | "x"          | [1, 0, 0]
  triple       | "z, x, y"    | [1, 1, 1]
  lopsided     | "x, y, z*2"  | [1, 1, 2]
}

// The forms of an item. In a doubled study, each sort gets its two trials in another way.
pub table Sort | form: Str | doubled_mark: Str | doubled_forms: Str | doubled_trials: Str {
  two_forms    | "0"       | ""                | "0, 1"             | "0 1"
  heavy_form   | "1"       | ""                | "1*2"              | "1 1"
  heavy_item   | "2"       | "*2"              | "2"                | "2 2"
}

pub type Use = crossed | rotated | between
pub type FactorNumber = Int where 0 <= it <= 2
pub type Few = Int where 1 <= it <= 2
pub type Order = balanced | latin | fixed

// A nested factor has a menu for each of its parent's levels, and another has just the first.
pub data Factor { use: Use, parent: FactorNumber?, menus: [Menu; 3], is_blocked: Bool }

// The design has factors f0 to f2, then `item`, and then `form`, which is nested in that.
pub data Study {
  factors: [Factor; 3],
  item_parent: FactorNumber?,
  sorts: [Sort; 3],  // The items take these in turn.
  is_doubled: Bool,
  is_blocked_by_item: Bool,
  is_blocked_by_form: Bool,
  repeats: Few,
  rounds: Few,
  order: Order,
}

// The levels of f0 to f2.
pub type Levels = List<Text>

// Changes a generated study as little as it takes to make it one that the language allows.
pub fn Study.made_legal(self) -> Study {
  var study = self
  for at in 0..3 {
    if study.factors[at].parent is some(parent) and parent >= at { study.factors[at].parent = none }
  }

  for at in 0..3 {
    use = study.factors[at].use
    if use is :rotated and study.holds_items(at) { study.factors[at].use = :crossed }
    parent = study.factors[at].parent else continue
    outer = study.factors[parent].use
    is_misplaced = match use {
      :between => outer is not :between
      :rotated => outer is :crossed and not study.holds_items(parent)
      :crossed => false
    }

    if is_misplaced { study.factors[at].use = :crossed }
  }

  study
}

// The same study with one of its widest menus narrowed.
pub fn Study.made_smaller(self) -> Study {
  var study = self
  for (wide, narrow) in [
    (Menu.lopsided, Menu.triple),
    (Menu.triple, Menu.pair),
    (Menu.skewed, Menu.pair),
    (Menu.pair, Menu.single),
  ] {
    for at in reverse 0..3 {
      under = study.factors[at].menus.find(wide) else continue
      study.factors[at].menus[under] = narrow
      return study
    }
  }

  panic("a study of single levels is small enough")
}

fn position_of(level: Text) -> Int { level_names.find(level) else panic("a level is x, y or z") }

fn Factor.menu(self, levels: Levels) -> Menu {
  @menus[if @parent is some(parent) { position_of(levels[parent]) } else { 0 }]
}

pub fn Study.holds_items(self, at: Int) -> Bool {
  var outer = @item_parent
  while outer is some(id) and id != at { outer = @factors[id].parent }
  outer is not none
}

// The product of the weights of the levels that have this use, or 0 if the nesting rules one out.
pub fn Study.weight(self, levels: Levels, use: Use) -> Int {
  var product = 1
  for at, factor in @factors {
    if factor.use != use { continue }
    product *= factor.menu(levels).weights[position_of(levels[at])]
  }

  product
}

pub fn Study.combinations(self) -> List<Levels> {
  every_way: List<Levels> =
    List.filled_by(27, code => List.filled_by(3, at => copy level_names[code / 3.pow(at) % 3]))
  every_way.filter(levels => Use.all.all(use => @weight(levels, use) > 0))
}

pub fn Study.part(self, levels: [Text], keeps: fn(Factor) -> Bool) -> Text {
  var text = ""
  for at, factor in @factors {
    text += if keeps(factor) { levels[at][..] } else { "_" }
  }

  text
}

// An item is known by its name, its group and the levels that it's nested in.
pub fn Study.pool(self, levels: [Text]) -> Text {
  @group(levels) + [0, 1, 2].filter(at => @holds_items(at)).map(at => levels[at][..]).join("")
}

pub fn Study.condition(self, levels: [Text]) -> Text {
  @part(levels, factor => factor.use is :rotated)
}

pub fn Study.group(self, levels: [Text]) -> Text { @part(levels, factor => factor.use is :between) }

// The total weight of the conditions that an item with these levels is rotated over.
pub fn Study.condition_weight(self, levels: Levels) -> Int {
  in_pool = @combinations().filter(other => @pool(other) == @pool(levels))
  Map.of(in_pool, other => (@condition(other), @weight(other, :rotated))).values().sum()
}

// The items that go with these levels, which are the fewest that fill their pools' conditions.
pub fn Study.items(self, levels: Levels) -> List<Text> {
  weights = @combinations()
    .filter(other => if @item_parent is some(at) { other[at] == levels[at] } else { true })
    .map(other => @condition_weight(other))
  var count = 2
  while weights.any(weight => count % weight != 0) { count += 1 }
  List.filled_by(count, item => "{item}")
}

fn Study.sort_of(self, item: Str) -> Sort {
  @sorts[(item.to_int() else panic("an item is a number")) % 3]
}

// Lists each of an item's forms as often as it's wanted.
pub fn Study.forms(self, item: Str) -> List<Text> {
  sort = @sort_of(item)
  (if @is_doubled { sort.doubled_trials } else { sort.form }).words().map(form => "{form}")
}

// A line for each level of the parent. `menu` gets a combination that has that level.
fn Study.declaration(self, start: Str, parent: FactorNumber?, menu: fn(Levels) -> Text) -> Text {
  outer = parent else return "{start}: {menu(@combinations()[0])}\n"
  @combinations()
    .group_by(levels => copy levels[outer])
    .map((level, own) => "{start} in f{outer} = {level}: {menu(own[0])}\n")
    .join("")
}

fn Study.item_lines(self) -> Text {
  var declared = Set<Text>()
  var text = @declaration("within item", @item_parent, levels => {
    items = @items(levels)
    declared.extend(items)
    items
      .map(item => "{item}{if @is_doubled { @sort_of(item).doubled_mark } else { "" }}")
      .join(", ")
  })

  for item in declared {
    sort = @sort_of(item)
    text += "within form in item = {item}: "
      + "{if @is_doubled { sort.doubled_forms } else { sort.form }}\n"
  }

  text
}

pub fn Study.design(self) -> Text {
  var text = "repeat {@repeats}\nrounds {@rounds}\nblock order {@order.name}\n"
  var rotated = List<Text>(), blocked = List<Text>()
  for at, factor in @factors {
    role = if factor.use is :between { "between" } else { "within" }
    text += @declaration("{role} f{at}", factor.parent, levels => "{factor.menu(levels).wording}")
    if factor.use is :rotated { rotated.push("f{at}") }
    if factor.is_blocked and factor.use is not :between { blocked.push("f{at}") }
  }

  text += @item_lines()
  if @is_blocked_by_item { blocked.push("item") }
  if @is_blocked_by_form { blocked.push("form") }
  if not rotated.is_empty() { text += "rotate item over {rotated.join(", ")}\n" }
  if not blocked.is_empty() { text += "blocks by {blocked.join(", ")}\n" }
  text
}
