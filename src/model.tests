// Generates designs, and works out what they demand from README.md's words. It calls nothing of the
// program's.

pub table Menu | wording: Str | x_weight: Int | y_weight: Int {
  pair         | "x, y"       | 1             | 1
  skewed       | "y*2, x"     | 1             | 2
  single       | "x"          | 1             | 0
}

pub type Use = crossed | rotated | between
pub type Place = Int where 0 <= it <= 2
pub type Few = Int where 1 <= it <= 2
pub type Order = balanced | latin | fixed

// A nested factor has the first menu under its parent's x, and the second under its y.
pub data Factor { use: Use, parent: Place?, menus: (Menu, Menu), is_blocked: Bool }

// The design has factors f0 to f2, then `item`, and then `form`, which is nested in that.
pub data Study {
  factors: [Factor; 3],
  item_parent: Place?,
  forms: Few,
  repeats: Few,
  rounds: Few,
  order: Order,
}

// The levels of f0 to f2.
pub type Levels = List<Text>

// Changes a generated study as little as it takes to make it one that the language allows.
pub fn Study.made_legal(self) -> Study {
  var study = self
  for at in 0..3 {
    if study.factors[at].parent is some(parent) and parent >= at { study.factors[at].parent = none }
  }

  for at in 0..3 {
    use = study.factors[at].use
    if use is :rotated and study.holds_items(at) { study.factors[at].use = :crossed }
    parent = study.factors[at].parent else continue
    outer = study.factors[parent].use
    is_misplaced = match use {
      :between => outer is not :between
      :rotated => outer is :crossed and not study.holds_items(parent)
      :crossed => false
    }

    if is_misplaced { study.factors[at].use = :crossed }
  }

  study
}

fn Study.holds_items(self, at: Int) -> Bool {
  var outer = @item_parent
  while outer is some(place) and place != at { outer = @factors[place].parent }
  outer is not none
}

// The product of the weights of the levels that have this use, or 0 if the nesting rules one out.
pub fn Study.weight(self, levels: Levels, use: Use) -> Int {
  var product = 1
  for at, factor in @factors {
    if factor.use != use { continue }
    is_under_y = factor.parent is some(parent) and levels[parent] == "y"
    menu = if is_under_y { factor.menus.1 } else { factor.menus.0 }
    product *= if levels[at] == "x" { menu.x_weight } else { menu.y_weight }
  }

  product
}

pub fn Study.combinations(self) -> List<Levels> {
  every_way: List<Levels> = List.filled_by(
    8,
    bits => List.filled_by(3, at => "{if (bits >> at) & 1 == 0 { "x" } else { "y" }}"),
  )
  every_way.filter(levels => Use.all.all(use => @weight(levels, use) > 0))
}

pub fn Study.part(self, levels: [Text], keeps: fn(Factor) -> Bool) -> Text {
  var text = ""
  for at, factor in @factors {
    text += if keeps(factor) { levels[at][..] } else { "_" }
  }

  text
}

// An item is known by its name, its group and the levels that it's nested in.
pub fn Study.pool(self, levels: [Text]) -> Text {
  @group(levels) + [0, 1, 2].filter(at => @holds_items(at)).map(at => levels[at][..]).join("")
}

pub fn Study.condition(self, levels: [Text]) -> Text {
  @part(levels, factor => factor.use is :rotated)
}

pub fn Study.group(self, levels: [Text]) -> Text { @part(levels, factor => factor.use is :between) }

// The total weight of the conditions that an item with these levels is rotated over.
pub fn Study.condition_weight(self, levels: Levels) -> Int {
  in_pool = @combinations().filter(other => @pool(other) == @pool(levels))
  Map.of(in_pool, other => (@condition(other), @weight(other, :rotated))).values().sum()
}

// The fewest items that fill every pool's conditions evenly.
pub fn Study.item_count(self) -> Int {
  weights = @combinations().map(levels => @condition_weight(levels))
  var count = 2
  while weights.any(weight => count % weight != 0) { count += 1 }
  count
}

fn Study.declaration(self, start: Str, parent: Place?, under_x: Str, under_y: Str) -> Text {
  outer = parent else return "{start}: {under_x}\n"
  var text = "{start} in f{outer} = x: {under_x}\n"
  if @combinations().any(levels => levels[outer] == "y") {
    text += "{start} in f{outer} = y: {under_y}\n"
  }

  text
}

pub fn Study.design(self) -> Text {
  var text = "repeat {@repeats}\nrounds {@rounds}\nblock order {@order.name}\n"
  var rotated = List<Text>(), blocked = List<Text>()
  for at, factor in @factors {
    role = if factor.use is :between { "between" } else { "within" }
    text += @declaration(
      "{role} f{at}",
      factor.parent,
      factor.menus.0.wording,
      factor.menus.1.wording,
    )
    if factor.use is :rotated { rotated.push("f{at}") }
    if factor.is_blocked and factor.use is not :between { blocked.push("f{at}") }
  }

  items = List.filled_by(@item_count(), item => "{item}")
  text += @declaration("within item", @item_parent, items.join(", "), items.join(", "))
  for item in items {
    text += "within form in item = {item}: {if @forms == 1 { "0" } else { "0, 1" }}\n"
  }

  if not rotated.is_empty() { text += "rotate item over {rotated.join(", ")}\n" }
  if not blocked.is_empty() { text += "blocks by {blocked.join(", ")}\n" }
  text
}
