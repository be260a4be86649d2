// Reads a design. README.md describes the language.
part parse_table

import ./block_order { BlockOrder }
import ./conditional { Conditional, Source }
import ./design { Choice, Design, Factor, FactorId, LevelId, Role, Rotation, Table }
import ./limits { TooLarge }
import ./rules { Likeness, Limit, Pattern, Rule }
import ./sheet { BadTable, Row, Sheet }
import ./tokens { Mistake, Statement, visible }
import ./when_heading { is_same_heading, is_when_heading, look_up }

// The columns that a trial list has before those of the factors.
pub const reserved_names: List<Text> = ["participant", "block", "trial"]

// `load` returns the text of the table that has this name.
pub fn parse(text: Str, load: fn(Str) -> Text fails BadTable = no_tables) -> Design {
  var design = Design {}, others = List<Statement>(), tables = List<ItemTable>()
  for statement in tokens.statements(text) {
    var rest = copy statement
    if rest.accept("within") {
      read_factor(edit design, edit rest, edit tables, :within, load)
    } else if rest.accept("between") {
      read_factor(edit design, edit rest, edit tables, :between, load)
    } else {
      others.push(rest)
    }
  }

  // The rest comes second, so that it can name a factor from anywhere in the file.
  for items in tables { read_when_columns(edit design, items) }

  var given = Set<Text>()
  for edit statement in others { read_setting(edit design, edit statement, edit given) }

  if design.factors.is_empty() {
    fail Mistake { line: 1, message: "a design needs a factor, as in 'within color: red, green'" }
  }

  for factor in design.factors { check_nesting_is_complete(design, factor) }
  design
}

// NAME [in PARENT = LEVEL]: LEVEL [* WEIGHT], ...
// NAME [in PARENT] from TABLE
fn read_factor(
  edit design: Design,
  edit statement: Statement,
  edit tables: List<ItemTable>,
  role: Role,
  load: fn(Str) -> Text fails BadTable,
) {
  name = statement.name("a name for the factor")
  var parent: FactorId? = none, under: LevelId? = none
  if statement.accept("in") { parent = read_factor_name(design, edit statement) }

  declared = Factor { name, role, parent, line: statement.line() }
  if statement.accept("from") {
    tables.push(read_table(edit design, edit statement, declared, load))
    return
  }

  if parent is some(outer) { under = read_level(design.factors[outer], edit statement) }

  id = declare(edit design, declared)
  edit factor = design.factors[id]
  if factor.choices.has(under) {
    fail statement.mistake("'{name}' already has its levels here")
  }

  statement.need(":")
  choices = read_choices(edit factor, edit statement)
  factor.choices[under] = choices
  statement.finish("a comma or the end of the line")
}

// Adds the factor, or finds it again, since a nested one has a line for each level of its parent.
fn declare(edit design: Design, take factor: Factor) -> FactorId {
  line = factor.line
  if reserved_names.has(factor.name) { fail Mistake { line, message: why_reserved(factor.name) } }

  if factor.role is :between and factor.parent is some(id) and design.factors[id].role is :within {
    fail Mistake { line, message: "a between factor can't be nested in a within factor" }
  }

  if design.factors.find_where(other => other.name == factor.name) is some(id) {
    first = design.factors[id]
    if first.source is some(name) {
      message = "its column '{factor.name}' is declared again on line {line} of the design"
      fail BadTable { name, message }
    }

    if first.role == factor.role and first.parent == factor.parent { return id }
    fail Mistake { line, message: "'{factor.name}' is declared differently on line {first.line}" }
  }

  design.factors.push(factor)
  design.factors.size - 1
}

fn why_reserved(name: Str) -> Text { "every list has a '{name}' column, so use another name" }

fn read_choices(edit factor: Factor, edit statement: Statement) -> List<Choice> {
  statement.check_commas()

  weighed: TooLarge = if factor.role is :between { :participants } else { :trials }
  var choices = List<Choice>(), listed = Set<LevelId>()
  loop {
    name = statement.level()
    level = factor.add_level(name)
    if not listed.add(level) { fail statement.mistake("'{name}' is listed twice") }

    choices.push(Choice {
      level,
      weight: if statement.accept("*") { statement.count(weighed.limit) } else { 1 },
    })

    if not statement.accept(",") { return choices }
  }
}

// Without this, every trial with the forgotten level would be left out.
fn check_nesting_is_complete(design: Design, factor: Factor) {
  parent = design.factors[factor.parent else return]
  for level, name in parent.levels {
    if not factor.choices.has(level) {
      message = "'{factor.name}' has no levels in {parent.name} = {visible(name)}"
      if factor.source is some(source) { fail BadTable { name: source, message } }
      fail Mistake { line: factor.line, message }
    }
  }
}

fn read_setting(edit design: Design, edit statement: Statement, edit given: Set<Text>) {
  if accept_once(edit statement, "repeat", edit given) {
    design.repeats = statement.count(TooLarge.trials.limit)
  } else if accept_once(edit statement, "rotate", edit given) {
    design.rotation = read_rotation(design, edit statement)
  } else if accept_once(edit statement, "blocks by", edit given) {
    design.blocked_by = read_within_factors(design, edit statement)
  } else if accept_once(edit statement, "block order", edit given) {
    design.block_order = BlockOrder.from_name(statement.name("an order"))
      else fail statement.mistake("a block order is balanced, latin or fixed")
  } else if accept_once(edit statement, "rounds", edit given) {
    design.rounds = statement.count(TooLarge.trials.limit)
  } else if read_limit(design, edit statement) is some(limit) {
    is_across_blocks = statement.accept("across blocks")
    design.rules.push(Rule {
      limit,
      is_across_blocks,
      line: statement.line(),
      wording: statement.wording(),
    })
  } else {
    fail statement.unexpected(
      "within, between, repeat, rotate, blocks by, block order, rounds, at most, at least or never"
    )
  }

  statement.finish()
}

fn accept_once(edit statement: Statement, phrase: Str, edit given: Set<Text>) -> Bool {
  if not statement.accept(phrase) { return false }
  if not given.add(phrase) {
    fail statement.mistake("a design can have only one '{phrase}' line")
  }

  true
}

// Returns none if the statement isn't a rule.
fn read_limit(design: Design, edit statement: Statement) -> Limit? {
  if statement.accept("at most") {
    most = statement.count()
    statement.need("in a row with")
    Limit.run(most, read_likeness(design, edit statement))
  } else if statement.accept("at least") {
    least = statement.count()
    statement.need("between trials with")
    Limit.gap(least, read_likeness(design, edit statement))
  } else if statement.accept("never") {
    first = read_pattern(design, edit statement)
    statement.need("then")
    Limit.ban(first, read_pattern(design, edit statement))
  } else {
    none
  }
}

// same FACTOR and ..., or a pattern
fn read_likeness(design: Design, edit statement: Statement) -> Likeness {
  // A matching task may well have a factor that's named "same".
  var ahead = copy statement
  if ahead.accept("same =") or not statement.accept("same") {
    return :both_match(read_pattern(design, edit statement))
  }

  var factors: List<FactorId> = [read_factor_name(design, edit statement)]
  while statement.accept("and") { factors.push(read_factor_name(design, edit statement)) }
  :same(factors)
}

// FACTOR = LEVEL and ...
fn read_pattern(design: Design, edit statement: Statement) -> Pattern {
  var pattern: Pattern = []
  loop {
    id = read_factor_name(design, edit statement)
    level = read_level(design.factors[id], edit statement)
    if pattern.any(((other, _)) => other == id) {
      fail statement.mistake("a trial has only one level of '{design.factors[id].name}'")
    }

    pattern.push((id, level))
    if not statement.accept("and") { return pattern }
  }
}

// ITEM over FACTOR, ...
fn read_rotation(design: Design, edit statement: Statement) -> Rotation {
  item = read_within_factor(design, edit statement)
  statement.need("over")
  over = read_within_factors(design, edit statement)
  for id in over {
    name = design.factors[id].name
    if id == item or design.is_nested_in(item, id) or design.is_nested_in(id, item) {
      fail statement.mistake("items can't be rotated over '{name}', since they're tied to it")
    }

    // An item's conditions have to be known from the item and the participant's group.
    parent = design.factors[id].parent else continue
    outer = design.factors[parent]
    if not (over.has(parent) or design.is_nested_in(item, parent) or outer.role is :between) {
      fail statement.mistake("'{name}' is nested in '{outer.name}', so rotate over both")
    }
  }

  Rotation { item, over, line: statement.line() }
}

// Returns them in the order of their declarations, which puts a parent before what's nested in it.
fn read_within_factors(design: Design, edit statement: Statement) -> List<FactorId> {
  var ids = List<FactorId>()
  loop {
    id = read_within_factor(design, edit statement)
    if ids.has(id) {
      fail statement.mistake("'{design.factors[id].name}' is listed twice")
    }

    ids.push(id)
    if not statement.accept(",") { return ids.sorted() }
  }
}

fn read_within_factor(design: Design, edit statement: Statement) -> FactorId {
  id = read_factor_name(design, edit statement)
  if design.factors[id].role is :between {
    fail statement.mistake("'{design.factors[id].name}' doesn't vary within a participant")
  }

  id
}

fn read_factor_name(design: Design, edit statement: Statement) -> FactorId {
  name = statement.name("the name of a factor")
  look_up(name, wanted => design.factors.find_where(factor => factor.name == wanted))
    else fail statement.mistake("no factor named '{name}' has been declared")
}

// = LEVEL
fn read_level(factor: Factor, edit statement: Statement) -> LevelId {
  statement.need("=")
  name = statement.level()
  look_up(name, wanted => factor.level_ids.get(wanted))
    else fail statement.mistake(no_such_level(factor, name))
}

fn no_such_level(factor: Factor, name: Str) -> Text {
  "'{factor.name}' has no level named '{name}'"
}
