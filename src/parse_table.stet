// Declares a table's factors, as the lines that would type them out do, and reads its `when`
// columns.
part of parse

// A table whose factors have been declared. It has one of its rows for each level of `item`.
data ItemTable { sheet: Sheet, item: FactorId }

// What follows `within NAME [in PARENT] from`. `item` has no levels yet.
fn read_table(
  edit design: Design,
  edit statement: Statement,
  item: Factor,
  load: fn(Str) -> Text fails BadTable,
) -> ItemTable {
  name = statement.name("the name of a table")
  statement.finish()
  if item.role is :between {
    fail statement.mistake("a between factor can't come from a table, such as {name}")
  }

  text = load(name)
  design.tables.push(Table { name, text })
  declare_table(edit design, Sheet(name, text, is_same_heading), Factor { ..item, source: name })
}

fn declare_table(edit design: Design, sheet: Sheet, take item: Factor) -> ItemTable {
  item_column = sheet.column(item.name)
  parent_column = item.parent.map(id => sheet.column(design.factors[id].name))
  for column, heading in sheet.headings {
    if column != parent_column { check_name_is_free(design, sheet, heading) }
  }

  rows = read_items(design, sheet, edit item, item_column, parent_column)
  item_id = design.factors.size
  blank = Factor { name: "", role: :within, line: item.line, parent: item_id, source: sheet.name }

  design.factors.push(item)
  for column, heading in sheet.headings {
    if column == item_column or column == parent_column or is_when_heading(heading) { continue }

    var factor = Factor { ..blank, name: heading }
    for under, row in rows {
      level = factor.add_level(row.cells[column])
      factor.choices[under] = [Choice { level, weight: 1 }]
    }

    design.factors.push(factor)
  }

  ItemTable { sheet: Sheet { ..sheet, rows }, item: item_id }
}

fn check_name_is_free(design: Design, sheet: Sheet, name: Str) {
  if reserved_names.has(name) { fail sheet.bad_heading(why_reserved(name)) }
  if design.factors.first_where(factor => factor.name == name) is some(other) {
    fail sheet.bad_heading("'{name}' is the name of a factor on line {other.line} of the design")
  }
}

// Gives `item` its levels, and returns the first row of each.
fn read_items(
  design: Design,
  sheet: Sheet,
  edit item: Factor,
  item_column: Size,
  parent_column: Size?,
) -> List<Row> {
  var first_rows = List<Row>(), placed = Map<(LevelId?, LevelId), Int>()
  for row in sheet.rows {
    name = row.cells[item_column]
    if name.is_empty() { fail sheet.bad_row(row, "its '{item.name}' is empty") }

    var under: LevelId? = none
    if (item.parent, parent_column) is (some(id), some(column)) {
      parent = design.factors[id]
      under = parent.level_ids.get(row.cells[column])
        else fail sheet.bad_row(row, no_such_level(parent, row.cells[column]))
    }

    level = item.add_level(name)
    if placed.put((under, level), row.number) is some(earlier) {
      fail sheet.bad_row(row, "'{name}' is already in row {earlier}")
    }

    if level == first_rows.size { first_rows.push(row) }
    first = first_rows[level]
    for column, heading in sheet.headings {
      if column != parent_column and row.cells[column] != first.cells[column] {
        fail sheet.bad_row(row, "'{name}' has a different '{heading}' in row {first.number}")
      }
    }

    item.choices.get_or_insert(under, []).push(Choice { level, weight: 1 })
  }

  first_rows
}

fn read_when_columns(edit design: Design, items: ItemTable) {
  sheet = items.sheet
  for column, heading in sheet.headings {
    if not is_when_heading(heading) { continue }

    (name, pattern) = read_when_heading(design, heading) catch mistake {
      fail sheet.bad_heading("in the heading '{heading}', {mistake.message}")
    }

    check_name_is_free(design, sheet, name)
    at = design.conditionals.find_where(other => other.name == name) else design.conditionals.size
    if at == design.conditionals.size {
      design.conditionals.push(Conditional { name, sources: [] })
    }

    cells = sheet.rows.map(row => copy row.cells[column])
    design.conditionals[at].sources.push(Source {
      table_name: sheet.name,
      heading,
      pattern,
      item: items.item,
      cells,
    })
  }
}

// NAME when FACTOR = LEVEL and ...
fn read_when_heading(design: Design, heading: Str) -> (Text, Pattern) {
  var (name, statement) = when_heading.split(heading)
  pattern = read_pattern(design, edit statement)
  statement.finish("'and' or the end of the heading")
  (name, pattern)
}

pub fn no_tables(name: Str) -> Text { fail BadTable { name, message: "there's no such table" } }
