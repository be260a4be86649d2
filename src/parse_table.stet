// Declares a table's factors, as the lines that would type them out do.
part of parse

// What follows `within NAME [in PARENT] from`. `item` has no levels yet.
fn read_table(
  edit design: Design,
  edit statement: Statement,
  item: Factor,
  load: fn(Str) -> Text fails BadTable,
) {
  name = statement.name("the name of a table")
  statement.finish()
  if item.role is :between {
    fail statement.mistake("a between factor can't come from a table, such as {name}")
  }

  text = load(name)
  declare_table(edit design, Sheet(name, text), Factor { ..item, source: name })
  design.tables.push(Table { name, text })
}

fn declare_table(edit design: Design, sheet: Sheet, take item: Factor) {
  item_column = sheet.column(item.name)
  parent_column = item.parent.map(id => sheet.column(design.factors[id].name))
  for column, heading in sheet.headings {
    if column != parent_column { check_name_is_free(design, sheet, heading) }
  }

  rows = read_items(design, sheet, edit item, item_column, parent_column)
  blank = Factor {
    name: "",
    role: :within,
    line: item.line,
    parent: design.factors.size,
    source: sheet.name,
  }

  design.factors.push(item)
  for column, heading in sheet.headings {
    if column == item_column or column == parent_column { continue }

    var factor = Factor { ..blank, name: heading }
    for under, row in rows {
      level = factor.add_level(row.cells[column])
      factor.choices[under] = [Choice { level, weight: 1 }]
    }

    design.factors.push(factor)
  }
}

fn check_name_is_free(design: Design, sheet: Sheet, name: Str) {
  if reserved_names.has(name) { fail sheet.bad_heading(why_reserved(name)) }
  if design.factors.first_where(factor => factor.name == name) is some(other) {
    fail sheet.bad_heading("'{name}' is the name of a factor on line {other.line} of the design")
  }
}

// Gives `item` its levels, and returns the first row of each.
fn read_items(
  design: Design,
  sheet: Sheet,
  edit item: Factor,
  item_column: Size,
  parent_column: Size?,
) -> List<Row> {
  var first_rows = List<Row>(), placed = Map<(LevelId?, LevelId), Int>()
  for row in sheet.rows {
    name = row.cells[item_column]
    if name.is_empty() { fail sheet.bad_row(row, "its '{item.name}' is empty") }

    var under: LevelId? = none
    if (item.parent, parent_column) is (some(id), some(column)) {
      parent = design.factors[id]
      under = parent.level_ids.get(row.cells[column])
        else fail sheet.bad_row(row, no_such_level(parent, row.cells[column]))
    }

    level = item.add_level(name)
    if placed.put((under, level), row.number) is some(earlier) {
      fail sheet.bad_row(row, "'{name}' is already in row {earlier}")
    }

    if level == first_rows.size { first_rows.push(row) }
    first = first_rows[level]
    for column, heading in sheet.headings {
      if column != parent_column and row.cells[column] != first.cells[column] {
        fail sheet.bad_row(row, "'{name}' has a different '{heading}' in row {first.number}")
      }
    }

    item.choices.get_or_insert(under, []).push(Choice { level, weight: 1 })
  }

  first_rows
}

pub fn no_tables(name: Str) -> Text { fail BadTable { name, message: "there's no such table" } }
