// Reads the CSV of a full rotation, and compares it with what the model demands.
import ./model { Levels, Study }

data Row { block: Text, levels: Levels, item: Text, form: Text }

fn full_rotation(design: Str) -> List<List<Row>> {
  plan = Plan(parse.parse(design))
  var lists = List<List<Row>>()
  for participant in 1..=plan.rotation_size {
    rows = csv.rows(to_csv(plan.design, participant, make(plan, participant, 1, 1)), ',')
    lists.push(rows[1..].map(row => Row {
      block: row[1],
      levels: row[3..6],
      item: row[6],
      form: row[7],
    }))
  }

  lists
}

// Runs the check on each group's lists.
fn for_each_group(study: Study, check: fn([List<Row>], [Levels])) {
  groups = full_rotation(study.design()).group_by(rows => study.group(rows[0].levels))
  var shares = Set<Int>()
  for group, combinations in study.combinations().group_by(levels => study.group(levels)) {
    lists = groups.get(group) else panic("a group has no participants")
    weight = study.weight(combinations[0], :between)
    expect lists.size % weight == 0
    _ = shares.add(lists.size / weight)
    check(lists, combinations)
  }

  expect shares.size == 1
}

type Counts = Map<(Levels, Text, Text), Int>

fn counts(rows: [Row]) -> Counts {
  var found: Counts = Map()
  for row in rows { found.increment((row.levels, row.item, row.form)) }
  found
}

fn demand(
  study: Study,
  combinations: [Levels],
  item_count: Int,
  times: fn(Levels, Text) -> Int,
) -> Counts {
  var wanted: Counts = Map()
  for levels in combinations {
    for item in 0..item_count {
      count =
        times(levels, "{item}") * study.weight(levels, :crossed) * study.repeats * study.rounds
      if count == 0 { continue }
      for form in 0..study.forms { wanted[(levels, "{item}", "{form}")] = count }
    }
  }

  wanted
}

test "a list has each item in one condition, as often as the design demands" (drawn: Study) {
  study = drawn.made_legal()
  item_count = study.item_count()
  for_each_group(study, (lists, combinations) => {
    shares = combinations.map(
      levels => item_count * study.weight(levels, :rotated) / study.condition_weight(levels)
    )
    for rows in lists {
      assigned =
        Map.of(rows, row => ((study.pool(row.levels), copy row.item), study.condition(row.levels)))
      for at, levels in combinations {
        expect assigned.count(
          (item, own) => item.0 == study.pool(levels) and own == study.condition(levels)
        ) == shares[at]
      }

      expect counts(rows) == demand(
        study,
        combinations,
        item_count,
        (levels, item) => Int(
          assigned.get((study.pool(levels), copy item)) is some(own)
            and own == study.condition(levels)
        ),
      )
    }
  })
}

test "over a full rotation, each item is in each of its conditions equally" (drawn: Study) {
  study = drawn.made_legal()
  for_each_group(study, (lists, combinations) => {
    expect counts(lists.flat_map(rows => rows)) == demand(
      study,
      combinations,
      study.item_count(),
      (levels, _) => lists.size * study.weight(levels, :rotated) / study.condition_weight(levels),
    )
  })
}

test "each block has its own levels, and comes in each position equally" (drawn: Study) {
  study = drawn.made_legal()
  for_each_group(study, (lists, combinations) => {
    kinds = Set.of(combinations.map(levels => study.part(levels, factor => factor.is_blocked)))
    var positions = Map<(Text, Int), Int>()
    for rows in lists {
      var blocks =
        rows.map(row => (copy row.block, study.part(row.levels, factor => factor.is_blocked)))
      blocks.dedup()
      expect blocks.map(block => block.0)
        == List.filled_by(kinds.size * study.rounds, at => "{at + 1}")
      for round in blocks.chunks(kinds.size) {
        expect Set.of(round.map(block => copy block.1)) == kinds
      }

      for at, block in blocks { positions.increment((block.1, at)) }
    }

    choices = if study.order is :fixed { 1 } else { kinds.size }
    expect positions.all((_, count) => count * choices == lists.size)
  })
}

// People rely on a seed to give them their lists again, so a change to this is a breaking change.
test "a seed's list stays the same" {
  plan = Plan(parse.parse("within c: r, g, b\nrepeat 4\nat most 1 in a row with same c"))
  trials = make(plan, 3, 2027, 100_000)[0].trials
  expect trials.flat_map(trial => plan.design.level_names(trial)).join("") == "brbrgbgrgbrg"
}
