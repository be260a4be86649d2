// Reads the CSV of a full rotation, and compares it with what the model demands.
import ./lists { Row, accepted, affordable, full_rotation, read_rows, spell }
import ./model { Factor, Levels, Menu, Order, Sort, Study }
import ./tokens { Mistake }
import ./written_rules { Reach, Rule, can_finish }

const most_rows = 50_000

// True if some of a group's participants have more blocks than others.
fn has_uneven_blocks(study: Study) -> Bool {
  full_rotation(Study { ..study, order: :fixed })
    .group_by(rows => study.group(rows[0].levels))
    .any((_, own) => Set.of(own.map(rows => copy rows[rows.size - 1].block)).size > 1)
}

// Runs the check on each group's lists. The study may be refused, but only for its uneven blocks.
fn for_each_group(study: Study, check: fn([List<Row>], [Levels])) {
  rotation = full_rotation(study) catch Mistake(mistake) {
    expect mistake.message.contains("no block order is balanced")
    expect study.order is not :fixed and has_uneven_blocks(study)
    return
  }

  groups = rotation.group_by(rows => study.group(rows[0].levels))
  var shares = Set<Int>()
  for group, combinations in study.combinations().group_by(levels => study.group(levels)) {
    lists = groups.get(group) else panic("a group has no participants")
    weight = study.weight(combinations[0], :between)
    expect lists.size % weight == 0
    _ = shares.add(lists.size / weight)
    check(lists, combinations)
  }

  expect shares.size == 1
}

type Counts = Map<(Levels, Text, Text), Int>

fn counts(rows: [Row]) -> Counts {
  var found: Counts = Map()
  for row in rows { found.increment((row.levels, row.item, row.form)) }
  found
}

fn items_of(study: Study, combinations: [Levels]) -> Map<Levels, List<Text>> {
  Map.of(combinations, levels => (copy levels, study.items(levels)))
}

fn demand(study: Study, items: Map<Levels, List<Text>>, times: fn(Levels, Text) -> Int) -> Counts {
  var wanted: Counts = Map()
  for levels, own in items {
    for item in own {
      count = times(levels, item) * study.weight(levels, :crossed) * study.repeats * study.rounds
      if count == 0 { continue }
      for form in study.forms(item) { wanted.get_or_insert((levels, item, form), 0) += count }
    }
  }

  wanted
}

test "a list has each item in one condition, as often as the design demands" (drawn: Study) {
  study = affordable(drawn, most_rows)
  for_each_group(study, (lists, combinations) => {
    items = items_of(study, combinations)
    shares = combinations.map(
      levels => study.items(levels).size * study.weight(levels, :rotated)
        / study.condition_weight(levels)
    )
    for rows in lists {
      assigned =
        Map.of(rows, row => ((study.pool(row.levels), copy row.item), study.condition(row.levels)))
      for at, levels in combinations {
        (pool, condition) = (study.pool(levels), study.condition(levels))
        expect assigned.count((item, own) => item.0 == pool and own == condition) == shares[at]
      }

      expect counts(rows) == demand(
        study,
        items,
        (levels, item) => Int(
          assigned.get((study.pool(levels), copy item)) is some(own)
            and own == study.condition(levels)
        ),
      )
    }
  })
}

test "over a full rotation, each item is in each of its conditions equally" (drawn: Study) {
  study = affordable(drawn, most_rows)
  for_each_group(study, (lists, combinations) => {
    expect counts(lists.flat_map(rows => rows)) == demand(
      study,
      items_of(study, combinations),
      (levels, _) => lists.size * study.weight(levels, :rotated) / study.condition_weight(levels),
    )
  })
}

// The kinds of a list's blocks in its first round, once it's known that each round has the same.
fn order_of_blocks(study: Study, rows: [Row]) -> List<Text> {
  var blocks = rows.map(row => (copy row.block, row.block_kind(study)))
  blocks.dedup()
  kinds = Set.of(blocks.map(block => copy block.1)).keys()
  expect blocks.map(block => block.0) == List.filled_by(kinds.size * study.rounds, at => "{at + 1}")
  for round in blocks.chunks(kinds.size) { expect round.map(block => copy block.1) == kinds }
  kinds
}

fn expect_balanced_blocks(study: Study) {
  for_each_group(study, (lists, combinations) => {
    wanted = Set.of(combinations.map(levels => study.part(levels, factor => factor.is_blocked)))
    for rows in lists {
      expect Set.of(rows.map(row => study.part(row.levels, factor => factor.is_blocked))) == wanted
    }

    orders = lists.map(rows => order_of_blocks(study, rows))
    if study.order is not :fixed { expect_equal_positions(orders) }
    for _, alike in orders.group_by(order => order.sorted()) {
      if study.order is :fixed { expect Set.of(alike).size == 1 }
      if study.order is :balanced { expect_equal_neighbors(alike) }
    }
  })
}

fn expect_equal_positions(orders: [List<Text>]) {
  longest = orders.map(order => order.size).max() else panic("a group has participants")
  var positions = Map<Text, List<Int>>()
  for order in orders {
    for at, kind in order {
      positions.get_or_insert(kind, List.filled(longest, 0))[at] += 1
    }
  }

  for _, times in positions { expect times == List.filled(longest, times[0]) }
}

// These orders all have the same blocks.
fn expect_equal_neighbors(orders: [List<Text>]) {
  var pairs = Map<(Text, Text), Int>()
  for order in orders {
    for at in 1..order.size { pairs.increment((order[at - 1], order[at])) }
  }

  expect pairs.all((_, times) => times * orders[0].size == orders.size)
}

test "each block has its own levels, and comes in each position equally" (drawn: Study) {
  expect_balanced_blocks(affordable(drawn, most_rows))
}

// Here the item lists can differ in their blocks, which few generated studies do.
test "blocks by a condition and by what's nested in the items are balanced, or refused" {
  menu = each(Menu.all)
  unused = Factor { use: :crossed, parent: none, menus: [:single; 3], is_blocked: false }
  expect_balanced_blocks(Study {
    factors: [
      Factor { use: :rotated, parent: none, menus: [menu; 3], is_blocked: true },
      unused,
      unused,
    ],
    item_parent: none,
    sorts: [:two_forms, each(Sort.all), each(Sort.all)],
    is_doubled: each(false, true),
    is_blocked_by_item: false,
    is_blocked_by_form: true,
    repeats: 1,
    rounds: 1,
    order: each(Order.all),
  })
}

fn list_of(design: Str, participant: Count, seed: Int) -> List<Row> {
  plan = Plan(parse.parse(design))
  read_rows(to_csv(plan.design, participant, make(plan, participant, seed, 20_000)))
}

// The first `carried` rules end in `across blocks`. If they can't all be kept, it tries fewer.
fn expect_rules_kept(study: Study, rules: [Rule], carried: Int, participant: Count, seed: Int) {
  free = list_of(study.design(), participant, seed)
  var design = study.design()
  for at, rule in rules {
    design += rule.wording(free) + if at < carried { " across blocks\n" } else { "\n" }
  }

  rows = list_of(design, participant, seed) catch Stuck(stuck) {
    expect stuck.participant == participant
    expect_rightly_stuck(stuck, free, rules, carried)
    return expect_rules_kept(study, rules[1..], carried, participant, seed)
  }

  for rule in rules.first_items(carried) { expect rule.allows(rows, free) }
  expect rows.map(row => copy row.block) == free.map(row => copy row.block)
  for number, block in rows.group_by(row => copy row.block) {
    expect counts(block) == counts(free.filter(row => row.block == number))
    for rule in rules { expect rule.allows(block, free) }
  }
}

// Tries every order of what's blamed, if that's short. Only a rule across blocks is an excuse for
// missing an order of so few trials.
fn expect_rightly_stuck(stuck: Stuck, free: [Row], rules: [Rule], carried: Int) {
  block = free.filter(row => row.block == "{stuck.block}")
  expect not block.is_empty()
  if stuck.obstacle is :impossible_pair(_) {
    expect carried > 0
    pair = free.filter(row => row.block == "{stuck.block - 1}") + block
    if pair.size <= 6 {
      expect not can_finish([], pair, rules.first_items(carried), free)
    }
  } else if block.size <= 6 and (carried == 0 or not stuck.wording().contains("there may be one")) {
    expect not can_finish([], block, rules, free)
  }
}

test "order rules are kept in every block, and change nothing but the order" (
  drawn: Study,
  rule: Rule,
  more: List<Rule>,
  earlier: u8,
  seed: Int,
) {
  study = accepted(affordable(drawn, 5000))
  expect_rules_kept(study, more.first_items(2) + [rule], 0, Int(earlier) + 1, seed)
}

test "a rule that ends in across blocks is kept from a list's first row to its last" (
  drawn: Study,
  rule: Rule,
  more: List<Rule>,
  carried: Reach,
  earlier: u8,
  seed: Int,
) {
  study = accepted(affordable(drawn, 5000))
  expect_rules_kept(study, more.first_items(2) + [rule], carried, Int(earlier) + 1, seed)
}

// People rely on a seed to give them their lists again, so a change to this is a breaking change.
test "a seed's list stays the same" {
  design = "within c: r, g, b\nrepeat 4\nat most 1 in a row with same c"
  expect spell(design, seed: 2027, max_steps: 100_000, participant: 3) == ["brbrgbgrgbrg"]
}

test "a seed's list of several blocks stays the same" {
  (design, words) = each(
    ("within w: a, b, c, d\nrounds 3", "cadb bdca dbca"),
    (
      "within w: a, b, c, d, e, f\nrepeat 2\nrounds 3\nat least 3 between trials with same w",
      "cbfedbacdefa edcfbeafdcba dabefacbfedc",
    ),
    (
      "within w: a, b, c\nwithin t: x, y\nrepeat 3\nblocks by t\n"
        + "at most 2 in a row with same w\nnever w = a then w = b",
      "bbcbcaaca acbcbaacb",
    ),
    (
      "within w: a, b, c, d, e, f, g, h\nrepeat 5\nrounds 2\nat least 7 between trials with same w",
      "fchaedgb".repeat(5) + " " + "fhadgbce".repeat(5),
    ),
  )
  expect spell(design, seed: 2027, max_steps: 100_000, participant: 3).join(" ") == words
}
