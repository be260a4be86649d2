import ./lists { accepted, affordable, full_rotation }
import ./model { Study }
import ./parse { parse }

test "a study's extent is that of its lists" (drawn: Study) {
  study = Study { ..affordable(drawn, 20_000), order: :fixed }
  rotation = full_rotation(study)
  extent = measure(parse(study.design()))
  expect extent.places * extent.item_lists == rotation.size
  expect rotation.map(rows => rows.size * extent.item_lists).max() == extent.trials
}

test "any study is allowed up to the limit on a rotation, and no further" (drawn: Study) {
  study = accepted(affordable(drawn, 20_000))
  weight = 1_000_000 / full_rotation(study).size
  expect check(parse(study.design() + "between extra: a*{weight}")) succeeds
  expect check(parse(study.design() + "between extra: a*{weight + 1}")) fails TooLarge.participants
}

test "exactly a million is allowed" {
  design = each(
    "within c: a, b\nrepeat 250000\nrounds 2",
    "between g: a*999999, b\nwithin c: a*999999, b",
    "between g: a*500000\nwithin w: a, b\nwithin c: x, y\nrotate w over c\nrepeat 500000",
    "between g: a*500000\nwithin c: x, y\nblocks by c",
  )
  expect check(parse(design)) succeeds
}

// Each group has a million trials, though each of the factors has that many for one group.
test "large factors that no participant gets together don't add up" {
  var design = "between g: 0, 1, 2, 3\n"
  for factor in 0..4 {
    for group in 0..4 {
      design += "within f{factor} in g = {group}: a*{if factor == group { 1_000_000 } else { 1 }}\n"
    }
  }

  expect measure(parse(design)).trials == 1_000_000
}

test "the largest weights are refused, wherever they are" {
  huge = Int.max_value()
  weights = List.filled_by(5, _ => each(1, huge))
  if not weights.has(huge) { return }
  design = parse("""
    between g: a*{weights[0]}, b*{weights[0]}
    within w: a*{weights[1]}, b*{weights[1]}
    within c: x*{weights[2]}, y*{weights[2]}
    within shade in c = x: s*{weights[3]}
    within shade in c = y: s*{weights[3]}
    rotate w over c
    repeat {weights[4]}
    rounds {weights[4]}
    """)
  expect check(design) fails TooLarge(_)
}

fn numbers(count: Int) -> Text { List.filled_by(count, number => "{number}").join(", ") }

test "item lists of many periods can pass the limit" {
  var design = "within list: 2, 3, 5, 7, 11, 13, 17, 19\nrotate w over c\n"
  for period in [2, 3, 5, 7, 11, 13, 17, 19] {
    levels = numbers(period)
    design += "within w in list = {period}: {levels}\nwithin c in list = {period}: {levels}\n"
  }

  expect check(parse(design)) fails TooLarge.participants
}

test "groups with many numbers of blocks can pass the limit, unless the order is fixed" {
  var design = "between g: 7, 11, 13, 17, 19\nblocks by task\n"
  for blocks in [7, 11, 13, 17, 19] { design += "within task in g = {blocks}: {numbers(blocks)}\n" }

  expect check(parse(design + each("", "block order latin"))) fails TooLarge.participants
  expect check(parse(design + "block order fixed")) succeeds
}
