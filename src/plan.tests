import ./limits { TooLarge }
import ./parse { parse }

fn Plan.trials_of(self, participant: Count) -> List<Combination> {
  @blocks(@seat(participant)).flat_map(block => block.trials)
}

fn Plan.order_of(self, participant: Count) -> Text {
  @spell(@blocks(@seat(participant)).map(block => block.levels))
}

fn Plan.spell(self, combinations: [Combination]) -> Text {
  combinations.map(combination => @design.level_names(combination).join("-")).join(" ")
}

test "crossed factors give every combination, as often as the weights and repeats say" {
  plan = Plan(parse("within cue: v*2, i\nwithin side: l, r*3\nrepeat 2"))
  trials = plan.trials_of(1)
  expect trials.size == 24
  expect trials.count(trial => trial == [0, 1]) == 12
  expect trials.count(trial => trial == [1, 0]) == 2
}

test "a nested level appears only under its parent" {
  plan = Plan(parse("""
    between language: en, fr*2
    within word in language = en: cat, dog
    within word in language = fr: chat
    within color: red, blue
    """))
  expect plan.spell(plan.places.map(id => plan.groups[id].levels)) == "en fr fr"
  expect plan.spell(plan.trials_of(1)) == "en-cat-red en-cat-blue en-dog-red en-dog-blue"
  expect plan.spell(plan.trials_of(2)) == "fr-chat-red fr-chat-blue"
}

test "a design that's too large to count is refused" {
  huge = Int.max_value()
  text = each("within a: x*{huge}, y*{huge}", "within a: x*4000000000\nrepeat 4000000000")
  expect Plan(parse(text)) fails TooLarge.trials
}

test "items move on by one condition in each item list, within each group" {
  plan = Plan(parse("between g: p, q\nwithin w: a, b, c\nwithin c: 1, 2, 3\nrotate w over c"))
  expect plan.rotation_size == 6
  expect plan.spell(plan.trials_of(1)) == "p-a-1 p-b-2 p-c-3"
  expect plan.spell(plan.trials_of(2)) == "q-a-1 q-b-2 q-c-3"
  expect plan.spell(plan.trials_of(3)) == "p-a-2 p-b-3 p-c-1"
  expect plan.spell(plan.trials_of(6)) == "q-a-3 q-b-1 q-c-2"
  expect plan.trials_of(7) == plan.trials_of(1)
}

test "a weighted condition gets more items, and no item more trials" {
  plan = Plan(parse("within w: a, b, c\nwithin cue: v*2, i\nrotate w over cue"))
  expect plan.rotation_size == 3
  expect plan.spell(plan.trials_of(2)) == "a-v b-i c-v"
}

test "each pool of items can have conditions of its own" {
  plan = Plan(parse("""
    within kind: t, f
    within w in kind = t: a, b
    within w in kind = f: x, y, z
    within c in kind = t: hi, lo
    within c in kind = f: 1, 2, 3
    rotate w over c
    """))
  expect plan.rotation_size == 6
  expect plan.spell(plan.trials_of(4)) == "t-a-lo t-b-hi f-x-1 f-y-2 f-z-3"
}

test "items that can't fill their conditions evenly are refused" {
  rest = "\nwithin c: 1, 2\nrotate w over c"
  expect Plan(parse("within w: a, b, c" + rest)) fails Mistake {
    line: 3,
    message: "'w' has 3 items, but needs a multiple of 2 to fill its conditions evenly",
  }

  uneven = each("within w: a*2, b", "within w: a, b\nwithin v in w = a: x\nwithin v in w = b: x, y")
  expect Plan(parse(uneven + rest)) fails Mistake {
    message: "the items of 'w' need equal numbers of trials to be rotated",
    ..,
  }
}

test "items that can't fill their conditions are named by their whole group" {
  design = "between h: l, r\nbetween g: p, q\nwithin w in g = p: a, b\nwithin w in g = q: a"
  expect Plan(
    parse(design + "\nwithin c: 1, 2\nrotate w over c" + each("", "\nblocks by c"))
  ) fails Mistake {
    message: "'w' has 1 item in l / q, but needs a multiple of 2 to fill its conditions evenly",
    ..,
  }
}

test "block orders are crossed with item lists" {
  plan = Plan(parse("within w: a, b\nwithin c: 1, 2\nrotate w over c\nblocks by c"))
  expect plan.rotation_size == 4
  expect [1, 2, 3, 4].map(participant => plan.spell(plan.trials_of(participant)))
    == ["a-1 b-2", "a-2 b-1", "b-2 a-1", "b-1 a-2"]
}

test "each round has the same blocks in the same order" {
  plan = Plan(parse("within task: x, y, z\nblocks by task\nblock order latin\nrounds 2"))
  expect plan.rotation_size == 3
  expect plan.order_of(2) == "y z x y z x"
}

test "a fixed order is the one that's written for the participant's group" {
  plan = Plan(parse("""
    between g: p, q
    within task in g = p: x, y
    within task in g = q: y, z, x
    blocks by task
    block order fixed
    """))
  expect plan.rotation_size == 2
  expect (plan.order_of(1), plan.order_of(2)) == ("x y", "y z x")
}

test "the blocked factor that's declared first changes slowest, even if another is nested" {
  plan = Plan(parse("""
    within material: words, pictures
    within phase: study, recall
    within set in material = words: nouns, verbs
    within set in material = pictures: faces
    blocks by phase, set
    block order fixed
    """))
  expect plan.order_of(1)
    == "study-nouns study-verbs study-faces recall-nouns recall-verbs recall-faces"
}

// Each factor has two levels, or two under each level of its parent. All the names are written in
// alphabetical order.
fn nested_factors(parents: [Int?], shares_names: Bool) -> Text {
  var text = "", levels = List<List<Text>>()
  for id, parent in parents {
    var own = Set<Text>()
    outer: List<Text> = if parent is some(at) { levels[at] } else { [""] }
    for under in outer {
      stem = if shares_names { "" } else { under[..] }
      nesting = if parent is some(at) { " in f{at} = {under}" } else { "" }
      text += "within f{id}{nesting}: {stem}a, {stem}b\n"
      own.extend(["{stem}a", "{stem}b"])
    }

    levels.push(own.keys())
  }

  text
}

test "however factors are nested, a fixed order goes by the first blocked one, then the next" {
  parents: List<Int?> = [none, each(none, 0), each(none, 0, 1), each(none, 0, 1, 2)]
  factors = nested_factors(parents, shares_names: each(false, true))
  for subset in 1..16 {
    blocked = [3, 2, 1, 0].filter(id => subset / 2.pow(id) % 2 == 1).map(id => "f{id}")
    plan = Plan(parse(factors + "blocks by {blocked.join(", ")}\nblock order fixed"))
    order = plan.blocks(plan.seat(1)).map(block => plan.design.level_names(block.levels))
    expect order == order.sorted()
  }
}

test "there's no block for a condition that an item doesn't have" {
  plan = Plan(parse("within w: a, b\nwithin c: 1, 2\nrotate w over c\nblocks by w, c"))
  expect plan.order_of(1) == "a-1 b-2"
}

// One item list has both animals in red, and the others have one in each color.
const uneven_kinds = """
  within word: cat, dog, saw
  within kind in word = cat: animal
  within kind in word = dog: animal
  within kind in word = saw: tool
  within color: red*2, green
  rotate word over color
  blocks by kind, color
  """

test "item lists that differ in their number of blocks are refused" {
  expect Plan(parse(uneven_kinds + each("", "\nblock order latin"))) fails Mistake {
    line: 6,
    message: "rotating 'word' gives some participants 2 blocks and others 3, so no block order is "
      + "balanced. Block by other factors, or write 'block order fixed'",
  }
}

test "in a fixed order, item lists may differ in their number of blocks" {
  plan = Plan(parse(uneven_kinds + "\nblock order fixed"))
  expect plan.rotation_size == 3
  expect plan.order_of(1) == "animal-red tool-green"
  expect plan.order_of(2) == "animal-red animal-green tool-red"
}
