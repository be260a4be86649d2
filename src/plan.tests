import ./parse { parse }

fn Plan.spell(self, combinations: [Combination]) -> Text {
  combinations.map(combination => @design.level_names(combination).join("-")).join(" ")
}

test "crossed factors give every combination, as often as the weights and repeats say" {
  plan = Plan(parse("within cue: v*2, i\nwithin side: l, r*3\nrepeat 2"))
  trials = plan.trials(plan.groups[0])
  expect trials.size == 24
  expect trials.count(trial => trial == [0, 1]) == 12
  expect trials.count(trial => trial == [1, 0]) == 2
}

test "a nested level appears only under its parent" {
  plan = Plan(parse("""
    between language: en, fr*2
    within word in language = en: cat, dog
    within word in language = fr: chat
    within color: red, blue
    """))
  expect plan.spell(plan.groups) == "en fr fr"
  expect plan.spell(plan.trials(plan.groups[0])) == "en-cat-red en-cat-blue en-dog-red en-dog-blue"
  expect plan.spell(plan.trials(plan.groups[1])) == "fr-chat-red fr-chat-blue"
}

test "a design that's too large to count is refused" {
  huge = Int.max_value()
  text = each("within a: x*{huge}, y*{huge}", "within a: x*4000000000\nrepeat 4000000000")
  expect Plan(parse(text)) fails TooLarge {}
}
