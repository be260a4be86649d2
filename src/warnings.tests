import ./parse { parse }

fn uneven_in(design: Str) -> List<Text> {
  plan = Plan(parse(design))
  Warnings(plan).uneven.map(id => copy plan.design.factors[id].name)
}

// A line for each of the words w1, w2 and so on.
fn nest(factor: Str, levels: Str) -> Text {
  var text = ""
  for at, level in levels.words().list() {
    text += "within {factor} in word = w{at + 1}: {level}\n"
  }

  text
}

fn words(count: Int) -> Text {
  "within word: {List.filled_by(count, at => "w{at + 1}").join(", ")}\n"
}

test "a share may be rounded, so a level that one item has is never uneven" {
  design = words(6) + nest("answer", "yes yes yes no no no") + nest("file", "a b c d e f")
  expect uneven_in(design + "within color: red, green\nrotate word over color") == []
}

test "a share goes by the condition's weight, for factors at any depth" {
  design = words(8)
    + nest("answer", "yes yes yes yes no no no no")
    + nest("length", "short short long long short short long long")
    + "within key in length = short: f\nwithin key in length = long: j\n"
  expect uneven_in(design + "within cue: valid*3, invalid\nrotate word over cue")
    == ["length", "key"]
}

test "a condition has a level of each factor that the items are rotated over" {
  design =
    words(8) + nest("answer", "yes yes no no yes yes no no") + "within a: 1, 2\nwithin b: 1, 2\n"
  expect uneven_in(design + "rotate word over {each("a", "b")}") == []
  expect uneven_in(design + "rotate word over a, b") == ["answer"]
}

test "each group's conditions are judged, though the groups have the same items" {
  design = words(4) + nest("answer", "yes no yes no") + """
    between g: p, q
    within color in g = p: red, green, blue, gray
    within color in g = q: red, green
    rotate word over color
    """
  expect uneven_in(design) == ["answer"]
}

test "every choice of a few items is judged as dealing them would show" {
  (colors, item_count) =
    each(("a, b", 8), ("a, b, c", 9), ("a*2, b*3", 10), ("a, b*4, c*2", 7), ("a*3, b*5", 8))
  plan = Plan(parse(words(item_count) + "within color: {colors}\nrotate word over color"))
  pool = plan.groups[0].pools[0]
  weights =
    pool.conditions.group_by(condition => condition[1]).map((color, own) => (color, own.size))
  dealt = List.filled_by(plan.item_lists, item_list => pool.deal(item_list))
  for subset in 1..2.pow(item_count) {
    positions = List.filled_by(item_count, at => Size(at)).filter(at => subset / 2.pow(at) % 2 == 1)
    is_fair = dealt.all(cells => weights.all(((color, weight)) => {
      share = positions.size * weight
      count = positions.count(at => cells[at].combination[1] == color)
      share / plan.item_lists <= count <= share.ceil_div(plan.item_lists)
    }))

    expect is_always_fair(positions, Set.of(weights.map(pair => pair.1)), pool.period()) == is_fair
  }
}

test "a word isn't repeated if its lists go to different groups, or aren't rotated" {
  rest = """
    within word in version = a: cat, dog
    within word in version = b: dog, cat
    within color: red, green
    """
  start = each("between version: a, b\nrotate word over color", "within version: a, b")
  expect Warnings(Plan(parse("{start}\n{rest}"))) == Warnings {}
}

test "a list with a weight is still one set" {
  design = "within list: a*2\nwithin w in list = a: x*2, y*2\nwithin c: 1, 2\nrotate w over c"
  expect Warnings(Plan(parse(design))) == Warnings {}
}
