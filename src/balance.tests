import ./parse { parse }

fn block(trials: List<Combination>) -> Block { Block { levels: [], trials } }

test "the tables show the lists as they are, even if they're unbalanced" {
  design = parse("""
    within word: cat, dog
    within color: red, blue
    rotate word over color
    blocks by color
    at most 2 in a row with same word
    """)
  var balance = Balance()
  balance.add(design, [block([[1, 1]]), block([[0, 0], [0, 0], [1, 0]])])
  balance.add(design, [block([[0, 0]])])
  expect balance.tables(design) == """

    Trials in each condition
    color  participants  each has  in all
    red               2    1 to 3       4
    blue              1         1       1

    Trials of each item in each of its conditions
    word  red  blue
    cat     3     0
    dog     1     1

    Participants with each block in each position
    color  #1  #2
    red     1   1
    blue    1   0

    Rules checked in every block
    at most 2 in a row with same word

    """
}
