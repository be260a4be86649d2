import ./parse { parse }

fn block(trials: List<Combination>) -> Block { Block { levels: [], trials } }

test "the tables show the lists as they are, even if they're unbalanced" {
  design = parse("""
    within word: cat, dog
    within color: red, blue
    rotate word over color
    blocks by color
    at most 2 in a row with same word
    """)
  var balance = Balance([])
  balance.add(design, [block([[1, 1]]), block([[0, 0], [0, 0], [1, 0]])])
  balance.add(design, [block([[0, 0]])])
  expect balance.tables(design) == """

    Trials in each condition
    color  participants  each has  in all
    red               2    1 to 3       4
    blue              1         1       1

    Trials of each item in each of its conditions
    word  red  blue
    cat     3     0
    dog     1     1

    Participants with each block in each position
    color  #1  #2
    red     1   1
    blue    1   0

    Rules checked in every block
    at most 2 in a row with same word

    """
}

test "an uneven factor's table has zeros for those who have the set, and leaves out the others" {
  design = parse("""
    between version: a, b
    within word in version = a: cat
    within word in version = b: dog
    within answer in word = cat: yes
    within answer in word = dog: no
    within color: red, blue
    rotate word over color
    """)
  var balance = Balance([2])
  balance.add(design, [block([[0, 0, 0, 0]]), block([[0, 0, 0, 0], [0, 0, 0, 1]])])
  balance.add(design, [block([[0, 0, 0, 0]])])
  balance.add(design, [block([[1, 1, 1, 1]])])
  expect balance.tables(design).split_text("\n\n").last() == """
    Fewest to most trials that a participant has of each 'answer' in each condition
    version  answer     red    blue
    a        yes     1 to 2  0 to 1
    b        no           0       1

    """
}
