// The arithmetic of a rotation's size, its seats and their blocks.
part of plan

// Starting again after each rotation gives the same seats as counting on.
proof fn rotations_repeat(index: Int, places: Int, lists: Int, orders: Int) {
  require index >= 0, places >= 1, lists >= 1, orders >= 1

  spec turn = index % (places * lists * orders) / places
  claim turn % lists == index / places % lists
  claim (turn / lists + turn % lists) % orders == (index / places / lists + turn % lists) % orders

  whole = index / (places * lists * orders)
  skip_laps(index % (places * lists * orders), places, whole * lists * orders)
  skip_laps(turn, lists, whole * orders)
}

proof fn skip_laps(start: Int, size: Int, laps: Int) {
  require start >= 0, size >= 1, laps >= 0
  claim (start + laps * size) / size == start / size + laps
  claim (start + laps * size) % size == start % size
}

// A closure that's given to a lemma mustn't divide by zero, whatever it captures.
spec fn wrapped(number: Int, size: Int) -> Int {
  if size <= 0 { 0 } else { number % size }
}

spec fn order_at(turn: Int, lists: Int, orders: Int) -> Int {
  if lists <= 0 { 0 } else { wrapped(turn / lists + turn % lists, orders) }
}

proof fn sum_of_one_place(
  places: Int,
  place: Int,
  turns: Int,
  term: fn(Int) -> Int,
  in_turn: fn(Int) -> Int,
) {
  require 0 <= place < places, turns >= 0
  require every index in 0..turns * places {
    if index % places == place { term(index) == in_turn(index / places) }
  }

  claim range_list(0, turns * places)
      .sum(index => if index % places == place { term(index) } else { 0 })
    == range_list(0, turns).sum(in_turn)

  prove every turn in 0..turns {
    in_turn(turn)
      == range_list(0, places).sum(at => if wrapped(turn * places + at, places) == place {
        term(turn * places + at)
      } else {
        0
      })
  } by {
    sums.sum_of_one(places, place, at => if wrapped(turn * places + at, places) == place {
      term(turn * places + at)
    } else {
      0
    })
  }

  sums.sum_in_rows(
    turns,
    places,
    index => if wrapped(index, places) == place { term(index) } else { 0 },
    in_turn,
  )
}

// Each row of turns has every item list, and the next row moves each one's block order on by one.
proof fn sum_of_turns(lists: Int, orders: Int, rotations: Int, share: fn(Int, Int) -> Int) {
  require lists >= 1, orders >= 1, rotations >= 0
  claim range_list(0, rotations * orders * lists)
      .sum(turn => share(wrapped(turn, lists), order_at(turn, lists, orders)))
    == rotations
      * range_list(0, lists).sum(list => range_list(0, orders).sum(order => share(list, order)))

  (rows, all_lists, all_orders) = (rotations * orders, range_list(0, lists), range_list(0, orders))
  prove every row in 0..rows {
    all_lists.sum(list => share(list, wrapped(list + row, orders))) == all_lists.sum(
      at => share(wrapped(row * lists + at, lists), order_at(row * lists + at, lists, orders))
    )
  } by {
    prove every at in 0..lists {
      (row * lists + at) % lists == at and (row * lists + at) / lists == row
    } by {
      index_splits(row, at, lists)
    }
  }

  sums.sum_in_rows(
    rows,
    lists,
    turn => share(wrapped(turn, lists), order_at(turn, lists, orders)),
    row => all_lists.sum(list => share(list, wrapped(list + row, orders))),
  )
  index_splits(rotations, 0, orders)
  prove every list in 0..lists {
    range_list(0, rows).sum(row => share(list, wrapped(list + row, orders)))
      == rotations * all_orders.sum(order => share(list, order))
  } by {
    latin.sum_along_laps(list, rows, orders, order => share(list, order))
  }

  sum_by_rows_or_columns(
    range_list(0, rows),
    all_lists,
    (row, list) => share(list, wrapped(list + row, orders)),
    row => all_lists.sum(list => share(list, wrapped(list + row, orders))),
    list => rotations * all_orders.sum(order => share(list, order)),
  )
  sum_scaled(
    all_lists,
    rotations,
    list => all_orders.sum(order => share(list, order)),
    list => rotations * all_orders.sum(order => share(list, order)),
  )
}

// In each rotation, a place has each item list in each block order just once.
pub proof fn a_place_has_every_seat(
  plan: Plan,
  place: Int,
  rotations: Int,
  term: fn(Int) -> Int,
  share: fn(Int, Int) -> Int,
) {
  require 0 <= place < plan.places.size, rotations >= 0
  require every index in 0..rotations * plan.rotation_size {
    if plan.seat_at(index).0 == place {
      term(index) == share(plan.seat_at(index).1, plan.seat_at(index).2)
    }
  }

  claim plan.sum_in_place(place, rotations * plan.rotation_size, term)
    == rotations * range_list(0, plan.item_lists)
      .sum(item_list => range_list(0, plan.block_orders).sum(order => share(item_list, order)))

  (places, lists, orders) = (plan.places.size, plan.item_lists, plan.block_orders)
  turns = rotations * orders * lists
  prove turns * places == rotations * plan.rotation_size
  sum_of_one_place(
    places,
    place,
    turns,
    term,
    turn => share(wrapped(turn, lists), order_at(turn, lists, orders)),
  )
  sum_of_turns(lists, orders, rotations, share)
}

spec fn listed_at(written: [(Combination, List<Cell>)], at: Int, trial: Combination) -> Int {
  (_, cells) = written.get(at) else return 0
  listed(cells, trial)
}

proof fn sum_of_blocks(
  design: Design,
  written: [(Combination, List<Cell>)],
  order: Int,
  blocks: [Block],
  trial: Combination,
) {
  require order >= 0, blocks.size == design.rounds * written.size
  require every number, block in blocks {
    written.size >= 1
      and block.trials.count_of(trial) == listed_at(
        written,
        design.block_order.entry(written.size, order, number % written.size),
        trial,
      )
  }

  claim times_in(blocks, trial) == design.rounds * written.sum(((_, cells)) => listed(cells, trial))

  (kind, size) = (design.block_order, written.size)
  if size == 0 { return }

  each_round_has_every_block(kind, size, order, design.rounds, at => listed_at(written, at, trial))
  prove times_in(blocks, trial) == range_list(0, blocks.size)
    .sum(number => listed_at(written, kind.entry(size, order, number % size), trial))
  prove range_list(0, size).sum(at => listed_at(written, at, trial))
    == written.sum(((_, cells)) => listed(cells, trial))
}
