// Lemmas that rearrange a sum over a range, for the proofs about whole rotations.

// Taking the terms in another order doesn't change their sum.
pub proof fn sum_in_any_order(size: Int, pick: fn(Int) -> Int, term: fn(Int) -> Int) {
  require size >= 0, every at in 0..size { 0 <= pick(at) < size }
  require every b in 0..size {
    every a in 0..b { pick(a) != pick(b) }
  }

  claim range_list(0, size).sum(at => term(pick(at))) == range_list(0, size).sum(term)

  all = range_list(0, size)
  pigeonhole_in_range(all, pick, 0, size)
  prove every at in all {
    term(pick(at)) == all.sum(target => if pick(at) == target { term(target) } else { 0 })
  } by {
    sum_of_one(size, pick(at), target => if pick(at) == target { term(target) } else { 0 })
  }

  prove every target in all {
    term(target) == all.sum(at => if pick(at) == target { term(target) } else { 0 })
  } by {
    if all.first_where(at => pick(at) == target) is some(found) {
      sum_of_one(size, found, at => if pick(at) == target { term(target) } else { 0 })
    }
  }

  sum_by_rows_or_columns(
    all,
    all,
    (at, target) => if pick(at) == target { term(target) } else { 0 },
    at => term(pick(at)),
    term,
  )
}

pub proof fn sum_of_one(size: Int, only: Int, term: fn(Int) -> Int) {
  require 0 <= only < size, every at in 0..size { at == only or term(at) == 0 }
  claim range_list(0, size).sum(term) == term(only)

  sum_differs_at(range_list(0, size), only, term, _ => 0)
}

// A range can be cut into rows of this width, and added up a row at a time.
pub proof fn sum_in_rows(rows: Int, width: Int, term: fn(Int) -> Int, row_sum: fn(Int) -> Int) {
  require rows >= 0, width >= 0
  require every row in 0..rows {
    row_sum(row) == range_list(0, width).sum(at => term(row * width + at))
  }

  claim range_list(0, rows * width).sum(term) == range_list(0, rows).sum(row_sum)

  if rows == 0 { return }
  sum_in_rows(rows - 1, width, term, row_sum)
  sum_goes_on((rows - 1) * width, width, term)
}

proof fn sum_goes_on(start: Int, more: Int, term: fn(Int) -> Int) {
  require start >= 0, more >= 0
  claim range_list(0, start + more).sum(term)
    == range_list(0, start).sum(term) + range_list(0, more).sum(at => term(start + at))

  if more > 0 { sum_goes_on(start, more - 1, term) }
}
