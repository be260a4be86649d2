// Ties the dealing of a pool to the laps of the Latin square.
part of items

proof fn count_along_laps(pool: Pool, row: Int, length: Int, condition: Combination) {
  require row >= 0, length >= 0, length % pool.conditions.size == 0
  claim range_list(0, length).count(place => pool.condition_of(row, place) == condition)
    == length / pool.conditions.size * pool.conditions.count_of(condition)

  size = pool.conditions.size
  latin.sum_along_laps(row, length, size, at => Int(pool.conditions.get(at) == condition))
  prove range_list(0, size).sum(at => Int(pool.conditions.get(at) == condition))
    == pool.conditions.count_of(condition)
}
