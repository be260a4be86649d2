// Crosses factors into combinations.
import ./design { Combination, Design, FactorId }

// A combination, and the number of times that it's wanted.
pub data Cell { combination: Combination, count: Size = 1 }

// Extends a cell by every choice of levels for these factors, and multiplies its count by their
// weights. Each factor's parent has to be in the cell already, or earlier in the list.
pub fn cross(design: Design, start: Cell, factors: [FactorId]) -> List<Cell> {
  var cells: List<Cell> = [start]
  for id in factors {
    var extended = List<Cell>()
    for cell in cells {
      for choice in design.factors[id].choices_in(cell.combination) {
        var combination = cell.combination
        combination[id] = choice.level
        extended.push(Cell { combination, count: cell.count * choice.weight })
      }
    }

    cells = extended
  }

  cells
}

pub fn total(cells: [Cell]) -> Int { cells.sum(cell => cell.count) }

// Lists each cell's combination as many times as it's wanted.
pub fn spell_out(cells: [Cell]) -> List<Combination> {
  claim every wanted: Combination {
    result.count_of(wanted)
      == cells.sum(cell => if cell.combination == wanted { cell.count } else { 0 })
  }

  var combinations = List<Combination>()
  for cell in cells {
    combinations.append(List.filled(cell.count, cell.combination))
  }

  combinations
}

// True if no count of this design's trials can overflow, whichever factors are crossed.
pub fn is_countable(design: Design) -> Bool {
  var multipliers: List<i128> = [design.repeats, design.rounds]
  for factor in design.factors {
    var heaviest: i128 = 0
    for _, choices in factor.choices {
      heaviest = max(heaviest, choices.sum(choice => i128(choice.weight)))
    }

    multipliers.push(heaviest)
  }

  var product: i128 = 1
  for multiplier in multipliers {
    if multiplier > Size.largest() / product { return false }
    product *= multiplier
  }

  true
}
