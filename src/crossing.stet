// Crosses factors into combinations.
import ./demand { choosing_keeps_demand, complete_demand, demand }
import ./design { Choice, Combination, Design, FactorId }

// A combination, and the number of times that it's wanted.
pub data Cell { combination: Combination, count: Size = 1 }

// How often these cells list a trial.
pub spec fn listed(cells: [Cell], trial: Combination) -> Int {
  cells.sum(cell => if cell.combination == trial { cell.count } else { 0 })
}

// How often they want it, once the factors that they leave open are crossed.
pub spec fn owed(design: Design, cells: [Cell], trial: Combination) -> Int {
  cells.sum(cell => cell.count * demand(design, cell.combination, trial))
}

// `later` has levels for these factors, and is otherwise like `start`.
pub spec fn extends(later: Combination, start: Combination, factors: [FactorId]) -> Bool {
  later.size == start.size and every id, level in later {
    if start[id] is none and factors.has(id) { level is not none } else { level == start[id] }
  }
}

// Extends a cell by every choice of levels for these factors, and multiplies its count by their
// weights. Each factor's parent has to be in the cell already, or earlier in the list.
pub fn cross(design: Design, start: Cell, factors: [FactorId]) -> List<Cell> {
  claim every cell in result { extends(cell.combination, start.combination, factors) }
  claim every trial: Combination {
    owed(design, result, trial) == start.count * demand(design, start.combination, trial)
  }

  var cells: List<Cell> = [start]
  for done, id in factors {
    invariant every cell in cells {
      extends(cell.combination, start.combination, factors[..done])
    }

    // Each factor shares out what's owed among more cells, and never changes it.
    invariant every trial: Combination {
      owed(design, cells, trial) == start.count * demand(design, start.combination, trial)
    }

    var extended = List<Cell>()
    for at, cell in cells {
      invariant every new in extended {
        extends(new.combination, start.combination, factors[..=done])
      }

      invariant every trial: Combination {
        owed(design, extended, trial) == owed(design, cells[..at], trial)
      }

      extended.append(split(design, cell, id))
    }

    cells = extended
  }

  cells
}

// A cell for each level that this factor has here.
fn split(design: Design, cell: Cell, id: FactorId) -> List<Cell> {
  claim every part in result { extends(part.combination, cell.combination, [id]) }
  claim every trial: Combination {
    owed(design, result, trial) == cell.count * demand(design, cell.combination, trial)
  }

  choices = design.choices_in(cell.combination, id)
  parts = choices.map(choice => cell.narrowed(id, choice))
  prove every trial: Combination {
    owed(design, parts, trial) == cell.count * demand(design, cell.combination, trial)
  } by {
    choosing_keeps_demand(design, cell.combination, id, trial)
    sum_scaled(
      choices,
      cell.count,
      choice => choice.weight
        * demand(design, cell.combination.with_item_at(id, choice.level), trial),
      choice => cell.count * choice.weight
        * demand(design, cell.combination.with_item_at(id, choice.level), trial),
    )
  }

  parts
}

fn Cell.narrowed(self, id: FactorId, choice: Choice) -> Cell {
  var combination = @combination
  combination[id] = choice.level
  Cell { combination, count: @count * choice.weight }
}

// Crosses all the factors that the cell leaves open, which gives whole trials.
pub fn complete(design: Design, start: Cell) -> List<Cell> {
  require start.combination.size == design.factors.size
  claim every trial: Combination {
    listed(result, trial) == start.count * demand(design, start.combination, trial)
  }

  cells = cross(design, start, design.factors_where(id => start.combination[id] is none))
  prove every trial: Combination { listed(cells, trial) == owed(design, cells, trial) } by {
    prove every cell in cells {
      demand(design, cell.combination, trial) == Int(cell.combination == trial)
    } by {
      complete_demand(design, cell.combination, trial)
    }
  }

  cells
}

pub fn total(cells: [Cell]) -> Int { cells.sum(cell => cell.count) }

// Lists each cell's combination as many times as it's wanted.
pub fn spell_out(cells: [Cell]) -> List<Combination> {
  claim every wanted: Combination { result.count_of(wanted) == listed(cells, wanted) }
  claim result.size == cells.sum(cell => cell.count)
  claim every combination in result {
    any cell in cells { cell.combination == combination }
  }

  claim every design: Design {
    every trial: Combination {
      result.sum(combination => demand(design, combination, trial)) == owed(design, cells, trial)
    }
  }

  var combinations = List<Combination>()
  for cell in cells {
    combinations.append(List.filled(cell.count, cell.combination))
  }

  combinations
}
