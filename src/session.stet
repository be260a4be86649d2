// One participant's trials, in the order in which they're run.
import csv
import random
import ./design { Combination, Design }
import ./parse
import ./plan { Block, Plan, times_in }
import ./promises { is_list_for }
import ./rules { keeps_all }
import ./sequence { Obstacle, arrange_blocks, keeps_across }
import ./tokens { Count }

// Blocks are numbered from 1.
pub data Stuck { participant: Count, block: Int, obstacle: Obstacle }

// Each participant has their own stream of random numbers, so a list doesn't depend on the others.
pub fn make(plan: Plan, participant: Count, seed: Int, max_steps: Count) -> List<Block>
    uses nothing {
  claim if succeeds { is_arrangement(result, plan.blocks(plan.seat(participant))) }
  claim if succeeds { is_list_for(plan, participant - 1, result) }
  claim if succeeds {
    every block in result { keeps_all(block.trials, plan.design.rules) }
  }

  claim if succeeds { keeps_across(result, plan.design.rules) }

  planned = plan.blocks(plan.seat(participant))
  var rng = random.stream(seed, participant)
  blocks = arrange_blocks(planned, plan.design.rules, edit rng, max_steps) catch unfinished {
    fail Stuck { participant, block: unfinished.block, obstacle: unfinished.obstacle }
  }

  prove every trial: Combination { times_in(blocks, trial) == times_in(planned, trial) } by {
    prove every at, block in blocks {
      block.trials.count_of(trial) == planned[at].trials.count_of(trial)
    }
  }

  blocks
}

// The same blocks in the same order, with no trial lost, added or moved to another block.
pub spec fn is_arrangement(arranged: [Block], planned: [Block]) -> Bool {
  arranged.size == planned.size and every at, block in arranged {
    block.levels == planned[at].levels and is_permutation(block.trials, planned[at].trials)
  }
}

// The width is fixed, so that a list keeps its name when more participants are added.
pub fn file_name(participant: Count) -> Text { "participant-{participant.zero_pad(3)}.csv" }

pub fn to_csv(design: Design, participant: Count, blocks: [Block]) -> Text {
  var out = csv.Writer.for_programs(',', line_ending: :lf), number = 0
  out.write_row(
    parse.reserved_names
      + design.factors.map(factor => factor.name)
      + design.conditionals.map(column => column.name)
  )
  for index, block in blocks {
    for trial in block.trials {
      number += 1
      numbers: List<Text> = ["{participant}", "{index + 1}", "{number}"]
      cells = design.conditionals.map(column => column.cell(trial))
      out.write_row(numbers + design.level_names(trial) + cells)
    }
  }

  out.take_text()
}

pub fn Stuck.wording(self) -> Text {
  "participant {@participant}, block {@block}: {@obstacle.wording()}"
}
