// Arranges a participant's blocks one after another, so that each follows on from the trials
// before.
import random { Rng }
import ./arrange { NoOrder, arrange }
import ./design { Combination }
import ./plan { Block }
import ./rules { Rule, is_legal, keeps_all }
import ./tokens { Count }

pub type Obstacle =
  | own(NoOrder)     // what it says holds of the block, whatever order the earlier ones have
  | dead_end(Rule?)  // it couldn't follow on from the orders that were tried, perhaps for one rule

// Blocks are numbered from 1.
pub data Unfinished { block: Int, obstacle: Obstacle }

pub fn arrange_blocks(
  planned: [Block],
  rules: [Rule],
  edit rng: Rng,
  max_steps: Count,
) -> List<Block> {
  claim if succeeds { is_arrangement(result, planned) }
  claim if succeeds {
    every block in result { keeps_all(block.trials, rules) }
  }

  carried = rules.filter(rule => rule.is_across_blocks)
  reach = carried.map(rule => rule.limit.reach()).max() else 0
  var blocks = List<Block>()
  for index, block in planned {
    before = last_trials(blocks, reach)
    trials = arrange(before, block.trials, rules, edit rng, max_steps) catch reason {
      if before.is_empty() or reason is :gave_up(_) {
        fail Unfinished { block: index + 1, obstacle: :own(reason) }
      }

      _ = arrange([], block.trials, rules, edit rng, max_steps) catch alone {
        fail Unfinished { block: index + 1, obstacle: :own(alone) }
      }

      fail Unfinished { block: index + 1, obstacle: :dead_end(reason.rule()) }
    }

    blocks.push(Block { levels: block.levels, trials })
  }

  if not carried.is_empty() and not is_legal(blocks.flat_map(block => block.trials), carried) {
    panic("the blocks were joined in a way that breaks a rule")
  }

  blocks
}

// The same blocks in the same order, with no trial lost, added or moved to another block.
pub spec fn is_arrangement(arranged: [Block], planned: [Block]) -> Bool {
  arranged.size == planned.size and every at, block in arranged {
    block.levels == planned[at].levels and is_permutation(block.trials, planned[at].trials)
  }
}

// Up to `count` trials from the end of these blocks, in their order.
fn last_trials(blocks: [Block], count: Int) -> List<Combination> {
  var trials = List<Combination>()
  for block in reverse blocks {
    if trials.size == count { break }
    for trial in reverse block.trials.last_items(count - trials.size) { trials.push(trial) }
  }

  trials.reverse()
  trials
}

pub fn Obstacle.wording(self) -> Text {
  match self {
    :own(:impossible_rule(rule)) => "no order of its trials can keep {cite(rule)}"
    :own(:impossible_together) => "no order of its trials can keep all the rules"
    :own(:gave_up(steps)) => "no legal order was found in {steps.with_noun("step", "steps")}, "
      + "though there may be one. Try a higher --max-steps, or change the rules"
    :dead_end(rule) => "no order was found that follows on from the blocks before it and keeps "
      + "{rule.map(own => cite(own)) else "all the rules"}, though there may be one"
  }
}

fn cite(rule: Rule) -> Text { "the rule on line {rule.line}, '{rule.wording}'" }
