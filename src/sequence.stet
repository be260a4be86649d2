// Arranges a participant's blocks one after another, so that each follows on from the trials
// before.
import random { Rng }
import ./arrange { Budget, NoOrder, arrange, doomed_rule }
import ./cards { may_reach }
import ./deck { Deck }
import ./design { Combination }
import ./plan { Block }
import ./rules { Rule, is_legal, keeps, keeps_all }
import ./tokens { Count }

// Usually the block just before a dead end is to blame, so it gets this many new orders before the
// search goes back one block more.
const tries_at_each_depth = 20

// Stirring takes no steps, so without this price a hopeless design would be retried for minutes.
const steps_to_redo_a_trial = 1000

// Why a block couldn't be added. The first two are so whatever order the earlier blocks have.
pub type Obstacle =
  | impossible_block(rule: Rule?)        // it has no order even by itself, for one rule or them all
  | impossible_pair(Rule)                // no order of it and the block before keeps the rule
  | out_of_steps(Int)                    // they ran out before the search could go back
  | dead_end(rule: Rule?, steps: Count)  // it followed on from none of the orders that were tried

// Blocks are numbered from 1.
pub data Unfinished { block: Int, obstacle: Obstacle }

pub fn arrange_blocks(
  planned: [Block],
  rules: [Rule],
  edit rng: Rng,
  max_steps: Count,
) -> List<Block> {
  claim if succeeds {
    result.size == planned.size and is_legal_start(result, planned, rules)
  }

  claim if succeeds { keeps_across(result, rules) }

  var blocks = List<Block>()
  for index in 0..planned.size {
    extend(edit blocks, planned[..=index], rules, edit rng, max_steps) catch obstacle {
      fail Unfinished { block: index + 1, obstacle }
    }
  }

  across = carried(rules)
  if not across.is_empty() and not is_legal(blocks.flat_map(block => block.trials), across) {
    panic("the blocks were joined in a way that breaks a rule")
  }

  blocks
}

fn carried(rules: [Rule]) -> List<Rule> { rules.filter(rule => rule.is_across_blocks) }

// The rules that end in `across blocks` hold of the whole list, as if it had no breaks.
pub spec fn keeps_across(blocks: [Block], rules: [Rule]) -> Bool {
  every rule in rules {
    if rule.is_across_blocks { keeps(blocks.flat_map(block => block.trials), rule.limit) }
  }
}

// The first few of the planned blocks, each in an order that keeps the rules within it.
pub spec fn is_legal_start(blocks: [Block], planned: [Block], rules: [Rule]) -> Bool {
  blocks.size <= planned.size and every at, block in blocks {
    block.levels == planned[at].levels
      and is_permutation(block.trials, planned[at].trials)
      and keeps_all(block.trials, rules)
  }
}

// Adds the last of the planned blocks to the others, which it may have to arrange anew.
fn extend(
  edit blocks: List<Block>,
  planned: [Block],
  rules: [Rule],
  edit rng: Rng,
  max_steps: Count,
) {
  proved require blocks.size + 1 == planned.size and is_legal_start(blocks, planned, rules)
  claim if succeeds {
    blocks.size == planned.size and is_legal_start(blocks, planned, rules)
  }

  var budget = Budget(max_steps)
  add_next(edit blocks, planned, rules, edit rng, edit budget) catch reason {
    check_going_back_may_help(blocks, planned, rules, reason, edit rng, edit budget)
    if not retry(edit blocks, planned, rules, edit rng, edit budget) {
      fail Obstacle.dead_end(reason.rule(), max_steps)
    }
  }
}

// The last of the planned blocks got no order after the others, for this reason. Fails with the
// obstacle unless it's worth giving them other orders.
fn check_going_back_may_help(
  blocks: [Block],
  planned: [Block],
  rules: [Rule],
  reason: NoOrder,
  edit rng: Rng,
  edit budget: Budget,
) {
  // Going back takes steps, and changes nothing for a block that has no lead-in.
  if reason is :gave_up(_) or lead_in(blocks, rules).is_empty() { fail as_obstacle(reason) }

  // It's no use for a block that has no order even by itself.
  _ = arrange([], planned[blocks.size].trials, rules, edit rng, edit budget) catch alone {
    fail as_obstacle(alone)
  }

  // Nor is it for a gap that's wider than two blocks can give, which is an easy mistake to make.
  across = carried(rules)
  pair = Deck([], planned.last_items(2).flat_map(block => block.trials), across)
  if doomed_rule(pair, across) is some(rule) { fail Obstacle.impossible_pair(rule) }
}

// For a search that ran out of steps, or whose block had no lead-in.
fn as_obstacle(reason: NoOrder) -> Obstacle {
  match reason {
    :impossible_rule(rule) => :impossible_block(rule)
    :impossible_together => :impossible_block(none)
    :gave_up(steps) => :out_of_steps(steps)
  }
}

// Backs out of a dead end, and returns whether it then arranged all the planned blocks. The budget
// only says when to stop, so raising it never changes a list that was found under a lower one.
fn retry(
  edit blocks: List<Block>,
  planned: [Block],
  rules: [Rule],
  edit rng: Rng,
  edit budget: Budget,
) -> Bool {
  proved require is_legal_start(blocks, planned, rules)
  claim is_legal_start(blocks, planned, rules) and result == (blocks.size == planned.size)

  var setbacks = Map<Int, Int>()  // For each position, since the search last got past it.
  go_back(edit blocks, 1, edit budget)
  while blocks.size < planned.size and budget.left > 0 {
    edit count = setbacks.get_or_insert(blocks.size, 0)
    add_next(edit blocks, planned, rules, edit rng, edit budget) catch _ {
      count += 1
      go_back(edit blocks, 1 + count / tries_at_each_depth, edit budget)
      continue
    }

    count = 0
  }

  blocks.size == planned.size
}

fn go_back(edit blocks: List<Block>, depth: Int, edit budget: Budget) {
  dropped = blocks.split_off(max(blocks.size - depth, 0))
  budget.left -= steps_to_redo_a_trial * dropped.sum(block => block.trials.size)
}

fn add_next(
  edit blocks: List<Block>,
  planned: [Block],
  rules: [Rule],
  edit rng: Rng,
  edit budget: Budget,
) {
  proved require is_legal_start(blocks, planned, rules)
  claim is_legal_start(blocks, planned, rules)
  claim blocks.size == (old blocks).size + Int(succeeds)

  next = planned[blocks.size]
  trials = arrange(lead_in(blocks, rules), next.trials, rules, edit rng, edit budget)
  blocks.push(Block { levels: next.levels, trials })
}

// The next block's lead-in: the trials at the end of these that may bear on it, in their order.
fn lead_in(blocks: [Block], rules: [Rule]) -> List<Combination> {
  var trials = List<Combination>()
  for block in reverse blocks {
    for trial in reverse block.trials {
      last = trials.first() else trial
      if not rules.any(
        rule => rule.is_across_blocks and may_reach(rule.limit, trials.size + 1, trial, last)
      ) {
        return trials.reversed()
      }

      trials.push(trial)
    }
  }

  trials.reversed()
}

pub fn Obstacle.wording(self) -> Text {
  match self {
    :impossible_block(some(rule)) => "no order of its trials can keep {cite(rule)}"
    :impossible_block(none) => "no order of its trials can keep all the rules"
    :impossible_pair(rule) =>
      "no order of its trials and the previous block's can keep {cite(rule)}"
    :out_of_steps(steps) => not_found(steps, "")
    :dead_end(none, steps) => not_found(steps, " that follows on from the earlier blocks")
    :dead_end(some(rule), steps) =>
      not_found(steps, " that follows on from the earlier blocks under {cite(rule)}")
  }
}

fn not_found(steps: Int, condition: Str) -> Text {
  "no legal order was found in {steps.with_noun("step", "steps")}{condition}, "
    + "though there may be one. Try a higher --max-steps, or change the rules"
}

fn cite(rule: Rule) -> Text { "the rule on line {rule.line}, '{rule.wording}'" }
