// Puts a block's trials in a random order that keeps every rule, or says why it couldn't.
import random { Rng }
import ./backtrack
import ./cards { Card, same_lead_in }
import ./design { Combination }
import ./repair
import ./rules { Rule, is_legal, keeps_all }
import ./stir { stir }
import ./stock { Stock }
import ./tokens { Count }

pub const default_max_steps = 20_000_000

// The steps that are left for getting a list one block further.
pub data Budget { max_steps: Count, left: Int }

pub fn Budget.new(max_steps: Count) -> Budget { Budget { max_steps, left: max_steps } }

pub type NoOrder =
  | impossible_rule(Rule)  // no order keeps this rule, even by itself
  | impossible_together    // every order was ruled out
  | gave_up(steps: Int)    // there may be one

pub fn NoOrder.rule(self) -> Rule? {
  if self is :impossible_rule(rule) { rule } else { none }
}

// The block follows on from `before` under the rules that hold across blocks. So a failure only
// speaks of the orders that come after those trials.
pub fn arrange(
  before: [Combination],
  trials: [Combination],
  rules: [Rule],
  edit rng: Rng,
  edit budget: Budget,
) -> List<Combination> {
  claim if succeeds { is_permutation(result, trials) }
  claim if succeeds { keeps_all(result, rules) }

  start = before.size
  var order = cards.deal(before, trials, rules)
  spec dealt = order
  if Stock(order, start, rules).doomed_rule(order[..start], rules) is some(index) {
    fail NoOrder.impossible_rule(rules[index])
  }

  if rules.is_empty() {
    rng.shuffle(edit order[start..])
  } else {
    search(edit order, start, rules, edit rng, edit budget)
    stir(edit order, start, rules, edit rng)
  }

  proof only_the_block_moved(order, dealt, start)
  prove dealt[start..].map(card => card.trial) == trials
  arranged = order[start..].map(card => card.trial)
  if not is_legal(arranged, rules) { panic("the search returned an order that breaks a rule") }
  arranged
}

// A rule that counting alone shows no order of these trials can keep. It may miss one.
pub fn doomed_rule(trials: [Combination], rules: [Rule]) -> Rule? {
  index = try Stock(cards.deal([], trials, rules), 0, rules).doomed_rule([], rules)
  rules[index]
}

// Gives the two searches ever longer turns, each from a new shuffle. The limit only cuts the last
// turn short, so raising it never changes an order that was found under the lower one.
fn search(edit order: List<Card>, start: Size, rules: [Rule], edit rng: Rng, edit budget: Budget) {
  claim is_permutation(order, old order) and same_lead_in(order, old order, start)

  var turn_steps = 1000 + 50 * (order.size - start)
  var is_repairing = true
  while budget.left > 0 {
    steps = min(turn_steps, budget.left)
    budget.left -= steps
    rng.shuffle(edit order[start..])
    if is_repairing {
      if repair.repair(edit order, start, rules, edit rng, steps) { return }
    } else {
      match backtrack.search(edit order, start, rules, steps) {
        :found => return
        :exhausted => fail NoOrder.impossible_together
        :out_of_steps => turn_steps += turn_steps / 4
      }
    }

    is_repairing = not is_repairing
  }

  fail NoOrder.gave_up(budget.max_steps)
}

proof fn only_the_block_moved(order: [Card], was: [Card], start: Int) {
  require 0 <= start <= was.size, is_permutation(order, was), same_lead_in(order, was, start)
  claim is_permutation(order[start..], was[start..])

  prove order[..start] == was[..start]
}
