// Puts a block's trials in a random order that keeps every rule, or says why it couldn't.
import random { Rng }
import ./backtrack
import ./deck { Deck }
import ./design { Combination }
import ./repair
import ./rules { Rule, is_legal, keeps_all }
import ./stir { stir }
import ./stock { Stock }
import ./tokens { Count }

pub const default_max_steps = 20_000_000

// The steps that are left for getting a list one block further.
pub data Budget { max_steps: Count, left: Int }

pub fn Budget.new(max_steps: Count) -> Budget { Budget { max_steps, left: max_steps } }

pub type NoOrder =
  | impossible_rule(Rule)  // no order keeps this rule, even by itself
  | impossible_together    // every order was ruled out
  | gave_up(steps: Int)    // there may be one

pub fn NoOrder.rule(self) -> Rule? {
  if self is :impossible_rule(rule) { rule } else { none }
}

// The block follows on from its lead-in under the rules that hold across blocks. So a failure only
// speaks of the orders that come after those trials.
pub fn arrange(
  lead_in: [Combination],
  trials: [Combination],
  rules: [Rule],
  edit rng: Rng,
  edit budget: Budget,
) -> List<Combination> {
  claim if succeeds { is_permutation(result, trials) }
  claim if succeeds { keeps_all(result, rules) }

  var deck = Deck(lead_in, trials, rules)
  if doomed_rule(deck, rules) is some(rule) { fail NoOrder.impossible_rule(rule) }

  if rules.is_empty() {
    deck.shuffle(edit rng)
  } else {
    search(edit deck, rules, edit rng, edit budget)
    stir(edit deck, rules, edit rng)
  }

  arranged = deck.block().map(card => card.trial)
  if not is_legal(arranged, rules) { panic("the search returned an order that breaks a rule") }
  arranged
}

// A rule that counting alone shows no order of the deck's block can keep. It may miss one.
pub fn doomed_rule(deck: Deck, rules: [Rule]) -> Rule? {
  index = try Stock(deck, rules).doomed_rule(deck.lead_in(), rules)
  rules[index]
}

// Gives the two searches ever longer turns, each from a new shuffle. The limit only cuts the last
// turn short, so raising it never changes an order that was found under the lower one.
fn search(edit deck: Deck, rules: [Rule], edit rng: Rng, edit budget: Budget) {
  claim deck.is_reordering_of(old deck)

  var turn_steps = 1000 + 50 * deck.size()
  var is_repairing = true
  while budget.left > 0 {
    steps = min(turn_steps, budget.left)
    budget.left -= steps
    deck.shuffle(edit rng)
    if is_repairing {
      if repair.repair(edit deck, rules, edit rng, steps) { return }
    } else {
      match backtrack.search(edit deck, rules, steps) {
        :found => return
        :exhausted => fail NoOrder.impossible_together
        :out_of_steps => turn_steps += turn_steps / 4
      }
    }

    is_repairing = not is_repairing
  }

  fail NoOrder.gave_up(budget.max_steps)
}
