// Trials as the search sees them, with what each rule makes of them worked out beforehand.
import ./design { Combination, only }
import ./rules { Limit, Pattern, Rule }

// A rule sorts the trials into numbered classes. For a run or a gap, trials are alike if they share
// a class other than `free`. A ban has just these four.
pub const free = 0
pub const first_only = 1
pub const second_only = 2
pub const first_and_second = 3

pub data Card {
  trial: Combination,
  classes: List<Int>,  // One for each rule.
  kind: Int,           // No rule can tell two cards of one kind apart.
}

// The cards of a block's lead-in, which are free of any rule that starts afresh, and then its own.
pub fn deal(lead_in: [Combination], trials: [Combination], rules: [Rule]) -> List<Card> {
  claim result.map(card => card.trial) == lead_in + trials

  var seen = List.filled(rules.size, Map<Combination, Int>()), kinds = Map<List<Int>, Int>()
  var dealt = List<Card>()
  for at in 0..lead_in.size + trials.size {
    is_lead_in = at < lead_in.size
    trial = if is_lead_in { lead_in[at] } else { trials[at - lead_in.size] }
    var classes = List<Int>()
    for index, rule in rules {
      applies = rule.is_across_blocks or not is_lead_in
      classes.push(if applies { class_of(trial, rule.limit, edit seen[index]) } else { free })
    }

    kind = kinds.get_or_insert(classes, kinds.size)
    dealt.push(Card { trial, classes, kind })
  }

  dealt
}

fn class_of(trial: Combination, limit: Limit, edit seen: Map<Combination, Int>) -> Int {
  match limit {
    :run(_, likeness) | :gap(_, likeness) => match likeness {
      :same(factors) => seen.get_or_insert(only(trial, factors), seen.size + 1)
      :both_match(pattern) => if fits(trial, pattern) { 1 } else { free }
    }
    :ban(first, second) => ban_class(fits(trial, first), fits(trial, second))
  }
}

// The check in rules.stet has its own test, so that a slip in this one can't get past it.
fn fits(trial: Combination, pattern: Pattern) -> Bool {
  for (factor, wanted) in pattern {
    if trial[factor] != wanted { return false }
  }

  true
}

// False if a rule can't reach back from a block to this trial, which is `distance` trials before
// it, or to any earlier one. `last` is the trial right before the block, whose run may go on into
// it.
pub fn may_reach(limit: Limit, distance: Int, trial: Combination, last: Combination) -> Bool {
  match limit {
    :run(most, :same(factors)) => distance <= most and factors.all(id => trial[id] == last[id])
    :run(most, :both_match(pattern)) => distance <= most and fits(trial, pattern)
    :gap(least, _) => distance <= least
    :ban(_, _) => distance == 1
  }
}

table ban_class(is_first: Bool, is_second: Bool) -> Int {
  true  | true  => first_and_second
  true  | false => first_only
  false | true  => second_only
  false | false => free
}

// The number of breaches of the rules that the card at this position is part of.
pub fn conflicts(order: [Card], at: Int, rules: [Rule]) -> Int {
  var count = 0
  for index, rule in rules {
    if order[at].classes[index] == free { continue }
    count += match rule.limit {
      :run(most, _) => run_conflicts(order, at, index, most)
      :gap(least, _) => gap_conflicts(order, at, index, least)
      :ban(_, _) =>
        Int(is_banned_step(order, at, index)) + Int(is_banned_step(order, at + 1, index))
    }
  }

  count
}

// How many cards in a row, up to `most`, have this class at the end of `order`.
pub fn run_at_end(order: [Card], rule: Int, class: Int, most: Int) -> Int {
  var length = 0
  while length < min(most, order.size) and order[order.size - 1 - length].classes[rule] == class {
    length += 1
  }

  length
}

fn run_conflicts(order: [Card], at: Int, rule: Int, most: Int) -> Int {
  class = order[at].classes[rule]
  var length = run_at_end(order[..at], rule, class, most) + 1
  for later in order[at + 1..].first_items(most) {
    if later.classes[rule] != class { break }
    length += 1
  }

  max(length - most, 0)
}

fn gap_conflicts(order: [Card], at: Int, rule: Int, least: Int) -> Int {
  class = order[at].classes[rule]
  order[..at].last_items(least).count(card => card.classes[rule] == class)
    + order[at + 1..].first_items(least).count(card => card.classes[rule] == class)
}

fn is_banned_step(order: [Card], to: Int, rule: Int) -> Bool {
  0 < to < order.size
    and order[to - 1].classes[rule] is cards.first_only | cards.first_and_second
    and order[to].classes[rule] is cards.second_only | cards.first_and_second
}
