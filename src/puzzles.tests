// Small blocks with rules, and a judge of their orders, for the tests of the search.
import ./deck { Deck }
import ./design { Combination }
import ./parse { parse }
import ./plan { Plan }
import ./rules { Likeness, Limit, Pattern, Rule }

// `lead_in` has the trials of earlier blocks, which needn't keep the rules among themselves.
pub data Puzzle { lead_in: List<Combination> = [], trials: List<Combination>, rules: List<Rule> }

pub fn Puzzle.deal(self) -> Deck { Deck(@lead_in, @trials, @rules) }

// The deck still has the lead-in that it was dealt, and its block keeps the rules after that.
pub fn Puzzle.is_solved_by(self, deck: Deck) -> Bool {
  deck.lead_in() == @deal().lead_in() and @allows(deck.block().map(card => card.trial))
}

// The first block of a design's first participant.
pub fn from_design(text: Str) -> Puzzle {
  plan = Plan(parse(text))
  Puzzle { trials: plan.blocks(plan.seat(1))[0].trials, rules: plan.design.rules }
}

// A generated puzzle has two factors of three levels, so that its rules often bite.
pub type Factor = Int where 0 <= it <= 1
pub type Level = Int where 0 <= it <= 2
pub type Reach = Int where 1 <= it <= 3
pub type DrawnPattern = one(Factor, Level) | both(Level, Level)
pub type DrawnLikeness = same(Factor) | same_in_both | with_levels(DrawnPattern)

pub type DrawnRule =
  | run(Reach, DrawnLikeness)
  | gap(Reach, DrawnLikeness)
  | ban(DrawnPattern, DrawnPattern)

pub data Drawn { trials: List<(Level, Level)>, rules: List<DrawnRule> }

// Earlier trials, and which of a puzzle's rules reach back to them.
pub data LeadIn { trials: List<(Level, Level)>, is_across_blocks: [Bool; 3] }

fn DrawnPattern.pattern(self) -> Pattern {
  match self {
    :one(factor, level) => [(factor, level)]
    :both(first, second) => [(0, first), (1, second)]
  }
}

fn DrawnLikeness.likeness(self) -> Likeness {
  match self {
    :same(factor) => :same([factor])
    :same_in_both => :same([0, 1])
    :with_levels(drawn) => :both_match(drawn.pattern())
  }
}

fn DrawnRule.limit(self) -> Limit {
  match self {
    :run(most, drawn) => :run(most, drawn.likeness())
    :gap(least, drawn) => :gap(least, drawn.likeness())
    :ban(first, second) => :ban(first.pattern(), second.pattern())
  }
}

pub fn as_trials(drawn: [(Level, Level)]) -> List<Combination> {
  drawn.map(((a, b)) => {
    trial: Combination = [a, b]
    trial
  })
}

pub fn Puzzle.after(self, lead_in: LeadIn) -> Puzzle {
  var puzzle = Puzzle { ..self, lead_in: as_trials(lead_in.trials) }
  for at, edit rule in puzzle.rules { rule.is_across_blocks = lead_in.is_across_blocks[at] }
  puzzle
}

// Few enough trials that a test can try every order.
pub fn Drawn.puzzle(self) -> Puzzle {
  Puzzle {
    trials: as_trials(@trials.first_items(7)),
    rules: @rules.first_items(3)
      .map(rule => Rule { limit: rule.limit(), line: 1, wording: "{rule}" }),
  }
}

const kinds: List<(Level, Level)> = [(0, 0), (0, 1), (1, 0), (1, 1)]

// Runs the check on every block of up to this many trials of four kinds, under each of these rules.
pub fn for_each_tiny_puzzle(check: fn(Puzzle), most_trials: Int = 5) {
  patterns: List<DrawnPattern> = [:one(0, 0), :one(0, 1), :one(1, 0), :both(0, 0), :both(0, 1)]
  var likenesses: List<DrawnLikeness> = [:same(0), :same(1), :same_in_both]
  var rules = List<DrawnRule>()
  for first in patterns {
    likenesses.push(:with_levels(first))
    for second in patterns { rules.push(:ban(first, second)) }
  }

  for likeness in likenesses {
    for reach in 1..=3 {
      rules.extend([DrawnRule.run(reach, likeness), :gap(reach, likeness)])
    }
  }

  for code in 0..6.pow(4) {
    var trials = List<(Level, Level)>()
    for at, kind in kinds { trials.grow_by(code / 6.pow(at) % 6, kind) }
    if trials.size > most_trials { continue }
    for rule in rules { check(Drawn { trials, rules: [rule] }.puzzle()) }
  }
}

// The same for blocks of up to three trials, after any two, with the rule carried across.
pub fn for_each_tiny_sequel(check: fn(Puzzle)) {
  for first in kinds {
    for second in kinds {
      lead_in = LeadIn { trials: [first, second], is_across_blocks: [true; 3] }
      for_each_tiny_puzzle(puzzle => check(puzzle.after(lead_in)), 3)
    }
  }
}

// The rest of this file calls nothing of the program's, so that it can't share a slip with it.

// Tries every order that starts legally, with none of the search's counting.
pub fn Puzzle.has_legal_order(self) -> Bool { @can_lead_into([]) }

// The same, and then every order of the blocks that come later.
pub fn Puzzle.can_lead_into(self, later: [List<Combination>]) -> Bool {
  @can_finish([], @trials, later)
}

fn Puzzle.can_finish(
  self,
  placed: [Combination],
  left: [Combination],
  later: [List<Combination>],
) -> Bool {
  for at, trial in left {
    if left[..at].has(trial) or not @may_come_next(placed, trial) { continue }
    if @can_finish(placed + [trial], left[..at] + left[at + 1..], later) { return true }
  }

  if not left.is_empty() { return false }
  next = later.first() else return true
  Puzzle { lead_in: @lead_in + placed, trials: next, rules: @rules }.can_lead_into(later[1..])
}

pub fn Puzzle.allows(self, order: [Combination]) -> Bool {
  every at, trial in order { @may_come_next(order[..at], trial) }
}

fn Puzzle.may_come_next(self, placed: [Combination], next: Combination) -> Bool {
  @rules.all(rule => if rule.is_across_blocks {
    may_follow(@lead_in + placed, next, rule.limit)
  } else {
    may_follow(placed, next, rule.limit)
  })
}

fn may_follow(placed: [Combination], next: Combination, limit: Limit) -> Bool {
  match limit {
    :run(most, likeness) => count_alike(placed.last_items(most), next, likeness) < most
    :gap(least, likeness) => count_alike(placed.last_items(least), next, likeness) == 0
    :ban(first, second) =>
      placed.last_items(1).all(last => misses(last, first) + misses(next, second) > 0)
  }
}

fn count_alike(trials: [Combination], next: Combination, likeness: Likeness) -> Int {
  trials.count(trial => match likeness {
    :same(factors) => factors.map(id => trial[id]) == factors.map(id => next[id])
    :both_match(pattern) => misses(trial, pattern) + misses(next, pattern) == 0
  })
}

fn misses(trial: Combination, pattern: Pattern) -> Int {
  pattern.count(((id, level)) => trial[id] != level)
}
