// Small blocks with rules, for the tests of the search.
import ./design { Combination }
import ./parse { parse }
import ./plan { Plan }
import ./rules { Likeness, Limit, Rule, is_legal }

pub data Puzzle { trials: List<Combination>, rules: List<Rule> }

// The first block of a design's first participant.
pub fn from_design(text: Str) -> Puzzle {
  plan = Plan(parse(text))
  Puzzle { trials: plan.blocks(plan.seat(1))[0].trials, rules: plan.design.rules }
}

// A generated puzzle has two factors of three levels, so that its rules often bite.
pub type Factor = Int where 0 <= it <= 1
pub type Level = Int where 0 <= it <= 2
pub type Reach = Int where 1 <= it <= 3
pub type DrawnLikeness = same(Factor) | same_in_both | with_level(Factor, Level)

pub type DrawnRule =
  | run(Reach, DrawnLikeness)
  | gap(Reach, DrawnLikeness)
  | ban(Factor, Level, Factor, Level)

pub data Drawn { trials: List<(Level, Level)>, rules: List<DrawnRule> }

fn DrawnLikeness.likeness(self) -> Likeness {
  match self {
    :same(factor) => :same([factor])
    :same_in_both => :same([0, 1])
    :with_level(factor, level) => :both_match([(factor, level)])
  }
}

fn DrawnRule.limit(self) -> Limit {
  match self {
    :run(most, drawn) => :run(most, drawn.likeness())
    :gap(least, drawn) => :gap(least, drawn.likeness())
    :ban(factor, level, next_factor, next_level) =>
      :ban([(factor, level)], [(next_factor, next_level)])
  }
}

// Few enough trials that a test can try every order.
pub fn Drawn.puzzle(self) -> Puzzle {
  Puzzle {
    trials: @trials.first_items(7).map(((a, b)) => {
      trial: Combination = [a, b]
      trial
    }),
    rules: @rules.first_items(3)
      .map(rule => Rule { limit: rule.limit(), line: 1, wording: "{rule}" }),
  }
}

// Tries every order that starts legally, with none of the search's counting.
pub fn Puzzle.has_legal_order(self) -> Bool { can_finish([], @trials, @rules) }

fn can_finish(placed: [Combination], left: [Combination], rules: [Rule]) -> Bool {
  if not is_legal(placed, rules) { return false }
  for at, trial in left {
    if left[..at].has(trial) { continue }
    if can_finish(placed + [trial], left[..at] + left[at + 1..], rules) { return true }
  }

  left.is_empty()
}
