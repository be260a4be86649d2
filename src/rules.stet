// The limits on what may follow what, and the check that has the last word on any order.
import ./design { Combination, FactorId, LevelId }
import ./tokens { Count }

// A trial matches if it has all of these levels.
pub type Pattern = List<(FactorId, LevelId)>

// What makes two trials alike.
pub type Likeness = same(List<FactorId>) | both_match(Pattern)

pub type Limit =
  | run(most: Count, Likeness)            // at most this many alike in a row
  | gap(least: Count, Likeness)           // at least this many trials between two that are alike
  | ban(first: Pattern, second: Pattern)  // the second never comes right after the first

pub data Rule {
  limit: Limit,
  is_across_blocks: Bool = false,  // Otherwise it starts afresh in each block.
  line: Int,
  wording: Text,
}

// The next three say what a rule promises the experimenter, of any trials in any positions. Nothing
// runs them, and they mustn't call the check below, which is proved against them.
spec fn has_levels(trial: Combination, pattern: Pattern) -> Bool {
  every (factor, level) in pattern { 0 <= factor < trial.size and trial[factor] == level }
}

spec fn are_alike(a: Combination, b: Combination, likeness: Likeness) -> Bool {
  match likeness {
    :same(factors) => every factor in factors { a.get(factor) == b.get(factor) }
    :both_match(pattern) => has_levels(a, pattern) and has_levels(b, pattern)
  }
}

pub spec fn keeps(trials: [Combination], limit: Limit) -> Bool {
  every late in 0..trials.size {
    every early in 0..late {
      match limit {
        :run(most, likeness) => if every at in early..=late {
          are_alike(trials[early], trials[at], likeness)
        } {
          late - early + 1 <= most
        }
        :gap(least, likeness) => if are_alike(trials[early], trials[late], likeness) {
          late - early - 1 >= least
        }
        :ban(first, second) => if has_levels(trials[early], first)
            and has_levels(trials[late], second) {
          late != early + 1
        }
      }
    }
  }
}

pub spec fn keeps_all(trials: [Combination], rules: [Rule]) -> Bool {
  every rule in rules { keeps(trials, rule.limit) }
}

// This shares no code with the search, whose answers it checks, so keep its helpers private.
pub fn is_legal(trials: [Combination], rules: [Rule]) -> Bool {
  claim result == keeps_all(trials, rules)

  rules.all(rule => rule.limit.is_kept_by(trials))
}

fn Limit.is_kept_by(self, trials: [Combination]) -> Bool {
  claim result == keeps(trials, self)

  match self {
    :run(most, likeness) => every start in 0..trials.size - most {
      not trials[start..=start + most].all(trial => likeness.holds(trials[start], trial))
    }
    :gap(least, likeness) => every at, trial in trials {
      not trials[max(at - least, 0)..at].any(earlier => likeness.holds(earlier, trial))
    }
    :ban(first, second) => every at in 1..trials.size {
      not (matches(trials[at - 1], first) and matches(trials[at], second))
    }
  }
}

fn Likeness.holds(self, a: Combination, b: Combination) -> Bool {
  claim result == are_alike(a, b, self)

  match self {
    :same(factors) => factors.all(factor => a[factor] == b[factor])
    :both_match(pattern) => matches(a, pattern) and matches(b, pattern)
  }
}

fn matches(trial: Combination, pattern: Pattern) -> Bool {
  claim result == has_levels(trial, pattern)

  pattern.all(((factor, level)) => trial[factor] == level)
}
