// The limits on what may follow what, and the check that has the last word on any order.
import ./design { Combination, FactorId, LevelId }
import ./tokens { Count }

// A trial matches if it has all of these levels.
pub type Pattern = List<(FactorId, LevelId)>

// What makes two trials alike.
pub type Likeness = same(List<FactorId>) | both_match(Pattern)

pub type Limit =
  | run(most: Count, Likeness)            // at most this many alike in a row
  | gap(least: Count, Likeness)           // at least this many trials between two that are alike
  | ban(first: Pattern, second: Pattern)  // the second never comes right after the first

pub data Rule { limit: Limit, line: Int, wording: Text }

pub fn matches(trial: Combination, pattern: Pattern) -> Bool {
  pattern.all(((factor, level)) => trial[factor] == level)
}

pub fn Likeness.holds(self, a: Combination, b: Combination) -> Bool {
  match self {
    :same(factors) => factors.all(factor => a[factor] == b[factor])
    :both_match(pattern) => matches(a, pattern) and matches(b, pattern)
  }
}

// This is the definition of each limit. It shares no reasoning with the search, whose answers it
// checks, so keep it plain.
pub fn Limit.is_kept_by(self, trials: [Combination]) -> Bool {
  match self {
    :run(most, likeness) => every start in 0..trials.size - most {
      not trials[start..=start + most].all(trial => likeness.holds(trials[start], trial))
    }
    :gap(least, likeness) => every at, trial in trials {
      not trials[max(at - least, 0)..at].any(earlier => likeness.holds(earlier, trial))
    }
    :ban(first, second) => every at in 1..trials.size {
      not (matches(trials[at - 1], first) and matches(trials[at], second))
    }
  }
}

pub fn is_legal(trials: [Combination], rules: [Rule]) -> Bool {
  rules.all(rule => rule.limit.is_kept_by(trials))
}
