// The lists' columns whose cells depend on the condition. They aren't factors, so nothing but the
// check here and the CSV looks at them.
import ./demand {
  a_wanted_trial_has_what_is_chosen, choosing_keeps_demand, demand, level_in, nothing_chosen,
}
import ./design { Combination, Design, FactorId, LevelId }
import ./rules { Pattern }
import ./sheet { BadTable }
import ./tokens { visible }

// A table's column that's headed NAME when PATTERN. It has a cell for each level of `item`.
pub data Source {
  table_name: Text,
  heading: Text,
  pattern: Pattern,
  item: FactorId,
  cells: List<Text>,
}

// A column of the lists, and the tables' columns that have its name.
pub data Conditional { name: Text, sources: List<Source> }

spec fn Source.fits(self, trial: [LevelId?]) -> Bool {
  every (id, level) in @pattern { level_in(trial, id) == level }
}

// Just one source fits each trial that the design demands, among those that have these levels.
pub spec fn Conditional.covers(self, design: Design, chosen: [LevelId?]) -> Bool {
  every trial: Combination {
    if demand(design, chosen, trial) != 0 { @sources.count(source => source.fits(trial)) == 1 }
  }
}

pub fn Conditional.cell(self, trial: Combination) -> Text {
  claim any source in @sources { source.fits(trial) }
  claim every source in @sources {
    if source.fits(trial) {
      trial[source.item] is some(item) and result == source.cells[item]
    }
  }

  [at] = @fitting(trial) else panic("just one source fits each trial of a design that's accepted")
  source = @sources[at]
  source.cells[trial[source.item] else panic("a trial has a level of every factor")]
}

// The positions of the sources whose levels have all been chosen.
fn Conditional.fitting(self, chosen: Combination) -> List<Int> {
  claim result.size == @sources.count(source => source.fits(chosen))

  List
    .filled_by(@sources.size, at => at)
    .filter(at => @sources[at].pattern.all(((id, level)) => chosen[id] == level))
}

// Fails unless each trial fits just one source. A full rotation has every combination that the
// nesting allows, since it gives every group's items all of their conditions.
pub fn Conditional.check(self, design: Design) {
  claim if succeeds { @covers(design, nothing_chosen(design)) }

  @check_trials_with(design, design.blank())
}

// It chooses only the levels that make a difference, so a refusal names no others.
fn Conditional.check_trials_with(self, design: Design, chosen: Combination) {
  claim if succeeds { @covers(design, chosen) }

  undecided = @sources.filter_map(source => source.waits_for(chosen)).first() else {
    if @fitting(chosen).size != 1 { fail @refusal(design, chosen) }
    prove every trial: Combination {
      if demand(design, chosen, trial) != 0 {
        every source in @sources { source.fits(trial) == source.fits(chosen) }
      }
    } by {
      a_wanted_trial_has_what_is_chosen(design, chosen, trial)
    }

    return
  }

  id = outermost_unchosen(design, chosen, undecided)
  choices = design.choices_in(chosen, id)
  for done, choice in choices {
    invariant every earlier in choices[..done] {
      @covers(design, chosen.with_item_at(id, earlier.level))
    }

    var narrowed = chosen
    narrowed[id] = choice.level
    @check_trials_with(design, narrowed)
  }

  prove every trial: Combination {
    if demand(design, chosen, trial) != 0 {
      any choice in choices {
        demand(design, chosen.with_item_at(id, choice.level), trial) != 0
      }
    }
  } by {
    choosing_keeps_demand(design, chosen, id, trial)
  }
}

// A factor that has to be chosen before it's known whether this fits.
fn Source.waits_for(self, chosen: Combination) -> FactorId? {
  if @pattern.any(((id, level)) => chosen[id] is some(other) and other != level) { return none }
  (id, _) = try @pattern.first_where(((named, _)) => chosen[named] is none)
  id
}

fn outermost_unchosen(design: Design, chosen: Combination, inner: FactorId) -> FactorId {
  var id = inner
  while design.factors[id].parent is some(parent) and chosen[parent] is none { id = parent }
  id
}

fn Conditional.refusal(self, design: Design, chosen: Combination) -> BadTable {
  var levels = List<Text>()
  for id, factor in design.factors {
    if chosen[id] is some(level) {
      levels.push("{factor.name} = {visible(factor.levels[level])}")
    }
  }

  trials = "the trials with {levels.join(" and ")}"
  fitting = @fitting(chosen)
  last = fitting.last() else return BadTable {
    name: @sources[0].table_name,
    message: "no '{@name}' column fits {trials}",
  }

  headings = fitting.map(at => "'{@sources[at].heading}'").join(", ")
  BadTable {
    name: @sources[last].table_name,
    message: "more than one '{@name}' column fits {trials}: {headings}",
  }
}
