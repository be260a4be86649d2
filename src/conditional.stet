// The lists' columns whose cells depend on the condition. They aren't factors, so nothing but the
// check here and the CSV looks at them.
import ./design { Combination, Design, FactorId }
import ./rules { Pattern }
import ./sheet { BadTable }
import ./tokens { visible }

// A table's column that's headed NAME when PATTERN. It has a cell for each level of `item`.
pub data Source {
  table_name: Text,
  heading: Text,
  pattern: Pattern,
  item: FactorId,
  cells: List<Text>,
}

// A column of the lists, and the tables' columns that have its name.
pub data Conditional { name: Text, sources: List<Source> }

pub fn Conditional.cell(self, trial: Combination) -> Text {
  [at] = @fitting(trial) else panic("just one source fits each trial of a design that's accepted")
  source = @sources[at]
  source.cells[trial[source.item] else panic("a trial has a level of every factor")]
}

// The positions of the sources whose levels have all been chosen.
fn Conditional.fitting(self, chosen: Combination) -> List<Int> {
  List
    .filled_by(@sources.size, at => at)
    .filter(at => @sources[at].pattern.all(((id, level)) => chosen[id] == level))
}

// Fails unless each trial fits just one source. A full rotation has every combination that the
// nesting allows, since it gives every group's items all of their conditions.
pub fn Conditional.check(self, design: Design) { @check_trials_with(design, design.blank()) }

// It chooses only the levels that make a difference, so a refusal names no others.
fn Conditional.check_trials_with(self, design: Design, chosen: Combination) {
  undecided = @sources.filter_map(source => source.waits_for(chosen)).first() else {
    if @fitting(chosen).size != 1 { fail @refusal(design, chosen) }
    return
  }

  id = outermost_unchosen(design, chosen, undecided)
  for choice in design.choices_in(chosen, id) {
    var narrowed = chosen
    narrowed[id] = choice.level
    @check_trials_with(design, narrowed)
  }
}

// A factor that has to be chosen before it's known whether this fits.
fn Source.waits_for(self, chosen: Combination) -> FactorId? {
  if @pattern.any(((id, level)) => chosen[id] is some(other) and other != level) { return none }
  (id, _) = try @pattern.first_where(((named, _)) => chosen[named] is none)
  id
}

fn outermost_unchosen(design: Design, chosen: Combination, inner: FactorId) -> FactorId {
  var id = inner
  while design.factors[id].parent is some(parent) and chosen[parent] is none { id = parent }
  id
}

fn Conditional.refusal(self, design: Design, chosen: Combination) -> BadTable {
  var levels = List<Text>()
  for id, factor in design.factors {
    if chosen[id] is some(level) {
      levels.push("{factor.name} = {visible(factor.levels[level])}")
    }
  }

  trials = "the trials with {levels.join(" and ")}"
  fitting = @fitting(chosen)
  last = fitting.last() else return BadTable {
    name: @sources[0].table_name,
    message: "no '{@name}' column fits {trials}",
  }

  headings = fitting.map(at => "'{@sources[at].heading}'").join(", ")
  BadTable {
    name: @sources[last].table_name,
    message: "more than one '{@name}' column fits {trials}: {headings}",
  }
}
