// Makes the lists of a design or a generated study, and reads them back.
import csv
import ./model { Levels, Study }
import ./parse { parse }
import ./plan { Plan }
import ./session
import ./tokens { Count }

pub data Row { block: Text, levels: Levels, item: Text, form: Text }

pub fn read_rows(text: Str) -> List<Row> {
  csv.rows(text, ',')[1..]
    .map(row => Row { block: row[1], levels: row[3..6], item: row[6], form: row[7] })
}

// Its level of each of `model.factor_names`.
pub fn Row.cells(self) -> List<Text> { @levels + [@item, @form] }

// What the trials of this row's block have in common.
pub fn Row.block_kind(self, study: Study) -> Text {
  study.part(@levels, factor => factor.is_blocked)
    + (if study.is_blocked_by_item { " item {@item}" } else { "" })
    + (if study.is_blocked_by_form { " form {@form}" } else { "" })
}

// Each block of a participant's list, as its trials' levels of the first factor.
pub fn spell(
  design: Str,
  seed: Int = 1,
  max_steps: Count = 1_000_000,
  participant: Count = 1,
) -> List<Text> {
  plan = Plan(parse(design))
  session.make(plan, participant, seed, max_steps)
    .map(block => block.trials.map(trial => copy plan.design.level_names(trial)[0]).join(""))
}

pub fn full_rotation(study: Study) -> List<List<Row>> {
  plan = Plan(parse(study.design()))
  var lists = List<List<Row>>()
  for participant in 1..=plan.rotation_size {
    blocks = session.make(plan, participant, 1, 1)
    lists.push(read_rows(session.to_csv(plan.design, participant, blocks)))
  }

  lists
}

// Narrows the study's menus until a full rotation has no more rows than this.
pub fn affordable(drawn: Study, most_rows: Int) -> Study {
  var study = drawn.made_legal()
  while rows_needed(study) > most_rows { study = study.made_smaller() }
  study
}

// Fixes the block order of a study that would be refused for its uneven blocks.
pub fn accepted(study: Study) -> Study {
  _ = Plan(parse(study.design())) catch _ { return Study { ..study, order: :fixed } }
  study
}

fn rows_needed(study: Study) -> Int {
  plan = Plan(parse(accepted(study).design()))
  plan.rotation_size / plan.places.size * plan.places.sum(id => plan.workload(plan.groups[id], 0).1)
}
