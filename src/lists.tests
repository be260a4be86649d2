// Runs the program on a generated study, and reads the CSV that it makes.
import csv
import ./model { Levels, Study }
import ./parse { parse }
import ./plan { Plan }
import ./session

pub data Row { block: Text, levels: Levels, item: Text, form: Text }

pub fn read_rows(text: Str) -> List<Row> {
  csv.rows(text, ',')[1..]
    .map(row => Row { block: row[1], levels: row[3..6], item: row[6], form: row[7] })
}

// What the trials of this row's block have in common.
pub fn Row.block_kind(self, study: Study) -> Text {
  study.part(@levels, factor => factor.is_blocked)
    + (if study.is_blocked_by_item { " item {@item}" } else { "" })
    + (if study.is_blocked_by_form { " form {@form}" } else { "" })
}

pub fn full_rotation(study: Study) -> List<List<Row>> {
  plan = Plan(parse(study.design()))
  var lists = List<List<Row>>()
  for participant in 1..=plan.rotation_size {
    blocks = session.make(plan, participant, 1, 1)
    lists.push(read_rows(session.to_csv(plan.design, participant, blocks)))
  }

  lists
}

// Narrows the study's menus until a full rotation has no more rows than this.
pub fn affordable(drawn: Study, most_rows: Int) -> Study {
  var study = drawn.made_legal()
  while rows_needed(study) > most_rows { study = study.made_smaller() }
  study
}

// Fixes the block order of a study that would be refused for its uneven blocks.
pub fn accepted(study: Study) -> Study {
  _ = Plan(parse(study.design())) catch _ { return Study { ..study, order: :fixed } }
  study
}

fn rows_needed(study: Study) -> Int {
  plan = Plan(parse(accepted(study).design()))
  plan.rotation_size / plan.places.size
    * plan.places.sum(group => plan.workload(plan.groups[group], 0).1)
}
