// Writes a study's folder, which appears whole or not at all.
import csv
import file_trees { TreeWriter }
import system
import unicode
import ./balance { Balance }
import ./limits { Headcount }
import ./plan { Plan }
import ./session
import ./summary
import ./tokens { Count }
import ./warnings { Warnings }

pub data Request { participants: Count, seed: Int, max_steps: Count }

// What a folder has besides the lists and the copies of the design's tables.
table Extra | file_name: Str {
  balance   | "balance.txt"
  roster    | "participants.csv"
  design    | "design.txt"
}

// True if some build writes a file of this name, in any letter case, since many disks ignore that.
pub fn could_write(name: Str) -> Bool {
  folded = unicode.fold_simple(name)
  if Extra.all.any(extra => extra.file_name == folded) { return true }

  number = folded.trim_prefix("participant-").trim_suffix(".csv").to_int() else return false
  Headcount.of(number) is some(participant) and session.file_name(participant) == folded
}

// Fails if the folder has anything in it, since those may be lists that people have already run.
pub fn write(folder: Path, source: Str, plan: Plan, request: Request, found: Warnings) {
  // A list is made from the seed and its own number, and not from how many were asked for.
  claim before session.make(used, _, seed, max_steps) {
    identical(used, plan) and seed == request.seed and max_steps == request.max_steps
  }

  // What's counted and what's written out are both the list that was just made.
  claim before Balance.add(_, _, counted) { last session.make returned made and made == counted }
  claim before session.to_csv(_, number, listed) {
    last session.make(_, made_for, _, _) returned made and made_for == number and made == listed
  }

  options = system.TreeOptions {
    max_total_bytes: Size.largest(),
    max_entries: Size.largest(),
    mode: 0o666,
    allow_empty_target: true,
    allow_control_chars: true,  // A table's copy keeps its name, which may have a tab in it.
  }

  file_trees.save_tree_with(folder, options, (edit tree) => {
    var balance = Balance(found.uneven)
    for participant in 1..=request.participants {
      blocks = session.make(plan, participant, request.seed, request.max_steps)
      balance.add(plan.design, blocks)
      add(
        edit tree,
        session.file_name(participant),
        session.to_csv(plan.design, participant, blocks),
      )
    }

    add(
      edit tree,
      Extra.balance.file_name,
      heading(plan, request, found) + balance.tables(plan.design),
    )
    add(edit tree, Extra.roster.file_name, roster(plan, request.participants))
    add(edit tree, Extra.design.file_name, source)
    for own in plan.design.tables { add(edit tree, own.name, own.text) }
  })
}

fn add(edit tree: TreeWriter, name: Str, text: Str) { tree.add_file(name, put => put(text)) }

fn heading(plan: Plan, request: Request, found: Warnings) -> Text {
  var text =
    "Seed: {request.seed}\nParticipants: {request.participants}\n" + summary.rotation_line(plan)
  if summary.shortfall(plan, request.participants) is some(warning) { text += "{warning}\n" }
  for warning in found.lines(plan.design) { text += "{warning}\n" }
  text
}

// Each participant's seat in the rotation, which an analysis may need.
fn roster(plan: Plan, participants: Count) -> Text {
  var out = csv.Writer.for_programs(',', line_ending: :lf)
  out.write_row(["participant", "group", "item_list", "block_order"])
  for participant in 1..=participants {
    seat = plan.seat(participant)
    group = plan.design.level_names(plan.group_at(seat.place).levels).join("/")
    out.write_row(["{participant}", group, "{seat.item_list + 1}", "{seat.block_order + 1}"])
  }

  out.take_text()
}
