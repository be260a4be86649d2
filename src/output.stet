// Writes a study's folder, which appears whole or not at all.
import file_trees { TreeWriter }
import system
import ./plan { Plan }
import ./session
import ./tokens { Count }

pub data Request { participants: Count, seed: Int, max_steps: Count }

// Fails if the folder has anything in it, since those may be lists that people have already run.
pub fn write(folder: Path, source: Str, plan: Plan, request: Request) {
  options = system.TreeOptions {
    max_total_bytes: Size.largest(),
    max_entries: Size.largest(),
    mode: 0o666,
    allow_empty_target: true,
  }

  file_trees.save_tree_with(folder, options, (edit tree) => {
    for participant in 1..=request.participants {
      blocks = session.make(plan, participant, request.seed, request.max_steps)
      add(
        edit tree,
        session.file_name(participant),
        session.to_csv(plan.design, participant, blocks),
      )
    }

    add(edit tree, "design.txt", source)
  })
}

fn add(edit tree: TreeWriter, name: Str, text: Str) { tree.add_file(name, put => put(text)) }
