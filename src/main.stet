import cli
import error
import file_trees
import io
import system
import ./arrange
import ./limits { TooLarge }
import ./output { Request }
import ./parse { parse }
import ./plan { Plan }
import ./session { Stuck }
import ./sheet { BadTable }
import ./summary
import ./tokens { Count, Mistake }
import ./warnings { Warnings }

// Nothing is changed on disk except by the calls that save a whole new folder.
claim never uses files except [
  files.read,
  file_trees.save_tree_with,
  file_trees.TreeWriter.add_file,
]

// The limits in package.stet can't name a design's folder, so only two functions may read files.
claim never uses files.read except [
  read_source,
  load_table,
  file_trees.save_tree_with,
  file_trees.TreeWriter.add_file,
]

// Expands an experiment's design into a balanced trial list for each participant.
type Command =
  | check(design: cli.File)         // say how many participants and trials a design takes
  | build(design: cli.File, Build)  // write the trial lists and a table of their balance

data Build {
  out: cli.File,  // a new or empty folder to write to
  seed: Int,  // the same seed gives the same lists
  participants: limits.Headcount?,  // how many lists to write, if not one full rotation
  max_steps: Count = arrange.default_max_steps,  // how long to search for each block's order
}

Command is cli.Cli
Build is cli.Cli { out as "--out FOLDER" }

table Trouble | exit_code: u8 {
  no_order    | 1
  bad_input   | 2
  not_saved   | 3
}

data Failure { trouble: Trouble, message: Text }

fn read_source(file: cli.File) -> Text {
  io.read_text(file.path()) catch e { fail Failure { trouble: :bad_input, message: "{e}" } }
}

fn load_table(design: cli.File, name: Str) -> Text {
  // A backslash names a folder on Windows, where the saved folder may be built again.
  if name.has('/') or name.has('\\') or name == "." or name == ".." {
    fail BadTable { name, message: "a table goes beside the design, and is named without a folder" }
  }

  if output.could_write(name) {
    fail BadTable { name, message: "build could write a file of that name, so use another" }
  }

  io.read_text("{design.setting().parent_folder()}/{name}") catch e {
    fail BadTable { name, message: "can't read {e}" }
  }
}

fn compile(file: cli.File, source: Str) -> Plan {
  Plan(parse(source, name => load_table(file, name))) catch e {
    message = match e {
      Mistake(mistake) => "line {mistake.line}: {mistake.message}"
      BadTable(bad) => bad.wording()
      TooLarge(passed) => "the design passes {passed.limit}"
    }

    fail Failure { trouble: :bad_input, message }
  }
}

fn check(file: cli.File) {
  plan = compile(file, read_source(file))
  Console.print(summary.describe(plan).trim_end())
  for warning in Warnings(plan).lines(plan.design) { Console.print(warning) }
}

fn build(file: cli.File, options: Build) {
  source = read_source(file)
  plan = compile(file, source)
  participants = options.participants else plan.rotation_size
  request = Request { participants, seed: options.seed, max_steps: options.max_steps }
  found = Warnings(plan)
  output.write(options.out.path(), source, plan, request, found) catch e {
    fail match e {
      Stuck(stuck) => Failure {
        trouble: :no_order,
        message: "{stuck.wording()}. Nothing was written.",
      }
      error.Error(problem) => Failure { trouble: :not_saved, message: why_not_saved(problem) }
    }
  }

  Console.print("Wrote {participants.with_noun("trial list", "trial lists")}.")
  if summary.shortfall(plan, participants) is some(warning) { io.print_error(warning) }
  for warning in found.lines(plan.design) { io.print_error(warning) }
}

fn why_not_saved(problem: error.Error) -> Text {
  if problem.code == "exists" {
    return "--out has to be a new or empty folder. Nothing was written."
  }

  "couldn't save the lists: {problem.operator_message()}"
}

fn run(command: Command) {
  match command {
    :check(file) => check(file)
    :build(file, options) => build(file, options)
  }
}

// The library's own words leave out the limit if the number has too many digits to read.
fn reworded(problem: cli.Error) -> cli.Error {
  if problem.reason is not :invalid or problem.name != "--participants" { return problem }
  cli.invalid("trials", "--participants must be at least 1 and at most 1,000,000")
}

fn main() -> u8 {
  command = cli.read<Command>("trials") catch e { return cli.report(reworded(e)) }
  run(command) catch failure {
    return io.report(failure.trouble.exit_code, "trials: {system.unquoted_line(failure.message)}")
  }

  0
}
