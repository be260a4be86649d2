import cli
import io
import system
import ./parse { parse }
import ./plan { Plan, TooLarge }
import ./summary
import ./tokens { Mistake }

// Expands an experiment's design into a balanced trial list for each participant.
type Command =
  | check(design: cli.File)  // read a design, and say how many participants and trials it takes

Command is cli.Cli

table Trouble | exit_code: u8 {
  bad_input   | 2
}

data Failure { trouble: Trouble, message: Text }

fn load(file: cli.File) -> Plan {
  text = io.read_text(file.path()) catch e { fail Failure { trouble: :bad_input, message: "{e}" } }
  Plan(parse(text)) catch e {
    message = match e {
      Mistake(mistake) => "line {mistake.line}: {mistake.message}"
      TooLarge(_) => "the design has more trials or participants than can be counted"
    }

    fail Failure { trouble: :bad_input, message }
  }
}

fn run(command: Command) {
  match command {
    :check(file) => Console.print(summary.describe(load(file)).trim_end())
  }
}

fn main() -> u8 {
  command = cli.read<Command>("trials") catch e { return cli.report(e) }
  run(command) catch failure {
    return io.report(failure.trouble.exit_code, "trials: {system.unquoted_line(failure.message)}")
  }

  0
}
