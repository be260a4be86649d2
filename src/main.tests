// These tests run the real main on a simulated machine.
import server/scenarios { CommandResult, run_command }

const stroop: [u8] = embed "../examples/stroop.design"

// The design is in the file d.
fn with_design(design: [u8], scene: fn()) {
  scenarios.run(main, autostart: false, files: [("d", design)], scene)
}

fn refused(exit_code: u8, message: Str) -> CommandResult {
  CommandResult { exit_code, stderr: "trials: {message}\n" }
}

test "check gives the size of a design" with scenarios {
  with_design(stroop, () => {
    expect run_command("check d") == CommandResult {
      stdout: """
        Full rotation: 12 participants (2 groups x 3 item lists x 2 block orders)
        Blocks for each participant: 2
        Trials for each participant: 24

        """,
    }
  })
}

test "check gives a range if the groups differ" with scenarios {
  with_design("between g: p, q\nwithin w in g = p: a\nwithin w in g = q: a, b, c", () => {
    expect run_command("check d").stdout.ends_with("Trials for each participant: 1 to 3\n")
  })
}

test "a design that can't be read" with scenarios {
  with_design("within a: x\nblocks by b", () => {
    expect run_command("check d") == refused(2, "line 2: no factor named 'b' has been declared")
    expect run_command("check x") == refused(2, "\"x\": no such file or folder")
  })
}
