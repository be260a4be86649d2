// The example at the top of README.md runs as it's shown there.
import server/scenarios { run_command }
import /src/main { saved, stroop, with_design }

const readme: [u8] = embed "../../README.md"

// The page has these lines together, as an indented sample.
fn is_shown(lines: [Str]) -> Bool {
  readme.contains(lines.map(line => if line == "" { "\n" } else { "    {line}\n" }).join(""))
}

test "README.md shows the example's design, what it prints and its first rows" with scenarios {
  with_design(stroop, () => {
    expect is_shown(saved("s/d").lines()[2..])
    for command in ["check s/d", "build s/d --seed 2027 --out lists"] {
      typed = "$ out/trials " + command.replace("s/d", "examples/stroop.design")
      expect is_shown("{typed}\n{run_command(command).stdout}\n".lines())
    }

    expect is_shown(saved("lists/participant-001.csv").lines()[..5])
  })
}
