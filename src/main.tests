// These tests run the real main on a simulated machine.
import server/scenarios { CommandResult, run_command, start_command }
import ./whole_labs/labs { Control, Instrument, Lab }

const readme: [u8] = embed "../README.md"
const first: [u8] = embed "../examples/first.json"
const first_report: [u8] = embed "../examples/first.txt"
const morning: [u8] = embed "../examples/morning.json"
const morning_report: [u8] = embed "../examples/morning.txt"
const day: [u8] = embed "../examples/day.json"
const day_report: [u8] = embed "../examples/day.txt"

fn with_tool(scene: fn()) {
  scenarios.run(main, autostart: false, files: [("morning", morning.utf8_lossy())], scene)
}

fn is_shown_in_readme(text: Str) -> Bool {
  indented = text.lines().map(line => if line.is_empty() { "" } else { "    {line}" })
  readme.contains("\n\n" + indented.join("\n") + "\n\n")
}

test "the first example runs as README.md shows it" with scenarios {
  expect is_shown_in_readme(first.utf8_lossy()) and is_shown_in_readme(first_report.utf8_lossy())
  with_tool(() => {
    expect run_command("-", input: first.utf8_lossy())
      == CommandResult { stdout: first_report.utf8_lossy() }
  })
}

test "the example's report, from a file or from standard input" with scenarios {
  with_tool(() => {
    expected = CommandResult { stdout: morning_report.utf8_lossy() }
    expect run_command("morning") == expected
    expect run_command("- --seed 1", input: morning.utf8_lossy()) == expected
    expect run_command("morning --seed 2").stdout != expected.stdout
  })
}

test "the example of a day, which lists failed controls only if it's asked to" with scenarios {
  with_tool(() => {
    report = day_report.utf8_lossy()
    expect run_command("- --failed-controls", input: day.utf8_lossy())
      == CommandResult { stdout: report }
    expect run_command("-", input: day.utf8_lossy()).stdout
      == report.cut_text("\nFailed controls").0
  })
}

test "a lab with no samples reports nothing" with scenarios {
  lab = Lab {
    control: Control { known: 1, tolerance: 0 },
    instruments: [Instrument { name: "A", minutes: 1, ml: 1 }],
    samples: [],
  }

  lab.expect_report("Released: 0\n\nReruns: 0\n\nCollect again: 0")
}

test "a name can't add a line to the report" with scenarios {
  input = morning.utf8_lossy().replace("hydrant", `hydrant\nReleased: 1`)
  with_tool(() => {
    expect run_command("-", input: input).stdout.lines().size
      == morning_report.count(b => b == '\n')
  })
}

test "a bad scenario exits with 1, and a bad command line or a missing file with 2" with scenarios {
  with_tool(() => {
    expect run_command("-", input: morning.utf8_lossy().replace("clinic", "school"))
      == CommandResult { exit_code: 1, stderr: "reruns: the name school is used twice\n" }
    expect run_command("x")
      == CommandResult { exit_code: 2, stderr: "reruns: \"x\": no such file or folder\n" }
    expect run_command("").exit_code == 2
  })
}

test "a damaged scenario is refused or runs to its end" (position: u16, new_byte: u8?) {
  var source = copy morning
  index = Int(position) % source.size
  if new_byte is some(byte) { source[index] = byte } else { source.truncate(index) }
  lab = scenario.parse(source) catch _ { return }
  expect report.outcomes(lab, simulation.run(lab, 1).samples).starts_with("Released: ")
}

test "a reader that goes away ends the tool with 141" with scenarios {
  with_tool(() => {
    process = start_command("morning")
    process.close_output()
    expect process.wait_for_exit(1m) == 141
  })
}
