// These tests run the real main on a simulated machine.
import server/scenarios { CommandResult, run_command, start_command }

const morning: [u8] = embed "../examples/morning.json"
const morning_report: [u8] = embed "../examples/morning.txt"
const day: [u8] = embed "../examples/day.json"
const day_report: [u8] = embed "../examples/day.txt"

fn with_tool(scene: fn()) {
  scenarios.run(main, autostart: false, files: [("morning", morning.utf8_lossy())], scene)
}

test "the example's report, from a file or from standard input" with scenarios {
  with_tool(() => {
    expected = CommandResult { stdout: morning_report.utf8_lossy() }
    expect run_command("morning") == expected
    expect run_command("- --seed 1", input: morning.utf8_lossy()) == expected
    expect run_command("morning --seed 2").stdout != expected.stdout
  })
}

test "the example of a day, which lists failed controls only if it's asked to" with scenarios {
  with_tool(() => {
    report = day_report.utf8_lossy()
    expect run_command("- --failed-controls", input: day.utf8_lossy())
      == CommandResult { stdout: report }
    expect run_command("-", input: day.utf8_lossy()).stdout
      == report.cut_text("\nFailed controls").0
  })
}

test "a lab with no samples reports nothing" with scenarios {
  input = `{"control": {"known": 1, "tolerance": 0}, "samples": [], `
    + `"instruments": [{"name": "A", "minutes": 1, "ml": 1, "group_size": 1}]}`
  with_tool(() => {
    expect run_command("-", input: input)
      == CommandResult { stdout: "Released: 0\n\nReruns: 0\n\nCollect again: 0\n" }
  })
}

test "a name can't add a line to the report" with scenarios {
  input = morning.utf8_lossy().replace("hydrant", `hydrant\nReleased: 1`)
  with_tool(() => {
    expect run_command("-", input: input).stdout.lines().size
      == morning_report.count(b => b == '\n')
  })
}

test "a bad scenario exits with 1, and a bad command line or a missing file with 2" with scenarios {
  with_tool(() => {
    expect run_command("-", input: morning.utf8_lossy().replace("clinic", "school"))
      == CommandResult { exit_code: 1, stderr: "reruns: the name school is used twice\n" }
    expect run_command("x")
      == CommandResult { exit_code: 2, stderr: "reruns: \"x\": no such file or folder\n" }
    expect run_command("").exit_code == 2
  })
}

test "a gap that's too short for an instrument exits with 1" with scenarios {
  input = `{"control": {"known": 10, "tolerance": 1, "max_gap": 9}, "network": {"max_delay": 2}, `
    + `"instruments": [{"name": "Alder", "minutes": 2, "ml": 10, "group_size": 3}, `
    + `{"name": "Birch", "minutes": 3, "ml": 10, "group_size": 3}], `
    + `"samples": [{"name": "tap", "ml": 50, "deadline": 90, "level": 2.5}]}`
  with_tool(() => {
    expect run_command("-", input: input) == CommandResult {
      exit_code: 1,
      stderr: "reruns: `max_gap` must be at least 10 for the instrument Birch\n",
    }
  })
}

test "a pause that doesn't end after it begins exits with 1" with scenarios {
  input = `{"control": {"known": 10, "tolerance": 1}, "instruments": [{"name": "A", "minutes": 3, `
    + `"ml": 10, "group_size": 4, "pauses": [{"from": 9, "until": 9}]}], `
    + `"samples": [{"name": "tap", "ml": 50, "deadline": 90, "level": 2.5}]}`
  with_tool(() => {
    refused = run_command("-", input: input)
    expect refused.exit_code == 1 and refused.stdout == ""
    expect refused.stderr.contains("`until` must be after `from`")
  })
}

test "a sample or an instrument whose name prints as nothing exits with 1" with scenarios {
  (instrument, sample) = each(("A", `\u3164`), (`\u00ad \u00ad`, "tap"))
  input = `{"control": {"known": 10, "tolerance": 1}, "instruments": [{"name": "`
    + instrument
    + `", "minutes": 3, "ml": 10, "group_size": 1}], "samples": [{"name": "`
    + sample
    + `", "ml": 50, "deadline": 500, "level": 2.5}]}`
  with_tool(() => {
    refused = run_command("-", input: input)
    expect refused.exit_code == 1 and refused.stdout == ""
    expect refused.stderr.contains("can't be blank")
  })
}

test "a damaged scenario is refused or runs to its end" (position: u16, new_byte: u8?) {
  var source = copy morning
  index = Int(position) % source.size
  if new_byte is some(byte) { source[index] = byte } else { source.truncate(index) }
  lab = scenario.parse(source) catch _ { return }
  expect report.outcomes(lab, simulation.run(lab, 1).samples).starts_with("Released: ")
}

test "a reader that goes away ends the tool with 141" with scenarios {
  with_tool(() => {
    process = start_command("morning")
    process.close_output()
    expect process.wait_for_exit(1m) == 141
  })
}
