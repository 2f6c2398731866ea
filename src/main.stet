import cli
import io
import ./report
import ./scenario
import ./simulation

// Simulates a water testing lab, and lists the results that are released, the reruns, and the
// samples that must be collected again.
data Options {
  scenario: cli.FileOrDash,  // a JSON file, or - for standard input
  seed: Int = 1,             // chooses which messages the network loses, repeats and delays
  failed_controls: Bool,     // also list each series of failed controls
}

Options is cli.Cli { scenario as "SCENARIO" }

fn main() -> u8 {
  options = cli.read<Options>("reruns") catch e { return cli.report(e) }
  source = io.reader_or_stdin(options.scenario.path()).read_all() catch e {
    return io.report(2, "reruns: {e}")
  }

  lab = scenario.parse(source) catch e { return io.report(1, "reruns: {e}") }
  history = simulation.run(lab, options.seed)
  var output = report.outcomes(lab, history.samples)
  if options.failed_controls { output += "\n" + report.failed_controls(lab, history) }
  io.with_stdout(print => print(output)) catch e {
    return io.report(3, "reruns: the output is incomplete: {e}")
  }

  0
}
