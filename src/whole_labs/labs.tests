// A lab for a test to run through the real main. The defaults make an ordinary one, so a test names
// only what's special about its own.
//
// These records follow README.md, and aren't the program's own types. So a test can give a scenario
// that has to be refused, and a field that's none is left out, for the program to fill in.
import json { Json }
import server/scenarios { CommandResult, run_command }
import ../main

pub data Lab {
  control: Control = Control {},
  network: Network? = none,
  patience: Int? = none,
  instruments: List<Instrument>,
  samples: List<Sample> = [tap],
}

Lab is Json

pub type Level = Decimal(3)

pub data Control { known: Int = 10, tolerance: Int = 1, max_gap: Int? = none }
pub data Network { max_delay: Int }

pub data Instrument {
  name: Text,
  minutes: Int = 3,
  ml: Int = 10,
  group_size: Int = 1,
  drifts: List<Drift>? = none,
  power_cuts: List<Period>? = none,
  outages: List<Period>? = none,
  pauses: List<Period>? = none,
}

pub data Drift { from: Int, until: Int? = none, bias: Level }
pub data Period { from: Int, until: Int? = none }

pub data Sample { name: Text, ml: Int = 50, arrives: Int? = none, deadline: Int = 90, level: Level }

pub const tap = Sample { name: "tap", level: 2.5 }
pub const well = Sample { name: "well", level: 6 }
pub const park = Sample { name: "park", level: 1 }
pub const school = Sample { name: "school", level: 3.2 }

pub fn Lab.expect_report(self, report: Str, options: Str = "") {
  scenarios.run(main.main, autostart: false, () => {
    expect run_command("- {options}", input: json.encode(self))
      == CommandResult { stdout: "{report}\n" }
  })
}

// The tool exits with 1 and prints no report. Returns what it says on standard error.
pub fn Lab.refusal(self) -> Text {
  var message = ""
  scenarios.run(main.main, autostart: false, () => {
    refused = run_command("-", input: json.encode(self))
    expect refused.exit_code == 1 and refused.stdout == ""
    message = refused.stderr
  })

  message
}
