// Scenarios that have a mistake.
import server/scenarios
import ./labs { Control, Instrument, Lab, Network, Period, Sample, tap, well }

test "a gap that's too short for an instrument exits with 1" with scenarios {
  // The gap is long enough for Alder, and one minute too short for Birch.
  lab = Lab {
    control: Control { max_gap: 9 },
    network: Network { max_delay: 2 },
    instruments: [
      Instrument { name: "Alder", minutes: 2, group_size: 3 },
      Instrument { name: "Birch", group_size: 3 },
    ],
  }

  expect lab.refusal() == "reruns: `max_gap` must be at least 10 for the instrument Birch\n"
}

test "a pause that doesn't end after it begins exits with 1" with scenarios {
  lab = Lab {
    instruments: [Instrument { name: "A", group_size: 4, pauses: [Period { from: 9, until: 9 }] }],
  }

  expect lab.refusal().contains("`until` must be after `from`")
}

test "a sample or an instrument whose name prints as nothing exits with 1" with scenarios {
  (instrument, sample) = each(("A", "\u{3164}"), ("\u{ad} \u{ad}", "tap"))
  lab = Lab {
    instruments: [Instrument { name: instrument }],
    samples: [Sample { ..tap, name: sample, deadline: 500 }],
  }

  expect lab.refusal().contains("can't be blank")
}

test "two samples whose names look alike exit with 1" with scenarios {
  // They differ in how the accent was typed, and by a second space.
  lab = Lab {
    instruments: [Instrument { name: "A" }],
    samples: [Sample { ..tap, name: "caf\u{e9} 1" }, Sample { ..well, name: "cafe\u{301}  1" }],
  }

  expect lab.refusal().contains("twice")
}
