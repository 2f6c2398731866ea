const valid = """
  \{"control": \{"known": 10, "tolerance": 0.5},
   "instruments": [\{"name": "A", "minutes": 2, "ml": 5, "group_size": 3,
     "drifts": [\{"from": 5, "until": 8, "bias": 1.5}, \{"from": 7, "bias": -0.25}],
     "power_cuts": [\{"from": 1, "until": 2}], "outages": [\{"from": 3}],
     "pauses": [\{"from": 4, "until": 6}, \{"from": 9}]}],
   "samples": [\{"name": "tap", "ml": 20, "deadline": 60, "level": 3.2},
               \{"name": "well", "ml": 21, "deadline": 90, "level": 0}]}
  """

fn refusal(source: Str) -> Text {
  _ = parse(source) catch e { return "{e}" }
  "accepted"
}

test "a mistake is refused, with its place" {
  expect refusal(valid.replace(`"ml": 20`, `"ml": 20.5`)).contains("samples[0].ml")
  expect refusal(valid.replace(`"ml": 5`, `"ml": 0`)).contains("instruments[0].ml")
  expect refusal(valid.replace("90", "1000001")).contains("samples[1].deadline")
  expect refusal(valid.replace("60", `60, "arrives": -1`)).contains("samples[0].arrives")
  expect refusal(valid.replace("0.5", `0.5, "max_gap": 1000001`)).contains("control.max_gap")
  expect refusal(valid.replace("0.5", "-0.5")).contains("control.tolerance")
  expect refusal(valid.replace("3.2", "3.2001")).contains("samples[0].level")
  expect refusal(valid.replace("outages", "outage")).contains("outage")
  expect refusal(valid.replace(`"until": 2`, `"until": 1`)).contains("must be after")
  expect refusal(valid.replace(`"until": 6`, `"until": 4`)).contains("instruments[0].pauses[0]")
  expect refusal(valid.replace("tap", " ")).contains("can't be blank")
  expect refusal(valid.replace("tap", "well")) == "the name well is used twice"
  expect refusal(`{"control": {"known": 1, "tolerance": 0}, "instruments": [], "samples": []}`)
    == "there must be at least one instrument"
}

test "a gap that's too short is refused, with the first instrument that it's too short for" {
  var lab = parse(valid)
  lab.network.max_delay = 2
  lab.instruments.push(InstrumentSetup { ..lab.instruments[0], name: "B", minutes: 3 })
  lab.instruments.push(InstrumentSetup { ..lab.instruments[0], name: "C", minutes: 4 })
  gaps: List<Minute> = [0, 7, 8, 11, 12]
  verdicts = gaps.map(max_gap => {
    lab.control.max_gap = max_gap
    refusal(json.encode(lab))
  })

  expect verdicts == [
    "`max_gap` must be at least 8 for the instrument A",
    "`max_gap` must be at least 8 for the instrument A",
    "`max_gap` must be at least 10 for the instrument B",
    "`max_gap` must be at least 12 for the instrument C",
    "accepted",
  ]
}

test "two names that would print alike are refused" {
  expect refusal(valid.replace("well", "tap ")) == `the name "tap " is used twice`
  expect refusal(valid.replace("tap", "caf\u{e9}").replace("well", "cafe\u{301}"))
    .ends_with("is used twice")
}

// Each list has ways to type what a reader of the report sees as one name.
const spellings: List<List<Text>> = [
  ["tap", "tap ", "\u{a0}tap", "t\u{200b}ap", "tap \u{200e}"],
  ["Tap"],
  ["cafe"],
  ["caf\u{e9}", "cafe\u{301}", "cafe\u{200e}\u{301}"],
  ["well 1", "well  1", "well\u{a0}1"],
  ["well1"],
  ["well\t1", "well\n1", "well\u{202e}1"],  // The report replaces each of these with one sign.
]

test "two samples or two instruments are refused just if their names look the same" {
  first = each(0..spellings.size)
  second = each(0..spellings.size)
  for one in spellings[first] {
    for other in spellings[second] {
      var samples = parse(valid), instruments = parse(valid)
      samples.samples[0].name = one
      samples.samples[1].name = other
      instruments.instruments[0].name = one
      instruments.instruments.push(InstrumentSetup { ..instruments.instruments[0], name: other })
      for lab in [samples, instruments] {
        verdict = refusal(json.encode(lab))
        expect if first == second { verdict.ends_with("twice") } else { verdict == "accepted" }
      }
    }
  }
}

fn adds_nothing_to_a_name(text: Str) -> Bool {
  check_unique(["tap", "tap{text}"]) catch _ { return true }
  false
}

test "any one character is a blank name just if it's white space, or is ignored in comparing names" {
  set_time_limit(120s)
  for code in u32(0)..=0x10ffff {
    text = "{Char.of(code) else continue}"
    expect (Name.of(text) is none) == (text.is_blank() or adds_nothing_to_a_name(text))
  }
}

const unseen = ["", " ", "\u{a0}", "\u{ad}", "\u{200b}", "\u{200e}", "\u{3164}", "\u{e0041}"]

test "any mix of spaces and invisible marks is blank, until it has one other sign" {
  padding = each(unseen) + each(unseen)
  for given in ["tap", "A"] {
    expect refusal(valid.replace("\"{given}\"", "\"{padding}\"")).contains("can't be blank")
    for sign in ["x", "\u{2800}", "\u{301}", "\u{202e}"] {
      expect refusal(valid.replace("\"{given}\"", "\"{padding}{sign}{padding}\"")) == "accepted"
    }
  }
}
