// The command's input: a lab, its samples, and the faults that the simulation will inflict on it.
import json { Json }
import unicode
import ./groups { Capability }
import ./lab { Concentration, Control, Level, Milliliters, Minute, Positive }
import ./network { Conditions }

// A name of just tabs or line breaks is blank too, though the report would print a sign for each.
pub type Name = Text where not it.is_blank() and not appearance(it).is_empty(), "can't be blank"
pub type Bias = Level where -1_000_000 <= it <= 1_000_000

// A fault lasts from the minute `from` to the one before `until`, or else for good.
pub data Period { from: Minute, until: Minute? = none }
  where ends_after(from, until), "`until` must be after `from`"

pub data Drift { from: Minute, until: Minute? = none, bias: Bias }
  where ends_after(from, until), "`until` must be after `from`"

fn ends_after(from: Minute, until: Minute?) -> Bool { (until else return true) > from }

spec fn is_during(now: Minute, from: Minute, until: Minute?) -> Bool {
  from <= now and ends_after(now, until)
}

pub data InstrumentSetup {
  name: Name,
  minutes: Positive,
  ml: Positive,
  group_size: Positive,
  drifts: List<Drift> = [],
  power_cuts: List<Period> = [],
  outages: List<Period> = [],  // It keeps working, but the network doesn't reach it.
  pauses: List<Period> = [],   // It does nothing, and then carries on where it left off.
}

// `level` is what's really in the water, which only a measurement reveals.
pub data SampleSetup {
  name: Name,
  ml: Milliliters,
  arrives: Minute = 0,
  deadline: Minute,
  level: Concentration,
}

pub data Scenario {
  control: Control,
  instruments: List<InstrumentSetup>,
  samples: List<SampleSetup>,
  network: Conditions = Conditions {},
  patience: Minute = 10,
}

pub Scenario is Json

pub type Invalid = no_instruments | repeated_name(Text) | short_gap(name: Text, needed: Int)

Invalid is Shown {
  fn text(self) -> LogLine {
    match self {
      :no_instruments => "there must be at least one instrument"
      :repeated_name(name) => "the name {name} is used twice"
      :short_gap(name, needed) => "`max_gap` must be at least {needed} for the instrument {name}"
    }
  }
}

pub fn parse(source: [u8]) -> Scenario {
  scenario = json.decode_strict<Scenario>(source)
  if scenario.instruments.is_empty() { fail Invalid.no_instruments }
  check_unique(scenario.instruments.map(instrument => instrument.name))
  check_unique(scenario.samples.map(sample => sample.name))
  check_gap(scenario)
  scenario
}

// After a control, the desk has to hear of it, and its offer has to get back, with time left for
// one sample and the closing control.
fn check_gap(scenario: Scenario) {
  max_gap = scenario.control.max_gap else return
  for setup in scenario.instruments {
    needed = 2 * setup.minutes + 2 * scenario.network.max_delay
    if max_gap < needed { fail Invalid.short_gap(setup.name, needed) }
  }
}

fn check_unique(names: [Name]) {
  var seen = Set<Text>()
  for name in names {
    if not seen.add(appearance(name)) { fail Invalid.repeated_name(name) }
  }
}

// What a reader sees of a name in the report's tables.
fn appearance(name: Str) -> Text {
  var visible = ""
  for char in unicode.format_table([[name]], []).chars {
    if not unicode.is_default_ignorable(char) { visible.push_char(char) }
  }

  unicode.nfc(unicode.words(visible).join(" "))
}

pub fn InstrumentSetup.capability(self) -> Capability {
  Capability { minutes: @minutes, ml: @ml, group_size: @group_size }
}

// What the faults mean, in the words that claims use. A run follows them in faults.stet.
pub spec fn InstrumentSetup.has_power(self, now: Minute) -> Bool {
  not @power_cuts.any(cut => is_during(now, cut.from, cut.until))
}

pub spec fn InstrumentSetup.is_paused(self, now: Minute) -> Bool {
  @pauses.any(pause => is_during(now, pause.from, pause.until))
}

// It has been without power since the last minute in which it worked.
pub spec fn InstrumentSetup.needs_restart(self, now: Minute) -> Bool {
  any cut in 0..now {
    not @has_power(cut) and every minute in cut + 1..now { @is_paused(minute) }
  }
}

pub spec fn InstrumentSetup.is_reachable(self, now: Minute) -> Bool {
  not @outages.any(outage => is_during(now, outage.from, outage.until))
}

// In thousandths. Drifts that overlap add up.
pub spec fn InstrumentSetup.bias_units(self, now: Minute) -> Int {
  @drifts.sum(drift => if is_during(now, drift.from, drift.until) { drift.bias.units } else { 0 })
}
