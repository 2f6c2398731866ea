// The quantities and the facts about the lab that every node shares.

// The spec gives no ranges. This one keeps the arithmetic exact and makes every run end.
const max_quantity = 1_000_000

// A time on the lab's clock, which starts at 0.
pub type Minute = Int where 0 <= it <= max_quantity
pub type Milliliters = Int where 0 <= it <= max_quantity
pub type Positive = Int where 1 <= it <= max_quantity

// A concentration, in whichever unit the lab uses.
pub type Level = Decimal(3)
pub type Concentration = Level where 0 <= it <= 1_000_000

// Positions in the scenario's lists.
pub type SampleId = distinct Int
pub type InstrumentId = distinct Int

// The solution of known concentration that an instrument measures before and after each group.
pub data Control {
  known: Concentration,
  tolerance: Concentration,
  max_gap: Minute? = none,  // The most minutes between the two controls around a result
}

pub fn Control.passes(self, measured: Level) -> Bool {
  claim result == (-@tolerance <= measured - @known <= @tolerance)

  @known - @tolerance <= measured <= @known + @tolerance
}

// The minute by which the next control has to be done, if there's a limit.
pub fn Control.close_by(self, passed_at: Minute) -> Int? { passed_at + try @max_gap }

pub spec fn Control.allows_gap(self, opened_at: Int, closed_at: Int) -> Bool {
  if @max_gap is some(max_gap) { closed_at - opened_at <= max_gap } else { true }
}

test "a control passes up to its tolerance, on either side" {
  control = Control { known: 10, tolerance: 0.5 }
  expect control.passes(9.5) and control.passes(10.5)
  expect not control.passes(9.499) and not control.passes(10.501)
}
