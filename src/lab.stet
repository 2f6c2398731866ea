// The quantities and the facts about the lab that every node shares.

// The spec gives no ranges. This one keeps the arithmetic exact and makes every run end.
const max_quantity = 1_000_000

// A time on the lab's clock, which starts at 0.
pub type Minute = Int where 0 <= it <= max_quantity
pub type Milliliters = Int where 0 <= it <= max_quantity
pub type Positive = Int where 1 <= it <= max_quantity

// A concentration, in whichever unit the lab uses.
pub type Level = Decimal(3)
pub type Concentration = Level where 0 <= it <= 1_000_000

// Positions in the scenario's lists.
pub type SampleId = distinct Int
pub type InstrumentId = distinct Int

// The solution of known concentration that an instrument measures before and after each group.
pub data Control { known: Concentration, tolerance: Concentration }

pub fn Control.passes(self, measured: Level) -> Bool {
  claim result == (-@tolerance <= measured - @known <= @tolerance)

  @known - @tolerance <= measured <= @known + @tolerance
}

test "a control passes up to its tolerance, on either side" {
  control = Control { known: 10, tolerance: 0.5 }
  expect control.passes(9.5) and control.passes(10.5)
  expect not control.passes(9.499) and not control.passes(10.501)
}
