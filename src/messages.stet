// What the desk and the instruments tell each other. Any message may be lost, delayed or repeated.
import ./entries { Entry }
import ./groups { Ticket }
import ./lab { InstrumentId, SampleId }

// An offer is good only while `entry_number` is the next number in the instrument's log. So it
// can't be taken twice, and whatever entry gets that number tells the desk what became of it.
pub data Offer { entry_number: Size, tickets: List<Ticket> }

pub spec fn Offer.sample_ids(self) -> [SampleId] { @tickets.map(ticket => ticket.sample) }

pub type ToInstrument =
  | offer(Offer)
  | acknowledge(next_number: Size)  // The desk has every entry before this one.

pub type ToDesk =
  | entry(Entry)
  | ready(next_number: Size)  // The instrument is idle, and its last control passed.

// A message on its way to or from an instrument. The other end is always the desk.
pub data Envelope<Message> { instrument: InstrumentId, message: Message }
