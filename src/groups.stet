// How samples are formed into a group. The desk uses this to plan an offer, and the instrument uses
// it again when the offer arrives, which may be later than planned.
import ./lab { Positive, SampleId }

// What an instrument can do. A control takes as long as a sample.
pub data Capability { minutes: Positive, ml: Positive, group_size: Positive }

// A sample on offer. The control that closes its group has to be done by `finish_by`.
pub data Ticket { sample: SampleId, finish_by: Int }

// The last minute that leaves time for one sample and the closing control.
pub fn Capability.last_start(self, finish_by: Int) -> Int { finish_by - 2 * @minutes }

// Takes the most urgent tickets that can still be met, and as many as leave all of them in time.
pub fn Capability.form_group(self, start: Int, tickets: [Ticket]) -> List<Ticket> {
  claim result.size <= @group_size
  claim every ticket in result {
    tickets.has(ticket) and start + (result.size + 1) * @minutes <= ticket.finish_by
  }

  // The group is in deadline order, and passes over no more urgent ticket that could be met.
  claim every index in 1..result.size { result[index - 1].finish_by <= result[index].finish_by }
  claim every ticket in tickets {
    if start + 2 * @minutes <= ticket.finish_by and not result.has(ticket) {
      result.size > 0 and every chosen in result { chosen.finish_by <= ticket.finish_by }
    }
  }

  var group = tickets.filter(ticket => start <= @last_start(ticket.finish_by))
  group.sort_by(ticket => ticket.finish_by)
  most_urgent = group.first() else return []
  room = (most_urgent.finish_by - start) / @minutes - 1
  group.truncate(min(room, @group_size))
  group
}
