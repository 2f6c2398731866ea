// How samples are formed into a group. The desk uses this to plan an offer, and the instrument uses
// it again when the offer arrives, which may be later than planned.
import ./lab { Positive, SampleId }

// What an instrument can do. A control takes as long as a sample.
pub data Capability { minutes: Positive, ml: Positive, group_size: Positive }

// A sample on offer. The control that closes its group has to be done by `finish_by`.
pub data Ticket { sample: SampleId, finish_by: Int }

// The last minute that leaves time for one sample and the closing control.
pub fn Capability.last_start(self, finish_by: Int) -> Int { finish_by - 2 * @minutes }

// One sample and the closing control would be done by `close_by`, if there's such a limit.
pub fn Capability.has_room(self, start: Int, close_by: Int?) -> Bool {
  start <= @last_start(close_by else return true)
}

// Takes the most urgent tickets that can still be met, and as many as leave all of them in time and
// have the closing control done by `close_by`.
pub fn Capability.form_group(self, start: Int, tickets: [Ticket], close_by: Int?) -> List<Ticket> {
  claim result.size <= @group_size
  claim if result.size > 0 and close_by is some(limit) {
    start + (result.size + 1) * @minutes <= limit
  }

  claim every ticket in result {
    tickets.has(ticket) and start + (result.size + 1) * @minutes <= ticket.finish_by
  }

  // The group is in deadline order, and passes over no more urgent ticket that could be met.
  claim every index in 1..result.size { result[index - 1].finish_by <= result[index].finish_by }
  claim every ticket in tickets {
    if start + 2 * @minutes <= ticket.finish_by
        and @has_room(start, close_by)
        and not result.has(ticket) {
      result.size > 0 and every chosen in result { chosen.finish_by <= ticket.finish_by }
    }
  }

  if not @has_room(start, close_by) { return [] }
  var group = tickets.filter(ticket => start <= @last_start(ticket.finish_by))
  group.sort_by_int(ticket => ticket.finish_by)
  most_urgent = group.first() else return []
  finish_by = min(most_urgent.finish_by, close_by else most_urgent.finish_by)
  room = (finish_by - start) / @minutes - 1
  group.truncate(min(room, @group_size))
  group
}
