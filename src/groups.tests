// Returns the positions of the deadlines that an instrument takes at minute 10.
fn group_of(deadlines: [Int], close_by: Int? = none) -> List<Int> {
  tickets =
    List.filled_by(deadlines.size, at => Ticket { sample: SampleId(at), finish_by: deadlines[at] })
  Capability { minutes: 5, ml: 1, group_size: 3 }.form_group(10, tickets, close_by)
    .map(ticket => Int(ticket.sample))
}

test "a group is in deadline order, with ties in the order given" {
  expect group_of([90, 50, 70, 50]) == [1, 3, 2]
  expect group_of([]) == []
}

test "a sample needs time for itself and for the closing control" {
  expect group_of([20]) == [0]
  expect group_of([19]) == []
  expect group_of([19, -5, 90]) == [2]
}

test "a group is no longer than its most urgent sample allows" {
  expect group_of([90, 90, 24]) == [2]
  expect group_of([90, 90, 25]) == [2, 0]
  expect group_of([90, 90, 30]) == [2, 0, 1]
}

test "a group is cut to what fits before its closing control is due, keeping the most urgent" {
  expect group_of([90, 50, 70], close_by: 30) == [1, 2, 0]
  expect group_of([90, 50, 70], close_by: 29) == [1, 2]
  expect group_of([90, 50, 70], close_by: 20) == [1]
  expect group_of([90, 50, 70], close_by: 19) == []
  expect group_of([90, 50, 70], close_by: 0) == []
  expect group_of([90, 24, 70], close_by: 30) == [1]
}
