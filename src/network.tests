// Sends 1,000 messages at minute 0, and returns how many arrive in each of minutes 0 to 4.
fn deliveries(conditions: Conditions) -> List<Int> {
  var network = Network.new<Int>(conditions, random.new(1))
  for message in 0..1000 { network.send(0, message) }
  List.filled_by(5, now => network.deliver(now).size)
}

test "a perfect network delivers everything in the next minute" {
  expect deliveries(Conditions {}) == [0, 1000, 0, 0, 0]
}

test "messages are lost and repeated as often as asked" {
  expect deliveries(Conditions { loss_percent: 100 }).sum() == 0
  expect deliveries(Conditions { duplicate_percent: 100 }).sum() == 2000
  expect 650 < deliveries(Conditions { loss_percent: 30 }).sum() < 750
}

test "delays go up to the maximum, and no further" {
  counts = deliveries(Conditions { max_delay: 3 })
  expect counts[1..4].all(count => count > 250) and counts[1..4].sum() == 1000
}
