import ./input { Batch }
import ./intervals

// Sends a thousand numbered batches at tick 7. Returns their fates, and what arrives on each of the
// next twenty ticks.
fn send_many(conditions: Conditions, to: NodeId) -> (List<Fate>, List<List<Size>>) {
  var network = Network(conditions, random.new(1)), fates = List<Fate>()
  for run in 0..1000 {
    message = Message.batch(Batch { run, interval: intervals.everything(), records: [] })
    fates.push(network.send(7, Envelope { from: 0, to, message }))
  }

  in_flight = network.batches_in_flight()
  var arrived = List<List<Size>>()
  for now in 8..28 {
    arrived.push(network.arrivals(now).filter_map(envelope => {
      if envelope.message is :batch(batch) { batch.run } else { none }
    }))
  }

  expect arrived.sum(runs => runs.size) == in_flight and network.batches_in_flight() == 0
  (fates, arrived)
}

test "each message arrives as often as its fate says, late and out of order" {
  (fates, arrived) = send_many(Conditions { loss: 30, duplication: 20, max_delay: 5 }, 1)
  expect 250 < fates.count(fate => fate is :lost) < 350
  expect 100 < fates.count(fate => fate is :duplicated) < 180
  expect arrived[..5].all(runs => not runs.is_sorted())
    and arrived[5..].all(runs => runs.is_empty())
  for run, fate in fates {
    copies = match fate {
      :lost => 0
      :carried => 1
      :duplicated => 2
    }

    expect arrived.sum(runs => runs.count(each_run => each_run == run)) == copies
  }
}

test "a node's messages to itself all arrive once, on the next tick" {
  (fates, arrived) = send_many(Conditions { loss: 99, duplication: 100, max_delay: 5 }, 0)
  expect fates.all(fate => fate is :carried) and arrived[0].size == 1000
}
