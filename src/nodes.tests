import ./dividing { Sample }
import ./fixtures { keys_of, span, two_runs }
import ./holdings { Holding }
import ./intervals { everything }

// Node 0 reads the first run and node 1 the second.
fn node_of(id: NodeId) -> Node {
  job = Job { node_count: 2, record_count: 8 }
  config = Config { job, sample_size: 4, runs_per_tick: 1, max_delay: 2 }
  Node(id, 12, config, two_runs(), random.new(1), 0)
}

fn Node.tick(edit self, now: Size) -> Outbox {
  var outbox = Outbox {}
  @on_tick(now, two_runs(), edit outbox)
  outbox
}

fn Node.deliver(edit self, now: Size, message: Message) -> Outbox {
  var outbox = Outbox {}
  @on_message(now, message, two_runs(), edit outbox)
  outbox
}

// A plan that gives node 1 a single interval.
fn plan_of(number: Size, interval: Interval) -> Message {
  version = Version { is_shared: true, number, author: 0, made_at: 0 }
  pieces: List<Piece> = [Piece { interval, owner: 1 }]
  :plan(Frozen.of(Plan { version, pieces, readers: [0, 1], sample: Sample([], 8) }))
}

fn Node.status_at(edit self, now: Size) -> Message { @tick(now).messages[0].1 }

fn Outbox.batches(self) -> List<Text> {
  @messages.filter_map(((to, message)) => {
    if message is :batch(batch) { "{keys_of(batch.records)} to {to}" } else { none }
  })
}

test "the leader announces a plan once it has every sample" {
  var leader = node_of(0), other = node_of(1)
  expect leader.tick(0).events.is_empty()
  _ = leader.deliver(1, other.status_at(0))
  expect leader.tick(2).events is [:announced(plan)]
    and plan.pieces.map(piece => (piece.interval.start.code.utf8_lossy(), piece.owner))
      == [("", 0), ("e", 1)]
}

test "a node keeps its sample only until it has a plan" {
  var node = node_of(1)
  expect node.status_at(0) is :status(before) and before.sample.size == 4
  _ = node.deliver(1, plan_of(1, everything()))
  expect node.status_at(2) is :status(after) and after.sample.is_empty()
}

test "a plan that arrives after a newer one is ignored" {
  var node = node_of(1)
  _ = node.deliver(1, plan_of(2, span("c", "")))
  _ = node.deliver(2, plan_of(1, everything()))
  expect node.storage.holdings == [Holding(span("c", ""), 2)]
}

test "a shared plan wins over one that a node made alone, even if that is later" {
  var node = node_of(1)
  events = node.tick(18).events
  [:announced(alone)] = events else panic("a node that hears nobody makes a plan")
  _ = node.deliver(19, plan_of(1, span("c", "")))
  _ = node.deliver(20, :plan(alone))
  expect node.storage.holdings == [Holding(span("c", ""), 2)]
}

test "a leader that has lost its plan is sent it" {
  var leader = node_of(0), other = node_of(1)
  _ = other.deliver(1, plan_of(3, everything()))
  expect other.deliver(2, leader.status_at(0)).messages == [(0, plan_of(3, everything()))]
}

test "a batch is sent again after a round trip, until its owner stops asking" {
  var reader = node_of(0), owner = node_of(1)
  _ = reader.deliver(0, plan_of(1, span("c", "")))
  _ = owner.deliver(0, plan_of(1, span("c", "")))
  _ = reader.deliver(1, owner.status_at(0))
  expect reader.tick(1).batches() == ["dfh to 1"]
  expect reader.tick(5).batches().is_empty()

  resent = reader.tick(7)
  expect resent.batches() == ["dfh to 1"]
  expect owner.deliver(8, resent.messages[0].1).events == [:received(:stored)]
  expect owner.finished_piece(span("c", "")) is none
  _ = reader.deliver(9, owner.status_at(8))
  expect reader.tick(13).batches().is_empty()
}
