// The simulation, which ticks the nodes' clocks, carries their messages and collects the pieces.
import random
import ./dividing { NodeId, Piece }
import ./input { Input }
import ./network { Conditions, Envelope, Network }
import ./nodes { Config, Node, Outbox }
import ./plans { Job }
import ./records { Record }
import ./totals { NodeTotals, Totals }

// Whatever the input's size, a node reads its share in this many ticks at most.
pub const ticks_per_share = 100

pub type Capacities = List<Size> where not it.is_empty()

pub data Setup { capacities: Capacities, sample_size: Size, conditions: Conditions, seed: Int }

pub data SortedPiece { owner: NodeId, records: List<Record> }

pub data Outcome { pieces: List<SortedPiece>, totals: Totals, ticks: Size }

pub data NoRoom { room: Size }

type Cluster {
  nodes: List<Node>,
  network: Network,
  totals: Totals,
  now: Size = 0,
  pieces: List<SortedPiece>? = none,
}

// Sorts the input. Each node has to be able to hold a run.
pub fn sort(source: Input, setup: Setup) -> Outcome {
  require setup.capacities.all(capacity => capacity >= source.run_size)
  claim if succeeds {
    result.pieces.flat_map(piece => piece.records) == source.records.sorted()
  }

  room = setup.capacities.sum(capacity => i128(capacity - source.run_size))
  if room < source.records.size { fail NoRoom { room: Size(room) } }

  var cluster = Cluster(source, setup)
  while cluster.pieces is none { cluster.step(source) }
  pieces = take cluster.pieces else never

  // No node could afford this check, but the simulation can.
  if pieces.flat_map(piece => piece.records) != source.records.sorted() {
    panic("the pieces aren't the sorted input")
  }

  totals = Totals { ..cluster.totals, batches_in_flight: cluster.network.batches_in_flight() }
  Outcome { pieces, totals, ticks: cluster.now }
}

fn Cluster.new(source: Input, setup: Setup) -> Cluster {
  node_count = setup.capacities.size
  config = Config {
    job: Job { node_count, record_count: source.records.size },
    sample_size: setup.sample_size,
    runs_per_tick: source.run_count().ceil_div(node_count * ticks_per_share),
    max_delay: setup.conditions.max_delay,
  }

  var rng = random.new(setup.seed), started = List<Node>()
  for id, capacity in setup.capacities {
    started.push(Node(id, capacity, config, source, random.new(rng.next()), 0))
  }

  Cluster {
    nodes: started,
    network: Network(setup.conditions, rng),
    totals: Totals { nodes: setup.capacities.map(capacity => NodeTotals { capacity }) },
  }
}

fn Cluster.step(edit self, source: Input) {
  for envelope in @network.arrivals(@now) {
    var outbox = Outbox {}
    @totals.count_records_received(envelope)
    @nodes[envelope.to].on_message(@now, envelope.message, source, edit outbox)
    @dispatch(envelope.to, outbox)
  }

  for id in 0..@nodes.size {
    var outbox = Outbox {}
    @nodes[id].on_tick(@now, source, edit outbox)
    @totals.nodes[id].peak = @nodes[id].storage.peak
    @dispatch(id, outbox)
  }

  @now += 1
}

fn Cluster.dispatch(edit self, from: NodeId, take outbox: Outbox) {
  for (to, message) in take outbox.messages {
    envelope = Envelope { from, to, message }
    @totals.count_records_sent(envelope)
    edit traffic = if envelope.message is :batch(_) { @totals.batches } else { @totals.control }
    traffic.count(@network.send(@now, envelope))
  }

  for event in outbox.events {
    match event {
      :announced(_) => @totals.plans += 1
      :received(receipt) => @totals.receipts.increment(receipt)
      :finished(pieces) => if @pieces is none { @pieces = @collect(pieces) }
    }
  }
}

// Fetches the pieces from their owners. The leader's news may be old, so an owner may no longer
// have its piece, and then the sort has to go on.
fn Cluster.collect(self, pieces: [Piece]) -> List<SortedPiece>? {
  var collected = List<SortedPiece>()
  for piece in pieces {
    records = try @nodes[piece.owner].finished_piece(piece.interval)
    if not records.is_empty() { collected.push(SortedPiece { owner: piece.owner, records }) }
  }

  collected
}
