// The simulation, which ticks the nodes' clocks, carries their messages and collects the pieces.
import random
import ./coverage { contents_of }
import ./dividing { NodeId, Piece, intervals_of }
import ./history { History }
import ./input { Input }
import ./intervals { are_in_order }
import ./network { Envelope, Network }
import ./nodes { Config, Node, Outbox }
import ./plans { Job, Plan }
import ./records { Record }
import ./setups { Setup, ticks_per_share }
import ./storage
import ./totals { NodeTotals, Totals }

pub data SortedPiece { owner: NodeId, records: List<Record> }

pub type Action = sat_out | crashed | restarted | overflowed | announced(Frozen<Plan>)

pub data Milestone { tick: Size, node: NodeId, action: Action }

pub spec fn has_no_overlaps(timeline: [Milestone]) -> Bool {
  every milestone in timeline {
    if milestone.action is :announced(plan) { are_in_order(intervals_of(plan.pieces)) }
  }
}

pub data Outcome {
  pieces: List<SortedPiece>,
  totals: Totals,
  timeline: List<Milestone>,
  ticks: Size,
}

pub fn Outcome.held_by(self, id: NodeId) -> Int {
  @pieces.sum(piece => if piece.owner == id { piece.records.size } else { 0 })
}

type Cluster {
  setup: Setup,
  config: Config,
  rng: random.Rng,
  nodes: List<Node?>,  // A node is none while it's down, or if it sits out.
  network: Network,
  totals: Totals,
  timeline: List<Milestone> = [],
  now: Size = 0,
  pieces: List<SortedPiece>? = none,
  past: ProofOnly<History> = proof_only(History { pieces: SpecMap() }),
}
  claim @nodes.size == @setup.capacities.size and @totals.keeps_within(@setup.capacities)
  claim every id, slot in @nodes {
    if slot is some(node) {
      node.id == id and node.storage.capacity == @setup.capacities[id]
    }
  }
  claim every method { @setup == old @setup }

// What stays true throughout a sort, whatever fails. Every node, and every message on the way,
// agrees with the input and with the plans announced so far, and what has come out is right.
spec fn Cluster.is_sound(self, source: Input) -> Bool {
  @config.job.record_count == source.contents().size
    and (every slot in @nodes {
      if slot is some(node) { node.agrees_with(@past, source) }
    })
    and (every envelope: Envelope {
      if @network.carries(envelope) { envelope.message.agrees_with(@past, source) }
    })
    and has_no_overlaps(@timeline)
    and if @pieces is some(pieces) {
      pieces.flat_map(piece => piece.records) == source.contents().sorted()
    }
}

// Sorts the input. A node that can't hold a run sits out, and the others take it to have crashed.
pub fn sort(source: Input, setup: Setup) -> Outcome {
  // An empty input is never refused for lack of room, so it could wait on nodes that all sit out.
  require source.record_count() > 0 or setup.capacities.all(capacity => capacity >= source.run_size)
  claim if succeeds {
    result.pieces.flat_map(piece => piece.records) == source.contents().sorted()
  }

  claim if succeeds { has_no_overlaps(result.timeline) }
  claim if succeeds { result.totals.keeps_within(setup.capacities) }

  // A sort is only refused if the survivors lack room. That it otherwise ends is only tested.
  claim if setup.has_room_for(source) { never fails }
  claim if succeeds {
    setup.room_at(result.ticks - 1, source.run_size) >= source.contents().size
  }

  // A node gets records from the input only through its storage, apart from its one sample of keys.
  claim never uses input.Input.stored_run except [storage.Storage.read_run, input.Input.sample]
  claim never uses input.Input.sample except [Node.new]

  var cluster = Cluster(source, setup)
  while cluster.pieces is none {
    // This holds on every tick, and the claims on the pieces and the plans follow from it.
    invariant cluster.is_sound(source) and cluster.past.is_before(cluster.now, 0)

    if setup.hopeless(source, cluster.now) is some(failure) { fail failure }
    cluster.step(source)
  }

  pieces = take cluster.pieces else never
  totals = Totals { ..cluster.totals, batches_in_flight: cluster.network.batches_in_flight() }
  Outcome { pieces, totals, timeline: cluster.timeline, ticks: cluster.now }
}

fn Cluster.new(source: Input, setup: Setup) -> Cluster {
  claim result.is_sound(source) and result.past.is_before(0, 0)

  node_count = setup.capacities.size
  config = Config {
    job: Job { node_count, record_count: source.record_count() },
    sample_size: setup.sample_size,
    runs_per_tick: source.run_count().ceil_div(node_count * ticks_per_share),
    max_delay: setup.conditions.max_delay,
  }

  Cluster {
    setup,
    config,
    rng: random.stream(setup.seed, 0),
    nodes: List.filled(node_count, none),
    network: Network(setup.conditions, random.stream(setup.seed, 1)),
    totals: Totals { nodes: setup.capacities.map(capacity => NodeTotals { capacity }) },
  }
}

fn Cluster.step(edit self, source: Input) {
  proved require @is_sound(source) and @past.is_before(@now, 0)
  claim @is_sound(source) and @past.is_before(@now, 0) and @now == old @now + 1

  // A node only crashes between steps, so the totals have each peak before it can be lost.
  claim every id, slot in @nodes {
    @totals.peaks()[id] == max((old @totals).peaks()[id], slot?.storage.peak else 0)
  }

  for id in 0..@nodes.size { @start_or_stop(id, source) }

  for envelope in @network.arrivals(@now) {
    // A peak that's reached here is counted on the node's tick.
    invariant @totals.peaks() == (old @totals).peaks()

    @deliver(envelope, source)
  }

  for id in 0..@nodes.size {
    // The nodes take turns, so no two plans are ever made by the same node on the same tick.
    invariant @is_sound(source) and @past.is_before(@now, id)

    // The nodes that have had their tick have had their peaks counted.
    invariant every other, slot in @nodes {
      @totals.peaks()[other]
        == max((old @totals).peaks()[other], if other < id { slot?.storage.peak else 0 } else { 0 })
    }

    @tick(id, source)
  }

  @now += 1
}

fn Cluster.note(edit self, node: NodeId, take action: Action) {
  @timeline.push(Milestone { tick: @now, node, action })
}

fn Cluster.start_or_stop(edit self, id: NodeId, source: Input) {
  proved require @is_sound(source)
  claim @is_sound(source)

  if @setup.capacities[id] < source.run_size {
    if @now == 0 { @note(id, :sat_out) }
  } else if @setup.outages.is_down(id, @now) {
    if @now == 0 or @nodes[id] is not none { @note(id, :crashed) }
    @nodes[id] = none
  } else if @nodes[id] is none {
    if @now > 0 { @note(id, :restarted) }
    @nodes[id] = Node(id, @setup.capacities[id], @config, source, random.new(@rng.next()), @now)
  }
}

fn Cluster.is_cut_off(self, id: NodeId) -> Bool { @setup.outages.is_cut_off(id, @now) }

fn Cluster.deliver(edit self, envelope: Envelope, source: Input) {
  proved require @is_sound(source) and envelope.message.agrees_with(@past, source)
  claim @is_sound(source) and @totals.peaks() == (old @totals).peaks()

  is_blocked =
    envelope.from != envelope.to and (@is_cut_off(envelope.from) or @is_cut_off(envelope.to))
  if not is_blocked and edit @nodes[envelope.to] is some(node) {
    var outbox = Outbox {}
    node.on_message(@now, envelope.message, source, edit outbox)
    @totals.count_records_received(envelope)
    @dispatch(envelope.to, outbox)
  } else {
    @totals.traffic_of(envelope.message).undeliverable += 1
  }
}

fn Cluster.tick(edit self, id: NodeId, source: Input) {
  proved require @is_sound(source) and @past.is_before(@now, id)
  claim @is_sound(source) and @past.is_before(@now, id + 1)
  claim every other, slot in @nodes {
    if other == id {
      @totals.peaks()[id] == max((old @totals).peaks()[id], slot?.storage.peak else 0)
    } else {
      @totals.peaks()[other] == (old @totals).peaks()[other]
        and slot?.storage.peak == (old @nodes)[other]?.storage.peak
    }
  }

  edit node = @nodes[id] else return
  var outbox = Outbox {}
  node.on_tick(@now, source, edit outbox)
  @past = proof_only(if node.plan is some(plan) { @past.with_plan(plan.value) } else { @past })
  proof nodes.agreement_lasts(old @past, @past, source)
  @totals.nodes[id].peak = max(@totals.nodes[id].peak, node.storage.peak)
  @dispatch(id, outbox)
}

fn Cluster.dispatch(edit self, from: NodeId, take outbox: Outbox) {
  claim @totals.peaks() == (old @totals).peaks()
  claim every source: Input {
    if (old self).is_sound(source) and outbox.agrees_with(old @past, source) { @is_sound(source) }
  }

  for (to, message) in take outbox.messages {
    envelope = Envelope { from, to, message }
    @totals.count_records_sent(envelope)
    edit traffic = @totals.traffic_of(envelope.message)
    traffic.count(@network.send(@now, envelope))
  }

  for event in outbox.events {
    match event {
      :announced(plan) => {
        @totals.plans += 1
        @note(from, :announced(plan))
      }
      :received(receipt) => {
        @totals.receipts.increment(receipt)
        if receipt is :overflowed { @note(from, :overflowed) }
      }
      :finished(pieces) => if @pieces is none { @pieces = @collect(pieces) }
    }
  }
}

// Fetches the pieces from their owners. The leader's news may be old, so an owner may have
// crashed or lost its piece since, and then the sort has to go on.
fn Cluster.collect(self, pieces: [Piece]) -> List<SortedPiece>? {
  claim every source: Input {
    if @is_sound(source) and result is some(found) {
      found.flat_map(piece => piece.records) == contents_of(pieces, source)
    }
  }

  var collected = List<SortedPiece>()
  for piece in pieces {
    if @is_cut_off(piece.owner) { return none }
    records = try @nodes[piece.owner]?.finished_piece(piece.interval)
    if not records.is_empty() { collected.push(SortedPiece { owner: piece.owner, records }) }
  }

  collected
}
