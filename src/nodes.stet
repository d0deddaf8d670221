// The rules that every node follows. A node knows only its own state and what it's been sent, and
// it acts only when its clock ticks or a message arrives.
import random
import ./coverage { contents_of }
import ./dividing { NodeId, Piece, intervals_of }
import ./history { History }
import ./holdings
import ./input { Batch, Input }
import ./intervals { Interval, Point, are_apart, are_in_order }
import ./peers { Peers }
import ./plans { Job, Plan, Progress, Status, Version }
import ./records { Record }
import ./storage { Receipt, Storage }

pub type Message = status(Frozen<Status>) | plan(Frozen<Plan>) | batch(Batch)

// What a node reports to whoever started the sort.
pub type Event = announced(Frozen<Plan>) | received(Receipt) | finished(List<Piece>)

pub data Outbox { messages: List<(NodeId, Message)> = [], events: List<Event> = [] }

spec fn Message.is_batch_from(self, source: Input) -> Bool {
  self is :batch(batch) and batch.is_true_to(source) and batch.records.size <= source.run_size
}

pub spec fn Message.agrees_with(self, past: History, source: Input) -> Bool {
  match self {
    :status(status) => past.allows_status(status.value, source)
    :plan(plan) => past.allows_plan(plan.value)
    :batch(_) => @is_batch_from(source)
  }
}

pub spec fn Event.is_right_for(self, source: Input) -> Bool {
  match self {
    :announced(plan) => are_in_order(intervals_of(plan.pieces))
    :received(_) => true
    :finished(pieces) => contents_of(pieces, source) == source.contents().sorted()
  }
}

pub spec fn Outbox.agrees_with(self, past: History, source: Input) -> Bool {
  (every sent in @messages { sent.1.agrees_with(past, source) })
    and every event in @events { event.is_right_for(source) }
}

// True if each batch that has been added since `earlier` was cut from the input.
spec fn Outbox.adds_no_false_batch(self, earlier: Outbox, source: Input) -> Bool {
  every sent in @messages {
    sent.1 is not :batch(_) or earlier.messages.has(sent) or sent.1.is_batch_from(source)
  }
}

// The longest that a message can take, in ticks.
pub type Delay = u16 where it >= 1

// What every node is told when it starts.
pub data Config { job: Job, sample_size: Size, runs_per_tick: Size, max_delay: Delay }

fn Config.heartbeat(self) -> Size { @max_delay }
fn Config.patience(self) -> Size { 8 * @heartbeat() }

// Long enough for a batch to arrive, and for the next status to come back without asking for it.
fn Config.round_trip(self) -> Size { 2 * Int(@max_delay) + @heartbeat() }

// A run that this node is to read for whoever asks, though not again before `due_at`.
type Duty { run: Size, due_at: Size = 0 }

pub type Node {
  pub readonly id: NodeId,
  config: Config,
  started_at: Size,
  pub readonly storage: Storage,
  peers: Peers,
  sample: List<Point>,
  pub readonly plan: Frozen<Plan>? = none,
  duties: List<Duty> = [],
  next_duty: Size = 0,
  // No run is both due and asked for before this tick. With none, that takes a new request or plan.
  next_reading: Size? = 0,
  rng: random.Rng,
}
  claim every method { @id == old @id and @config == old @config }
  // A node never swaps its storage for a larger one, or for one that has forgotten its peak.
  claim every method {
    @storage.capacity == old @storage.capacity
      and @storage.room == old @storage.room
      and @storage.peak >= old @storage.peak
  }

// True if the node's plan, its holdings and all that it has heard could have come from `past`.
pub spec fn Node.agrees_with(self, past: History, source: Input) -> Bool {
  @config.job.record_count == source.contents().size
    and @storage.has_space_for(source.run_size)
    and @storage.is_true_to(source)
    and are_apart(@storage.intervals())
    and (every holding in @storage.holdings { past.gives(@version(), @id, holding.interval) })
    and (if @plan is some(plan) { past.allows_plan(plan.value) })
    and every status: Status {
      if @peers.knows(status) { past.allows_status(status, source) }
    }
}

// True if the node has its `earlier` plan still, or else one that it has made on this tick.
pub spec fn Node.kept_or_made(self, earlier: Frozen<Plan>?, now: Size) -> Bool {
  @plan == earlier
    or (@plan is some(plan) and plan.version.author == @id and plan.version.made_at == now)
}

pub spec fn Node.has_plan_in(self, past: History) -> Bool {
  if @plan is some(plan) { past.lists(plan.value) } else { true }
}

// Announcing another plan doesn't make an old message or an old holding wrong.
pub proof fn agreement_lasts(earlier: History, later: History, source: Input) {
  require later.extends(earlier)
  claim every message: Message {
    if message.agrees_with(earlier, source) { message.agrees_with(later, source) }
  }

  claim every node: Node {
    if node.agrees_with(earlier, source) { node.agrees_with(later, source) }
  }
}

// Starts a node with nothing in its memory, whether for the first time or after a crash.
pub fn Node.new(
  id: NodeId,
  capacity: Size,
  config: Config,
  source: Input,
  take rng: random.Rng,
  now: Size,
) -> Node {
  claim result.storage.capacity == capacity and result.storage.is_true_to(source)
  claim result.id == id
  claim every past: History {
    if config.job.record_count == source.contents().size { result.agrees_with(past, source) }
  }

  everyone = List.filled_by(config.job.node_count, node => Size(node))
  sample = source.sample(runs_of(id, everyone, config.job, source), config.sample_size, edit rng)
  peers = Peers(config.job.node_count, config.patience(), now)
  Node {
    id,
    config,
    started_at: now,
    storage: Storage(capacity, source.run_size),
    peers,
    sample,
    rng,
  }
}

fn runs_of(id: NodeId, readers: [NodeId], job: Job, source: Input) -> List<Size> {
  var runs = List<Size>()
  for run in 0..source.run_count() {
    if plans.reader_of(run, readers, job.node_count) == id { runs.push(run) }
  }

  runs
}

fn Node.version(self) -> Version { @plan?.version else plans.no_version }

pub fn Node.on_tick(edit self, now: Size, source: Input, edit outbox: Outbox) {
  proved require @storage.has_space_for(source.run_size)
  claim @kept_or_made(old @plan, now)
  claim every past: History {
    if (old self).agrees_with(past, source)
        and (old outbox).agrees_with(past, source)
        and @has_plan_in(past) {
      @agrees_with(past, source) and outbox.agrees_with(past, source)
    }
  }

  // That assumes a node that agrees with the past. These add that no status or plan, however stale
  // or wrong, can spoil the records that it holds or sends.
  claim if (old @storage).is_true_to(source) { @storage.is_true_to(source) }
  claim outbox.adds_no_false_batch(old outbox, source)

  if now % @config.heartbeat() == 0 {
    @send_status(now, edit outbox)
    if @peers.leader(now) == @id { @lead(now, source, edit outbox) }
  }

  @send_batches(now, source, edit outbox)
}

pub fn Node.on_message(edit self, now: Size, message: Message, source: Input, edit outbox: Outbox) {
  proved require if message is :batch(batch) { @storage.has_space_for(batch.records.size) }
  claim every past: History {
    if (old self).agrees_with(past, source)
        and (old outbox).agrees_with(past, source)
        and message.agrees_with(past, source) {
      @agrees_with(past, source) and outbox.agrees_with(past, source)
    }
  }

  // As on a tick, these add that no status or plan can spoil any records. Only a false batch could.
  spec is_false_batch = message is :batch(batch) and not batch.is_true_to(source)
  claim if (old @storage).is_true_to(source) and not is_false_batch { @storage.is_true_to(source) }
  claim outbox.adds_no_false_batch(old outbox, source)

  match message {
    :status(status) => @hear(now, status, edit outbox)
    :plan(plan) => if plan.version > @version() { @follow(plan, source) }
    :batch(batch) => outbox.events.push(:received(@storage.receive(batch)))
  }
}

// Returns this node's records in `interval`, in order, if it has them all.
pub fn Node.finished_piece(self, interval: Interval) -> [Record]? {
  claim every source: Input {
    if @storage.is_true_to(source) and result is some(found) { found == source.sorted_in(interval) }
  }

  holding = try @storage.holdings.first_where(holding => holding.interval == interval)
  prove every source: Input {
    if @storage.is_true_to(source) and holding.is_complete() {
      holding.records == source.sorted_in(interval)
    }
  } by {
    holdings.complete_holding_is_sorted_input(holding, source)
  }

  if holding.is_complete() { holding.records } else { none }
}

fn Node.broadcast(self, message: Message, edit outbox: Outbox) {
  claim outbox.events == old outbox.events
  claim every sent in outbox.messages { sent.1 == message or (old outbox.messages).has(sent) }

  for node in 0..@config.job.node_count {
    if node != @id { outbox.messages.push((node, message)) }
  }
}

fn Node.send_status(edit self, now: Size, edit outbox: Outbox) {
  claim every source: Input {
    every past: History {
      if (old self).agrees_with(past, source) and (old outbox).agrees_with(past, source) {
        @agrees_with(past, source) and outbox.agrees_with(past, source)
      }
    }
  }

  status = Frozen.of(Status {
    node: @id,
    started_at: @started_at,
    sent_at: now,
    hears: @peers.heard_lately(now),
    version: @version(),
    room: @storage.room,
    holdings: @storage.holdings.map(holding => Progress.of(holding)),
    sample: @sample,
  })

  prove every source: Input {
    if @storage.is_true_to(source) { status.counts_truly(source) }
  } by {
    prove every holding in @storage.holdings {
      if holding.is_complete() { holding.records == source.sorted_in(holding.interval) }
    } by {
      holdings.complete_holding_is_sorted_input(holding, source)
    }
  }

  prove status.intervals() == @storage.intervals()
  @broadcast(:status(status), edit outbox)
  @note_status(now, status)
}

// Takes in a status, which may be this node's own.
fn Node.note_status(edit self, now: Size, status: Frozen<Status>) {
  @peers.hear(status, now)
  if not status.is_complete() { @next_reading = now }
}

// The leader brings a node that's behind up to date, and any node does that for the leader.
fn Node.hear(edit self, now: Size, status: Frozen<Status>, edit outbox: Outbox) {
  @note_status(now, status)
  plan = @plan else return
  if status.version >= plan.version { return }
  leader = @peers.leader(now)
  if leader == @id or leader == status.node { outbox.messages.push((status.node, :plan(plan))) }
}

fn Node.lead(edit self, now: Size, source: Input, edit outbox: Outbox) {
  claim @kept_or_made(old @plan, now)
  claim every past: History {
    if (old self).agrees_with(past, source)
        and (old outbox).agrees_with(past, source)
        and @has_plan_in(past) {
      @agrees_with(past, source) and outbox.agrees_with(past, source)
    }
  }

  if not @peers.has_heard_all_living(now) { return }
  statuses = @peers.living(now).map(status => status.value)
  prove every past: History {
    if @agrees_with(past, source) {
      plans.are_consistent(statuses) and statuses.all(status => status.counts_truly(source))
    }
  } by {
    history.allowed_statuses_are_consistent(past, statuses, source)
  }

  match plans.review(@config.job, @plan?.value, statuses, @id, now) {
    :wait => {}
    :announce(revised) => {
      plan = Frozen.of(revised)
      @follow(plan, source)
      @broadcast(:plan(plan), edit outbox)
      outbox.events.push(:announced(plan))
    }
    :finish(pieces) => outbox.events.push(:finished(pieces))
  }
}

fn Node.follow(edit self, plan: Frozen<Plan>, source: Input) {
  claim @plan == plan
  claim every past: History {
    if (old self).agrees_with(past, source) and past.allows_plan(plan.value) {
      @agrees_with(past, source)
    }
  }

  owned = plan.pieces.filter(piece => piece.owner == @id).map(piece => piece.interval)
  @storage.own(owned, source.run_count())

  // The runs are read in a random order, so that what a receiver has had so far is a fair guide to
  // what's still to come, even if the input is already sorted.
  if @plan?.readers != plan.readers {
    @duties = runs_of(@id, plan.readers, @config.job, source).map(run => Duty { run })
    @rng.shuffle(edit @duties)
    @next_duty = 0
    @next_reading = 0
  }

  @plan = plan
  @sample.clear()
}

// A receiver keeps asking for a batch until it has it, so there are no acknowledgments, and a
// sender keeps nothing. It reads the run again.
fn Node.send_batches(edit self, now: Size, source: Input, edit outbox: Outbox) {
  proved require @storage.has_space_for(source.run_size)
  claim @storage.holdings == old @storage.holdings
  claim outbox.events == old outbox.events
  claim every sent in outbox.messages {
    (old outbox.messages).has(sent) or sent.1.is_batch_from(source)
  }

  if not (@next_reading is some(tick) and tick <= now) { return }
  statuses = @peers.living(now)
  var runs_read = 0
  for _ in 0..@duties.size {
    invariant every sent in outbox.messages {
      (old outbox.messages).has(sent) or sent.1.is_batch_from(source)
    }

    if runs_read == @config.runs_per_tick { return }
    edit duty = @duties[@next_duty]
    @next_duty = (@next_duty + 1) % @duties.size
    if duty.due_at > now { continue }
    requests = requests_for(duty.run, statuses)
    if requests.is_empty() { continue }

    run = @storage.read_run(source, duty.run)
    for request in requests {
      outbox.messages.push((request.owner, :batch(run.batch_for(request.interval))))
    }

    duty.due_at = now + @config.round_trip()
    runs_read += 1
  }

  // Every run has been looked at, and there may be millions, so don't look again on each tick.
  @next_reading = @duties.filter(duty => duty.due_at > now).map(duty => duty.due_at).min()
}

// Returns the pieces that are still missing their batch from `run`.
fn requests_for(run: Size, statuses: [Frozen<Status>]) -> List<Piece> {
  var requests = List<Piece>()
  for status in statuses {
    for holding in status.holdings {
      if not holding.is_complete() and holding.missing[run] {
        requests.push(Piece { interval: holding.interval, owner: status.node })
      }
    }
  }

  requests
}
