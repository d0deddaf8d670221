// The transfer totals of a sort.
import ./network { Envelope, Fate }
import ./nodes { Message }
import ./storage { Receipt }

// What became of one kind of message.
pub data Traffic {
  sent: Size = 0,
  lost: Size = 0,
  duplicated: Size = 0,
  undeliverable: Size = 0,  // The receiver was down, or one side was cut off.
}

// A node's records that go to itself aren't counted as sent or received.
pub data NodeTotals {
  capacity: Size,
  peak: Size = 0,
  records_sent: Size = 0,
  records_received: Size = 0,
}

pub data Totals {
  nodes: List<NodeTotals>,
  batches: Traffic = Traffic {},
  control: Traffic = Traffic {},  // Statuses and plans.
  local_records: Size = 0,
  receipts: Map<Receipt, Int> = Map(),
  batches_in_flight: Size = 0,  // When the sort ended.
  plans: Size = 0,
}

pub spec fn Totals.peaks(self) -> [Size] { @nodes.map(node => node.peak) }

// True if the totals give each node's real capacity, and a peak that's within it.
pub spec fn Totals.keeps_within(self, capacities: [Size]) -> Bool {
  @nodes.size == capacities.size and every id, node in @nodes {
    node.capacity == capacities[id] and node.peak <= capacities[id]
  }
}

pub fn Traffic.count(edit self, fate: Fate) {
  @sent += 1
  match fate {
    :lost => @lost += 1
    :carried => {}
    :duplicated => @duplicated += 1
  }
}

pub fn Totals.traffic_of(self, message: Message) -> edit Traffic {
  if message is :batch(_) { @batches } else { @control }
}

pub fn Totals.count_records_sent(edit self, envelope: Envelope) {
  :batch(batch) = envelope.message else return
  if envelope.from == envelope.to {
    @local_records += batch.records.size
  } else {
    @nodes[envelope.from].records_sent += batch.records.size
  }
}

pub fn Totals.count_records_received(edit self, envelope: Envelope) {
  if envelope.message is :batch(batch) and envelope.from != envelope.to {
    @nodes[envelope.to].records_received += batch.records.size
  }
}

pub fn Totals.batches_that_were(self, receipt: Receipt) -> Int { @receipts.get(receipt) else 0 }
