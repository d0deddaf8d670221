// What a node has heard from the others, which of them seem to be alive, and so which one leads.
//
// Silence can't tell a crash from a bad network, so a node may be wrong about any of this. That
// costs time and transfers, but never a record.
import ./dividing { NodeId }
import ./plans { Status }

type Peer {
  status: Frozen<Status>? = none,
  heard_at: Size,
  patience: Size,  // How many ticks of silence it takes to presume that it has crashed.
}

pub type Peers { all: List<Peer> }
  claim every node, peer in @all {
    if peer.status is some(known) { known.node == node }
  }

pub spec fn Peers.knows(self, status: Status) -> Bool {
  any peer in @all { peer.status is some(known) and known.value == status }
}

// Every node is presumed alive at first, so that a leader waits for their samples.
pub fn Peers.new(node_count: Size, patience: Size, now: Size) -> Peers {
  claim every status: Status { not result.knows(status) }

  Peers { all: List.filled(node_count, Peer { heard_at: now, patience }) }
}

fn Peer.seems_alive(self, now: Size) -> Bool { now - @heard_at <= @patience }

pub fn Peers.hear(edit self, take status: Frozen<Status>, now: Size) {
  claim every other: Status {
    if @knows(other) { other == status.value or (old self).knows(other) }
  }

  edit peer = @all[status.node]

  // However bad the network is, this makes the false alarms die out.
  if not peer.seems_alive(now) { peer.patience *= 2 }
  peer.heard_at = now

  is_overtaken = peer.status is some(known) and known.sent_at > status.sent_at
  if not is_overtaken { peer.status = status }
}

// The leader is the living node with the lowest number.
pub fn Peers.leader(self, now: Size) -> NodeId? { @all.find_where(peer => peer.seems_alive(now)) }

pub fn Peers.has_heard_all_living(self, now: Size) -> Bool {
  @all.all(peer => peer.status is not none or not peer.seems_alive(now))
}

// Returns the nodes that this one isn't yet halfway to giving up on. So a node that has really
// crashed is off every such list by the time that the leader gives up on it.
pub fn Peers.heard_lately(self, now: Size) -> List<NodeId> {
  var heard = List<NodeId>()
  for node, peer in @all {
    if now - peer.heard_at <= peer.patience / 2 { heard.push(node) }
  }

  heard
}

// Returns the latest status of each node that seems to be alive, in the order of their numbers.
pub fn Peers.living(self, now: Size) -> List<Frozen<Status>> {
  claim every later, status in result {
    @knows(status.value) and every earlier in 0..later { result[earlier].node < status.node }
  }

  @all.filter_map(peer => if peer.seems_alive(now) { peer.status } else { none })
}
