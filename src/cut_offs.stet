// The three rules that keep a node that was cut off from overruling the others.
//
// Such a node keeps running, and takes all of the others to have crashed. So it leads itself, and
// makes plans that give it everything. Those lose no record, but if one were followed when the node
// came back, the healthy nodes would lose their shares and all that they had gathered.
import ./dividing { NodeId }
import ./plans { Status, Version }

// A shared plan is above any that was made alone, however late, since a node that's alone may be
// the one that was cut off. That's why versions are compared by `is_shared` first.
pub fn is_shared_by(readers: [NodeId]) -> Bool { readers.size > 1 }

// The leader makes no plan while another node still hears one that it doesn't, since the fault may
// be at the leader's end. One that's just back from being cut off would plan without healthy nodes.
pub fn has_leader_missed_a_node(statuses: [Status]) -> Bool {
  present = Set.of(statuses.map(status => status.node))
  statuses.any(status => status.hears.any(node => not present.has(node)))
}

// The whole input is divided again if the plan was made alone while another of these nodes was
// running. Its author only got everything because they were out of touch, and neither can tell
// which was cut off. If the others were down at the time, it keeps what it has.
pub fn must_start_over(version: Version, statuses: [Status]) -> Bool {
  not version.is_shared
    and statuses.any(
      status => status.node != version.author and status.started_at <= version.made_at
    )
}
