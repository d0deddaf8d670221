// Every plan that has been announced, for proofs to read. No node has this, and it's never built.
//
// A version only ever names one plan, and each node's holdings lie in its own pieces of the plan
// that it follows. That's why statuses with the same version never overlap, however old they are.
import ./dividing { NodeId, Piece, intervals_of }
import ./input { Input }
import ./intervals { Interval, are_apart, are_in_order }
import ./plans { Plan, Status, Version, are_consistent }

pub spec data History { pieces: SpecMap<Version, List<Piece>> }

pub spec fn History.lists(self, plan: Plan) -> Bool { @pieces.get(plan.version) == plan.pieces }

// True if `version` names a plan with no overlaps, in which `node` owns all of `interval`.
pub spec fn History.gives(self, version: Version, node: NodeId, interval: Interval) -> Bool {
  @pieces.get(version) is some(pieces)
    and are_in_order(intervals_of(pieces))
    and any piece in pieces { piece.owner == node and piece.interval.covers(interval) }
}

pub spec fn History.allows_plan(self, plan: Plan) -> Bool {
  @lists(plan) and are_in_order(intervals_of(plan.pieces))
}

pub spec fn History.allows_status(self, status: Status, source: Input) -> Bool {
  status.counts_truly(source)
    and are_apart(status.intervals())
    and every holding in status.holdings { @gives(status.version, status.node, holding.interval) }
}

pub proof fn allowed_statuses_are_consistent(history: History, statuses: [Status], source: Input) {
  require every later, status in statuses {
    history.allows_status(status, source)
      and every earlier in 0..later { statuses[earlier].node != status.node }
  }

  claim are_consistent(statuses)
}

// True if every plan was made before `node` had its turn on tick `now`. So one that it makes then
// has a version of its own, even if it has crashed and forgotten which numbers it used.
pub spec fn History.is_before(self, now: Int, node: Int) -> Bool {
  every version: Version {
    if @pieces.has(version) {
      version.made_at < now or (version.made_at == now and version.author < node)
    }
  }
}

pub spec fn History.with_plan(self, plan: Plan) -> History {
  History { pieces: @pieces.with_entry(plan.version, plan.pieces) }
}

// True if each version in `earlier` still names the same pieces.
pub spec fn History.extends(self, earlier: History) -> Bool {
  every version: Version {
    if earlier.pieces.has(version) { @pieces.get(version) == earlier.pieces.get(version) }
  }
}
