// The plan that says who owns and who reads what, and how the leader revises it.
import ./coverage { contents_of, count_in }
import ./cut_offs
import ./dividing { NodeId, Piece, Sample, intervals_of }
import ./holdings { Holding }
import ./input { Input }
import ./intervals { Interval, Point, are_apart, are_in_order }

// A node follows any plan with a higher version than its own. cut_offs.stet says why `is_shared`
// comes first. Two leaders may pick the same number, and so may one leader before and after a
// crash, so the last fields tell those apart.
pub data Version { is_shared: Bool, number: Size, author: NodeId, made_at: Size }

Version is Ordered

pub const no_version = Version { is_shared: false, number: 0, author: 0, made_at: 0 }

pub data Plan {
  version: Version,
  pieces: List<Piece>,  // They never overlap, but leave a gap while no node has room for it.
  readers: List<NodeId>,
  sample: Sample,  // This lets any node take over as leader without sampling again.
}

// What a node tells the others about one holding. It's also how it asks for the missing batches.
pub data Progress {
  interval: Interval,
  count: Size,
  missing: List<Bool>,  // For each run, or empty once the holding is complete.
  missing_count: Size,
  has_overflowed: Bool,
}

// What a node tells the others about itself at each heartbeat.
pub data Status {
  node: NodeId,
  started_at: Size,
  sent_at: Size,
  hears: List<NodeId>,  // The nodes that it has heard from lately.
  version: Version,
  room: Size,
  holdings: List<Progress>,
  sample: List<Point>,  // This is left empty once the node has a plan.
}

// What the leader makes of the nodes' statuses.
pub type Decision = wait | announce(Plan) | finish(List<Piece>)

// The facts of the job that the leader plans by.
pub data Job { node_count: Size, record_count: Size }

pub fn Progress.of(holding: Holding) -> Progress {
  Progress {
    interval: holding.interval,
    count: holding.records.size,
    missing: if holding.is_complete() { [] } else { holding.missing },
    missing_count: holding.missing_count,
    has_overflowed: holding.has_overflowed,
  }
}

pub fn Progress.is_complete(self) -> Bool { @missing_count == 0 }

pub fn Status.is_complete(self) -> Bool { @holdings.all(holding => holding.is_complete()) }

pub spec fn Status.intervals(self) -> [Interval] { @holdings.map(holding => holding.interval) }

// True if each complete holding counts just as many records as the input has in its interval.
pub spec fn Status.counts_truly(self, source: Input) -> Bool {
  every holding in @holdings {
    if holding.is_complete() { holding.count == source.sorted_in(holding.interval).size }
  }
}

// True if no two holdings overlap, among the nodes that follow the same plan.
pub spec fn are_consistent(statuses: [Status]) -> Bool {
  every later, status in statuses {
    are_apart(status.intervals()) and every earlier in 0..later {
      statuses[earlier].version != status.version or every theirs in statuses[earlier].holdings {
        every ours in status.holdings { theirs.interval.is_apart_from(ours.interval) }
      }
    }
  }
}

// True if the nodes all follow the same plan.
spec fn do_agree(statuses: [Status]) -> Bool {
  statuses.all(status => status.version == statuses[0].version)
}

// The runs are dealt to the nodes in turn, and an absent node's are dealt again among the readers.
pub fn reader_of(run: Size, readers: [NodeId], node_count: Size) -> NodeId {
  require not readers.is_empty(), node_count > 0
  claim readers.has(result)

  home = run % node_count
  if readers.has(home) { home } else { readers[run / node_count % readers.size] }
}

// Estimates how many records the holding will have in the end. It's exact once that's complete.
fn Progress.expected_count(self, sample: Sample) -> Size {
  if @is_complete() { return @count }
  to_come = sample.estimate(@interval).mul_div(@missing_count, @missing.size, :ceiling)
  @count + (to_come else panic("a holding is missing more runs than there are"))
}

// A node that's still filling a holding that overflowed gets nothing more, whatever the sample
// says, since the sample was wrong about it.
fn Status.spare_room(self, sample: Sample) -> Size {
  if @holdings.any(holding => holding.has_overflowed and not holding.is_complete()) { return 0 }
  max(@room - @holdings.sum(holding => holding.expected_count(sample)), 0)
}

fn pieces_held(statuses: [Status]) -> List<Piece> {
  claim if do_agree(statuses) and are_consistent(statuses) { are_apart(intervals_of(result)) }
  claim every source: Input {
    count_in(result, source) == statuses.sum(
      status => status.holdings.sum(holding => source.sorted_in(holding.interval).size)
    )
  }

  var held = List<Piece>()
  for done, status in statuses {
    invariant if do_agree(statuses) and are_consistent(statuses) {
      are_apart(intervals_of(held)) and every later in done..statuses.size {
        every holding in statuses[later].holdings {
          every piece in held { piece.interval.is_apart_from(holding.interval) }
        }
      }
    }

    held.append(status.holdings.map(holding => Piece {
      interval: holding.interval,
      owner: status.node,
    }))
  }

  held
}

fn in_order(pieces: [Piece]) -> List<Piece> {
  claim is_permutation(result, pieces)
  claim if are_apart(intervals_of(pieces)) { are_in_order(intervals_of(result)) }

  pieces.sorted_by(piece => piece.interval.start)
}

// Divides the gaps between the `held` pieces, for as long as any node has room to spare.
fn fill_gaps(held: [Piece], sample: Sample, take spare: List<Size>) -> List<Piece> {
  claim if are_in_order(intervals_of(held)) { are_apart(intervals_of(held + result)) }

  var added = List<Piece>()
  gaps = intervals.gaps_between(held.map(piece => piece.interval))
  for done, gap in gaps {
    invariant if are_in_order(intervals_of(held)) {
      are_in_order(intervals_of(added)) and every piece in added {
        any earlier in 0..done { gaps[earlier].covers(piece.interval) }
      }
    }

    if spare.all(room => room == 0) { break }
    pieces = sample.divide(gap, spare)
    for piece in pieces {
      spare[piece.owner] = max(spare[piece.owner] - sample.estimate(piece.interval), 0)
    }

    added.append(pieces)
  }

  added
}

// Returns the pieces in order, once they're all complete and have every record between them.
fn finished_pieces(job: Job, statuses: [Status]) -> List<Piece>? {
  spec is_sound = do_agree(statuses) and are_consistent(statuses)
  claim if is_sound and result is some(pieces) { are_in_order(intervals_of(pieces)) }
  claim every source: Input {
    if is_sound
        and result is some(pieces)
        and statuses.all(status => status.counts_truly(source))
        and job.record_count == source.contents().size {
      contents_of(pieces, source) == source.contents().sorted()
    }
  }

  is_complete = statuses.all(status => status.is_complete())
  count = statuses.sum(status => status.holdings.sum(holding => holding.count))
  if not is_complete or count != job.record_count { return none }

  held = in_order(pieces_held(statuses))
  prove every source: Input {
    if is_sound
        and statuses.all(status => status.counts_truly(source))
        and count == source.contents().size {
      contents_of(held, source) == source.contents().sorted()
    }
  } by {
    prove every status in statuses {
      status.holdings.sum(holding => holding.count)
        == status.holdings.sum(holding => source.sorted_in(holding.interval).size)
    }

    prove count_in(held, source) == count_in(pieces_held(statuses), source)
    prove count_in(held, source) == count
    coverage.full_count_leaves_nothing_out(held, source)
  }

  held
}

// Keeps what these nodes hold, and divides the rest among those that have room. So the first plan,
// an overflow and a crash need no code of their own. It waits if that would change nothing.
fn replan(job: Job, current: Plan?, statuses: [Status], leader: NodeId, now: Size) -> Decision {
  sample = current?.sample else Sample(statuses.flat_map(status => status.sample), job.record_count)
  var spare = List.filled(job.node_count, Size(0))
  for status in statuses { spare[status.node] = status.spare_room(sample) }

  held = in_order(pieces_held(statuses))
  added = fill_gaps(held, sample, spare)
  readers = statuses.map(status => status.node)
  if added.is_empty() and current?.readers == readers { return :wait }

  version = Version {
    is_shared: cut_offs.is_shared_by(readers),
    number: (current?.version.number else 0) + 1,
    author: leader,
    made_at: now,
  }

  :announce(Plan { version, pieces: in_order(held + added), readers, sample })
}

// Decides what to do about `current`, given the latest status of each node that seems to be alive.
pub fn review(job: Job, current: Plan?, statuses: [Status], leader: NodeId, now: Size) -> Decision {
  claim if result is :announce(plan) {
    plan.version.number > (current?.version.number else 0)
      and plan.version.is_shared == (plan.readers.size > 1)
      and (plan.version > (current?.version else no_version) or not plan.version.is_shared)
      and plan.version.author == leader
      and plan.version.made_at == now
  }

  claim if are_consistent(statuses) {
    match result {
      :wait => true
      :announce(plan) => are_in_order(intervals_of(plan.pieces))
      :finish(pieces) => are_in_order(intervals_of(pieces))
    }
  }

  // The finished pieces leave out no record, and repeat none.
  claim every source: Input {
    if result is :finish(pieces)
        and are_consistent(statuses)
        and statuses.all(status => status.counts_truly(source))
        and job.record_count == source.contents().size {
      contents_of(pieces, source) == source.contents().sorted()
    }
  }

  version = current?.version else no_version

  // Holdings from different plans could overlap, so the leader waits until the nodes agree.
  if statuses.any(status => status.version != version) { return :wait }

  if finished_pieces(job, statuses) is some(pieces) { return :finish(pieces) }
  if cut_offs.has_leader_missed_a_node(statuses) { return :wait }
  if cut_offs.must_start_over(version, statuses) {
    emptied = statuses.map(status => Status { ..status, holdings: [] })
    return replan(job, current, emptied, leader, now)
  }

  replan(job, current, statuses, leader, now)
}
