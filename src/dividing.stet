// Choosing dividing points from a sample, in proportion to the room that each node has.
import ./input
import ./intervals { Interval, Point, are_in_order }

pub type NodeId = Size

pub data Piece { interval: Interval, owner: NodeId }

pub spec fn intervals_of(pieces: [Piece]) -> [Interval] { pieces.map(piece => piece.interval) }

// Points at some of the records, which cut the sorted order into stretches of about equal size.
pub type Sample { points: List<Point>, record_count: Size }
  claim every later, point in @points {
    every earlier in 0..later { @points[earlier] < point }
  }

pub spec fn Sample.has(self, point: Point) -> Bool { @points.has(point) }

// How many stretches the sampled points cut `interval` into, whether or not their keys differ.
pub spec fn Sample.stretches_in(self, interval: Interval) -> Int {
  1 + @points.count(point => interval.start < point and interval.ends_after(point))
}

pub spec fn Sample.stretches_of(self, owner: Int, pieces: [Piece]) -> Int {
  pieces.sum(piece => if piece.owner == owner { @stretches_in(piece.interval) } else { 0 })
}

pub fn Sample.new(take points: List<Point>, record_count: Size) -> Sample {
  claim every point: Point { result.has(point) == points.has(point) }

  points.sort()
  points.dedup()
  Sample { points, record_count }
}

// Returns the points at which `interval` can be cut without leaving an empty side.
fn Sample.points_in(self, interval: Interval) -> [Point] {
  claim result == @points.filter(point => interval.start < point and interval.ends_after(point))

  first = @points.partition_point(point => point <= interval.start)
  end = first + @points[first..].partition_point(point => interval.ends_after(point))
  proof input.stretch_is_filter(
    @points,
    first,
    end,
    point => interval.start < point and interval.ends_after(point),
  )
  @points[first..end]
}

// Estimates how many records `interval` has.
pub fn Sample.estimate(self, interval: Interval) -> Size {
  @record_count.mul_div(@points_in(interval).size + 1, @points.size + 1, :ceiling) else never
}

// True if moving a stretch from one node to another would never leave more room for that stretch.
spec fn is_fair(shares: [Size], room: [Size]) -> Bool {
  shares.size == room.size and every from in 0..room.size {
    every to in 0..room.size { room[from] * (shares[to] + 1) >= room[to] * shares[from] }
  }
}

proof fn fair_share_is_proportional(shares: [Size], room: [Size], node: Int) {
  require is_fair(shares, room), room.any(spare => spare > 0), 0 <= node < room.size
  claim (shares[node] + 1) * room.sum() > shares.sum() * room[node]
  claim if room[node] == 0 { shares[node] == 0 }

  prove every n in 0..=room.size {
    (shares[node] + 1) * room[..n].sum()
      >= shares[..n].sum() * room[node] + if n > node { room[node] } else { 0 }
  }
}

// Shares out `count` stretches in proportion to `room`. Each in turn goes to the node that would
// then have the most room for each of its stretches.
fn apportion(count: Size, room: [Size]) -> List<Size> {
  require not room.is_empty()
  claim result.size == room.size and result.sum() == count
  claim is_fair(result, room)

  var shares = List.filled(room.size, Size(0))
  for given in 0..count {
    invariant shares.size == room.size and shares.sum() == given and is_fair(shares, room)

    var best = 0
    for node in 1..room.size {
      invariant every other in 0..node {
        room[best] * (shares[other] + 1) >= room[other] * (shares[best] + 1)
      }

      if i128(room[node]) * (shares[best] + 1) > i128(room[best]) * (shares[node] + 1) {
        best = node
      }
    }

    shares[best] += 1
  }

  shares
}

// True if each piece starts where the one before it ends, and together they make up `whole`.
spec fn tiles(pieces: [Piece], whole: Interval) -> Bool {
  pieces.size > 0
    and pieces[0].interval.start == whole.start
    and pieces[pieces.size - 1].interval.end == whole.end
    and every i in 1..pieces.size { pieces[i - 1].interval.end == pieces[i].interval.start }
}

// `part` runs from the start of stretch `first` of `whole` to the start of stretch `after`.
proof fn stretches_between(
  sample: Sample,
  whole: Interval,
  first: Int,
  after: Int,
  part: Interval,
) {
  spec points = sample.points_in(whole)

  require 0 <= first < after <= points.size + 1
  require part.start == if first == 0 { whole.start } else { points[first - 1] }
  require part.end == if after > points.size { whole.end } else { points[after - 1] }

  claim sample.stretches_in(part) == after - first

  prove every j in 0..points.size {
    every i in 0..j { points[i] < points[j] }
  }

  prove every n in 0..=points.size {
    points[..n].count(point => part.start < point and part.ends_after(point))
      == min(max(n, first), after - 1) - first
  }

  prove every point in sample.points {
    if part.start < point and part.ends_after(point) {
      whole.start < point and whole.ends_after(point)
    }
  }
}

// Divides `gap` among the nodes, where `room[node]` is what that node has to spare.
pub fn Sample.divide(self, gap: Interval, room: [Size]) -> List<Piece> {
  require room.any(spare => spare > 0)
  claim tiles(result, gap)
  claim if not gap.is_empty() { are_in_order(intervals_of(result)) }
  claim every piece in result {
    gap.covers(piece.interval) and piece.owner < room.size and room[piece.owner] > 0
  }

  // No node is a whole stretch short of its proportion, even if every key is the same.
  claim every node, spare in room {
    (@stretches_of(node, result) + 1) * room.sum() > @stretches_in(gap) * spare
  }

  points = @points_in(gap)
  shares = apportion(points.size + 1, room)
  prove every node in 0..room.size {
    (shares[node] + 1) * room.sum() > @stretches_in(gap) * room[node]
      and (room[node] > 0 or shares[node] == 0)
  } by {
    fair_share_is_proportional(shares, room, node)
  }

  var pieces = List<Piece>(), used = 0
  for owner, share in shares {
    invariant used == shares[..owner].sum() and pieces.is_empty() == (used == 0)
    invariant if used > 0 {
      tiles(pieces, Interval {
        ..gap,
        end: if used > points.size { gap.end } else { points[used - 1] },
      })
    }

    invariant if not gap.is_empty() { are_in_order(intervals_of(pieces)) }
    invariant every piece in pieces {
      gap.covers(piece.interval) and piece.owner < owner and room[piece.owner] > 0
    }

    invariant every node in 0..room.size {
      @stretches_of(node, pieces) == if node < owner { shares[node] } else { 0 }
    }

    if share == 0 { continue }
    start = if used == 0 { gap.start } else { points[used - 1] }
    used += share
    end: Point? = if used > points.size { gap.end } else { points[used - 1] }
    proof stretches_between(self, gap, used - share, used, Interval { start, end })
    pieces.push(Piece { interval: Interval { start, end }, owner })
  }

  pieces
}
