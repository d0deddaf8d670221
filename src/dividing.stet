// Choosing dividing points from a sample, in proportion to the room that each node has.
import ./intervals { Interval }
import ./records { Rank }

pub type NodeId = Size

pub data Piece { interval: Interval, owner: NodeId }

// The ranks of some records. They cut the sorted order into stretches of about equal size.
pub type Sample { ranks: List<Rank>, record_count: Size }

pub fn Sample.new(take ranks: List<Rank>, record_count: Size) -> Sample {
  ranks.sort()
  ranks.dedup()
  Sample { ranks, record_count }
}

// Returns the ranks at which `interval` can be cut without leaving an empty side.
fn Sample.points_in(self, interval: Interval) -> [Rank] {
  above = @ranks[@ranks.partition_point(rank => rank <= interval.start)..]
  above[..above.partition_point(rank => interval.ends_after(rank))]
}

// Estimates how many records `interval` has.
pub fn Sample.estimate(self, interval: Interval) -> Size {
  @record_count.mul_div(@points_in(interval).size + 1, @ranks.size + 1, :ceiling) else never
}

// Shares out `count` stretches in proportion to `room`. Each in turn goes to the node that would
// then have the most room for each of its stretches.
fn apportion(count: Size, room: [Size]) -> List<Size> {
  require not room.is_empty()
  claim result.size == room.size and result.sum() == count

  var shares = List.filled(room.size, Size(0))
  for given in 0..count {
    invariant shares.size == room.size and shares.sum() == given

    var best = 0
    for node in 1..room.size {
      if i128(room[node]) * (shares[best] + 1) > i128(room[best]) * (shares[node] + 1) {
        best = node
      }
    }

    shares[best] += 1
  }

  shares
}

// True if each piece starts where the one before it ends, and together they make up `whole`.
spec fn tiles(pieces: [Piece], whole: Interval) -> Bool {
  pieces.size > 0
    and pieces[0].interval.start == whole.start
    and pieces[pieces.size - 1].interval.end == whole.end
    and every i in 1..pieces.size { pieces[i - 1].interval.end == pieces[i].interval.start }
}

// Divides `gap` among the nodes, where `room[node]` is what that node has to spare.
pub fn Sample.divide(self, gap: Interval, room: [Size]) -> List<Piece> {
  require room.any(spare => spare > 0)
  claim tiles(result, gap)

  points = @points_in(gap)
  shares = apportion(points.size + 1, room)
  var pieces = List<Piece>(), used = 0
  for owner, share in shares {
    invariant used == shares[..owner].sum() and pieces.is_empty() == (used == 0)
    invariant if used > 0 {
      tiles(pieces, Interval {
        ..gap,
        end: if used > points.size { gap.end } else { points[used - 1] },
      })
    }

    if share == 0 { continue }
    start = if used == 0 { gap.start } else { points[used - 1] }
    used += share
    end: Rank? = if used > points.size { gap.end } else { points[used - 1] }
    pieces.push(Piece { interval: Interval { start, end }, owner })
  }

  pieces
}
