// Why a leader may finish by counting: pieces that don't overlap, and that have as many records as
// the input, have all of its records.
import ./dividing { Piece, intervals_of }
import ./input { Input }
import ./intervals { Interval, are_in_order }
import ./records { Record }

// What the pieces hold once they're complete, read in order.
pub spec fn contents_of(pieces: [Piece], source: Input) -> [Record] {
  pieces.flat_map(piece => source.sorted_in(piece.interval))
}

pub spec fn count_in(pieces: [Piece], source: Input) -> Int {
  pieces.sum(piece => source.sorted_in(piece.interval).size)
}

pub proof fn full_count_leaves_nothing_out(pieces: [Piece], source: Input) {
  require are_in_order(intervals_of(pieces)), count_in(pieces, source) == source.contents().size
  claim contents_of(pieces, source) == source.contents().sorted()

  pieces_join_up(pieces, source)

  // The pieces are a part of the sorted input that's as long as all of it.
  prove within(source.contents().sorted(), intervals_of(pieces)).size == source.contents().size
}

spec fn within(list: [Record], parts: [Interval]) -> [Record] {
  list.filter(record => parts.any(part => part.has(record.rank)))
}

proof fn pieces_join_up(pieces: [Piece], source: Input) {
  require are_in_order(intervals_of(pieces))
  claim contents_of(pieces, source).size == count_in(pieces, source)
  claim contents_of(pieces, source) == within(source.contents().sorted(), intervals_of(pieces))

  if pieces.size > 0 {
    pieces_join_up(pieces[..pieces.size - 1], source)
    prove intervals_of(pieces[..pieces.size - 1]) == intervals_of(pieces)[..pieces.size - 1]
    last_part_comes_last(source.contents().sorted(), intervals_of(pieces))
  }
}

proof fn last_part_comes_last(list: [Record], parts: [Interval]) {
  require parts.size > 0, are_in_order(parts)
  require every j in 0..list.size {
    every i in 0..j { list[i] <= list[j] }
  }

  spec last = parts[parts.size - 1]
  spec others = parts[..parts.size - 1]
  claim within(list, parts) == within(list, others) + list.filter(record => last.has(record.rank))

  if list.size > 0 {
    spec front = list[..list.size - 1]
    spec top = list[list.size - 1]
    last_part_comes_last(front, parts)
    if others.any(part => part.has(top.rank)) { filter_none(list, record => last.has(record.rank)) }
  }
}
