import ./fixtures { point, points, span }
import ./intervals { everything }

fn sample_of(keys: Str) -> Sample { Sample(points(keys), 600) }

test "the pieces are in proportion to the room" {
  expect sample_of("ecadb").divide(everything(), [100, 0, 300, 200]) == [
    Piece { interval: span("", "a"), owner: 0 },
    Piece { interval: span("a", "d"), owner: 2 },
    Piece { interval: span("d", ""), owner: 3 },
  ]
}

test "a gap with no sampled record goes whole to the node with the most room" {
  expect sample_of("abe").divide(span("b", "e"), [5, 9, 7])
    == [Piece { interval: span("b", "e"), owner: 1 }]
}

test "a flood of one key is divided by position" {
  flood = Sample([point("k", 25), point("k", 50), point("k", 75)], 100)
  expect flood.divide(everything(), [1, 3]).map(piece => piece.interval.end)
    == [point("k", 25), none]
}

test "an estimate goes by the sampled records in an interval" {
  expect sample_of("abcde").estimate(everything()) == 600
  expect sample_of("abcde").estimate(span("a", "c")) == 200
  expect sample_of("").estimate(span("a", "c")) == 600
}

test "no piece is empty, or goes to a node with no room" (positions: List<u8>, room: List<Size>) {
  rooms = room + [1]
  pieces = Sample(positions.map(position => point("", position)), 999).divide(everything(), rooms)
  expect pieces.all(piece => not piece.interval.is_empty() and rooms[piece.owner] > 0)
}

test "no share is a whole stretch short of its proportion" (count: u8, room: List<u16>) {
  rooms: List<Size> = room.map(spare => Size(spare)) + [1]
  for node, share in apportion(count, rooms) {
    expect (share + 1) * rooms.sum() > count * rooms[node]
  }
}
