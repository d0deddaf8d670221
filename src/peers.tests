import ./fixtures { blank_status }

fn status(node: NodeId, sent_at: Size) -> Frozen<Status> {
  Frozen.of(Status { ..blank_status(node), sent_at })
}

test "a silent node leads until patience runs out" {
  var peers = Peers(3, 10, 0)
  for node in [1, 2] { peers.hear(status(node, 7), 8) }
  expect peers.leader(10) == 0 and not peers.has_heard_all_living(10)
  expect peers.leader(11) == 1 and peers.has_heard_all_living(11)
  expect peers.living(18).size == 2 and peers.living(19).is_empty()
}

test "a node counts as heard lately for half of the patience, from the start too" {
  var peers = Peers(3, 10, 0)
  peers.hear(status(1, 2), 3)
  expect peers.heard_lately(5) == [0, 1, 2] and peers.heard_lately(6) == [1]
  expect peers.heard_lately(9).is_empty()
}

test "a false alarm doubles the patience" {
  var peers = Peers(1, 10, 0)
  peers.hear(status(0, 0), 10)
  expect peers.leader(21) is none
  peers.hear(status(0, 20), 21)
  expect peers.leader(41) == 0 and peers.leader(42) is none
}

test "a status that was overtaken on the way doesn't replace the newer one" {
  var peers = Peers(1, 10, 0)
  peers.hear(status(0, 4), 5)
  peers.hear(status(0, 2), 6)
  expect peers.living(16).map(known => known.sent_at) == [4]
}
