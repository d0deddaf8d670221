import sim
import ./network { Conditions }
import ./outages { Outage, Schedule }
import ./report
import ./setups { Capacities }
import ./tables { Layout }

const perfect = Conditions { loss: 0, duplication: 0, max_delay: 1 }
const rough = Conditions { loss: 20, duplication: 20, max_delay: 5 }

type Shape = shuffled | ascending | descending | few_keys | flood

// Makes `count` lines that each have a key of four digits, and then their own position.
fn shaped_lines(shape: Shape, count: Size) -> List<Text> {
  var rng = random.new(count), lines = List<Text>()
  for position in 0..count {
    key = match shape {
      :shuffled => rng.below(10_000)
      :ascending => position
      :descending => count - position
      :few_keys => rng.below(3)
      :flood => 7
    }

    lines.push("{key.zero_pad(4)}\t{position}")
  }

  lines
}

fn setup_of(
  capacities: Capacities,
  conditions: Conditions = rough,
  crashes: [Outage] = [],
  cut_offs: [Outage] = [],
) -> Setup {
  Setup {
    capacities,
    sample_size: 100,
    conditions,
    outages: Schedule { crashes, cut_offs },
    seed: 1,
  }
}

// Sorts the lines, and checks the spec's rules without the program's own idea of the order.
fn checked_sort(lines: [Text], run_size: input.RunSize, setup: Setup) -> Outcome {
  outcome = sort(Input(records.parse(lines.join("\n")), run_size), setup)
  output = outcome.pieces.flat_map(piece => piece.records.map(record => record.line().utf8_lossy()))
  expect output == lines.sorted_by(line => line[..4])

  totals = outcome.totals
  for id, capacity in setup.capacities {
    expect outcome.held_by(id) <= totals.nodes[id].peak <= capacity
  }

  // Every batch is accounted for.
  expect totals.batches.sent + totals.batches.duplicated
    == totals.batches.lost
      + totals.batches.undeliverable
      + totals.receipts.values().sum()
      + totals.batches_in_flight

  // This panics unless every dividing point of every plan is a record that can be shown.
  report.write(outcome, Layout {}, :timeline, _ => {})
  outcome
}

test "the pieces are in proportion to capacity, even in a flood of one key" {
  outcome = checked_sort(shaped_lines(each(Shape.all), 3000), 10, setup_of([760, 1510, 2260]))
  expect outcome.totals.plans == 1 and outcome.pieces.size == 3
  for id, share in [500, 1000, 1500] { expect (outcome.held_by(id) - share).abs() < 150 }
}

test "on a perfect network, each record is sent once" {
  totals = checked_sort(shaped_lines(:shuffled, 900), 10, setup_of([500, 500, 500], perfect)).totals
  sent = totals.nodes.sum(node => node.records_sent)
  expect sent + totals.local_records == 900
  expect totals.nodes.sum(node => node.records_received) == sent
}

test "an overflowing receiver's interval is divided while its batches are still on the way" {
  // With no sample, the first plan gives everything to the largest node.
  setup = Setup { ..setup_of([400, 600, 500]), sample_size: 0 }
  outcome = checked_sort(shaped_lines(each(Shape.all), 1200), 5, setup)
  expect outcome.totals.batches_that_were(:overflowed) > 0
  expect outcome.totals.batches_that_were(:trimmed) > 0
  expect [0, 1, 2].all(id => outcome.held_by(id) > 0)
}

test "the sort finishes with no room to spare, and is refused with less" {
  setup = Setup { ..setup_of([105, 5, 35, 175]), sample_size: each(0, 3, 100) }
  shape = each(Shape.all)
  _ = checked_sort(shaped_lines(shape, 300), 5, setup)
  expect checked_sort(shaped_lines(shape, 301), 5, setup) fails :too_little_room(300)
}

test "a node that can't hold a run sits out, and its room isn't counted" {
  node = each(0, 1, 2)
  var capacities = List.filled(3, Size(55))
  capacities[node] = each(1, 4)
  setup = setup_of(capacities, crashes: [Outage { node: each(0, 1, 2), from: 50, until: 120 }])
  outcome = checked_sort(shaped_lines(each(Shape.all), 100), 5, setup)
  expect outcome.totals.nodes[node] == NodeTotals { capacity: capacities[node] }
  expect checked_sort(shaped_lines(:flood, 101), 5, setup) fails :too_little_room(100)
}

test "a sort is refused when only a node that sits out is left" {
  setup = setup_of([200, 4], crashes: [Outage { node: 0, from: 20, until: none }])
  expect checked_sort(shaped_lines(:flood, 100), 5, setup) fails :too_little_room(0)
}

test "one node will do, and so will no records" {
  expect checked_sort(shaped_lines(:shuffled, 9), 1, setup_of([10])).pieces.size == 1
  expect checked_sort([], 1, setup_of([1, 1])).pieces.is_empty()
}

test "a seed repeats its run" {
  lines = shaped_lines(:shuffled, 200)
  setup = setup_of([100, 150])
  expect checked_sort(lines, 5, setup) == checked_sort(lines, 5, setup)
  expect checked_sort(lines, 5, setup) != checked_sort(lines, 5, Setup { ..setup, seed: 2 })
}

test "a crashed receiver's interval is divided among the others" {
  node = each(0, 1, 2)  // Node 0 is the leader.
  setup = setup_of([420, 420, 420], crashes: [Outage { node, from: 60, until: none }])
  outcome = checked_sort(shaped_lines(each(Shape.all), 600), 2, setup)
  expect outcome.totals.nodes[node].records_received > 0 and outcome.held_by(node) == 0
  expect [0, 1, 2].all(id => id == node or outcome.held_by(id) > 250)
  expect outcome.totals.batches.undeliverable > 0
}

test "any node may crash at any tick, for good or for a while" {
  lines = shaped_lines(:few_keys, 40)
  node = each(0, 1, 2)
  length: Size? = each(none, 1, 50)
  for from in 0..checked_sort(lines, 2, setup_of([22, 30, 22])).ticks {
    crash = Outage { node, from, until: length.map(ticks => from + ticks) }
    _ = checked_sort(lines, 2, setup_of([22, 30, 22], crashes: [crash]))
  }
}

test "the sort waits for a node whose room it needs, but not for one that's gone" {
  lines = shaped_lines(:shuffled, 150)
  crash = Outage { node: 1, from: 30, until: 900 }
  expect checked_sort(lines, 2, setup_of([100, 100], crashes: [crash])).ticks > 900

  one_gone = setup_of([100, 100], crashes: [Outage { ..crash, until: none }])
  expect checked_sort(lines, 2, one_gone) fails :too_little_room(98)

  all_gone = setup_of([100], crashes: [Outage { node: 0, from: 0, until: none }])
  expect checked_sort([], 2, all_gone) fails :no_nodes_left
}

test "two leaders with plans of their own come to agree" {
  cut_off = Outage { node: each(0, 1, 2), from: each(0, 20, 60), until: 300 }
  setup = setup_of([120, 120, 120], cut_offs: [cut_off])
  expect checked_sort(shaped_lines(:shuffled, 300), 2, setup).totals.plans >= 3
}

test "a node that's cut off, however late, has to be back before its piece is collected" {
  lines = shaped_lines(:shuffled, 40)
  node = each(0, 1)
  for from in 0..checked_sort(lines, 2, setup_of([22, 22])).ticks {
    setup = setup_of([22, 22], cut_offs: [Outage { node, from, until: 300 }])
    expect checked_sort(lines, 2, setup).ticks > 300
  }
}

test "nothing gets to a node that's cut off, or from it" {
  cut_off = Outage { node: each(0, 1), from: 0, until: none }
  setup = setup_of([10, 10], perfect, cut_offs: [cut_off])
  totals = checked_sort(shaped_lines(:shuffled, 9), 1, setup).totals

  // The two messages of the last tick are still on the way.
  expect totals.control.undeliverable == totals.control.sent - 2
}

test "the sort finishes on a network that loses nine messages in ten" {
  terrible = Conditions { loss: 90, duplication: 50, max_delay: 9 }
  _ = checked_sort(shaped_lines(each(Shape.all), 100), 5, setup_of([30, 50, 45], terrible))
}

fn kept_by(node: Node) -> Int { node.storage.holdings.sum(holding => holding.records.size) }

// Replays a sort, and counts each node's records from the outside, without reading any `peak`. A
// node has a batch in hand as that arrives, and a whole run as it sends a batch of it.
fn measured_peaks(source: Input, setup: Setup) -> List<Int> {
  var cluster = Cluster(source, setup), peaks = List.filled(setup.capacities.size, 0)
  while cluster.pieces is none {
    for id in 0..peaks.size { cluster.start_or_stop(id, source) }
    for envelope in cluster.network.arrivals(cluster.now) {
      kept = cluster.nodes[envelope.to].map(node => kept_by(node)) else 0
      receipts = cluster.totals.receipts.values().sum()
      cluster.deliver(envelope, source)
      if envelope.message is :batch(batch) and cluster.totals.receipts.values().sum() > receipts {
        peaks[envelope.to] = max(peaks[envelope.to], kept + batch.records.size)
      }
    }

    for id in 0..peaks.size {
      var twin = copy cluster.nodes[id] else continue
      var outbox = Outbox {}
      twin.on_tick(cluster.now, source, edit outbox)
      for (_, message) in outbox.messages {
        :batch(batch) = message else continue
        in_hand = min(source.run_size, source.record_count() - batch.run * source.run_size)
        peaks[id] = max(peaks[id], kept_by(twin) + in_hand)
      }

      cluster.tick(id, source)
    }

    cluster.now += 1
  }

  peaks
}

fn printed_peaks(outcome: Outcome) -> List<Int> {
  var printed = List<u8>()
  report.write(outcome, Layout {}, :summary, text => printed.extend(text))
  rows = printed.utf8_lossy().lines().map(line => line.words().map(word => copy word))
  header = rows.find_where(row => row.first() == "node") else never
  column = rows[header].find("peak") else never
  rows[header + 1..][..outcome.totals.nodes.size].map(row => row[column].to_int() else never)
}

test "the printed peak is the most that a node ever held, even before it crashed" {
  outage = Outage { node: each(0, 2), from: each(25, 60), until: each(none, 70, 300) }
  capacities: Capacities = [150, 7, 400, 210]
  failing = each(
    setup_of(capacities),
    setup_of(capacities, crashes: [outage]),
    setup_of(capacities, cut_offs: [outage]),
  )
  setup = Setup { ..failing, sample_size: each(0, 100) }
  source = Input(records.parse(shaped_lines(:shuffled, 303).join("\n")), 7)
  expect printed_peaks(sort(source, setup)) == measured_peaks(source, setup)
}

type Small = Size where it <= 4
type Tick = Size where it <= 200
type Loss = network.Loss where it <= 60
type Delay = nodes.Delay where it <= 12
type Rooms = List<u8> where 1 <= it.size <= 6

data Fault { is_crash: Bool, node: u8, from: Tick, length: Tick? }

data Trial {
  shape: Shape,
  rooms: Rooms,
  faults: List<Fault>,
  spare_percent: network.Percent?,
  extra_run_size: Small,
  sample_size: Small,
  loss: Loss,
  duplication: network.Percent,
  max_delay: Delay,
  seed: Int,
}

type Prospect = survives | comes_back | crashes | is_cut_off

type Members = List<(Small, Prospect)> where 1 <= it.size <= 5

// Every outage begins at once, so that the sort can't finish ahead of it.
test "one record more than the survivors can hold is refused" (members: Members) {
  var outages = Schedule {}, room = 0
  for node, (own_room, prospect) in members {
    outage = Outage { node, from: 0, until: none }
    match prospect {
      :survives => {}
      :comes_back => outages.crashes.push(Outage { ..outage, until: 50 })
      :crashes => outages.crashes.push(outage)
      :is_cut_off => outages.cut_offs.push(outage)
    }

    if prospect is :survives | :comes_back { room += own_room }
  }

  setup = Setup { ..setup_of(members.map(member => member.0 + 2)), outages }
  if members.all(member => member.1 is :crashes | :is_cut_off) {
    expect checked_sort(shaped_lines(:flood, 1), 2, setup) fails :no_nodes_left
  } else {
    _ = checked_sort(shaped_lines(:flood, room), 2, setup)
    expect checked_sort(shaped_lines(:flood, room + 1), 2, setup) fails :too_little_room(room)
  }
}

// The input fills the survivors exactly, unless the trial leaves some of their room spare.
test "whatever fails, the sort finishes if the survivors have room" (trial: Trial) {
  var outages = Schedule {}, lost = Set<Int>()
  for fault in trial.faults {
    node = fault.node % trial.rooms.size
    until = fault.length.map(ticks => fault.from + ticks + 1)
    if until is none and not lost.has(node) and lost.size + 1 == trial.rooms.size { continue }
    if until is none { lost.add(node) }
    edit list = if fault.is_crash { outages.crashes } else { outages.cut_offs }
    list.push(Outage { node, from: fault.from, until })
  }

  var room = 0
  for node, own_room in trial.rooms {
    if not lost.has(node) { room += own_room }
  }

  count = room - room * (trial.spare_percent else 0) / 100
  run_size = 1 + trial.extra_run_size
  _ = checked_sort(shaped_lines(trial.shape, count), run_size, Setup {
    capacities: trial.rooms.map(own_room => Size(own_room) + run_size),
    sample_size: trial.sample_size,
    conditions: Conditions {
      loss: trial.loss,
      duplication: trial.duplication,
      max_delay: trial.max_delay,
    },
    outages,
    seed: trial.seed,
  })
}

const usual = Conditions { loss: 5, duplication: 5, max_delay: 5 }

// Sorts on equal nodes that could each hold everything, so that none is short of room.
fn sort_with_cut_off(node_count: Size, cut_off: Outage, seed: Int) -> Outcome {
  setup = setup_of(List.filled(node_count, Size(60 * node_count)), usual, cut_offs: [cut_off])
  checked_sort(shaped_lines(:ascending, 50 * node_count), 1, Setup { ..setup, seed })
}

fn expect_no_harm_to_others(node_count: Size, cut_off: Outage, seed: Int) {
  outcome = sort_with_cut_off(node_count, cut_off, seed)

  // Of two nodes, either may finish the whole sort alone, before they can share a plan again.
  ended_alone =
    outcome.timeline.last()?.action is some(:announced(plan)) and not plan.version.is_shared
  if node_count == 2 and ended_alone { return }

  for id in 0..node_count {
    if id == cut_off.node { continue }

    // An equal share is 50 records.
    expect outcome.held_by(id) >= 40

    // Once they have settled on a first plan, two or more healthy nodes give up nothing.
    if node_count > 2 and cut_off.from >= 30 {
      expect outcome.totals.nodes[id].peak <= outcome.held_by(id) + 1
    }
  }
}

type NodeCount = Size where 2 <= it <= 6

test "a node that's cut off never costs the others their shares" (
  node_count: NodeCount,
  node: u8,
  from: Tick,
  length: Tick,
  seed: Int,
) {
  cut_off = Outage { node: node % node_count, from, until: from + length + 1 }
  expect_no_harm_to_others(node_count, cut_off, seed)
}

test "a sort that one of two nodes has finished alone isn't done again when they meet" {
  outcome = sort_with_cut_off(2, Outage { node: 1, from: 1, until: 137 }, 47)
  expect outcome.held_by(1) == 100 and outcome.ticks < 160
}

// A silence of 40 ticks is taken for a crash.
test "a node that's back just as it's given up on costs the others nothing" {
  (node, from) = (each(0, 1, 3), each(0, 6, 30))
  for until in from + 35..from + 55 {
    expect_no_harm_to_others(4, Outage { node, from, until }, until)
  }
}

fn bytes_to_sort(lines: [Text], setup: Setup) -> Int {
  source = Input(records.parse(lines.join("\n")), 1)
  sim.bytes_allocated(() => { _ = sort(source, setup) })
}

type ManyNodes = Size where 3 <= it <= 24

// Padding doesn't change the order, so both sorts send just the same messages.
test "a key is copied only a few times, however many nodes and messages there are" (
  node_count: ManyNodes,
  shape: Shape,
  is_padded_in_front: Bool,
  sample_size: Small,
  crash_at: Tick?,
) {
  crashes = if crash_at is some(from) { [Outage { node: 0, from, until: none }][..] } else { [] }
  setup = Setup {
    ..setup_of(List.filled(node_count, Size(60)), perfect, crashes: crashes),
    sample_size: sample_size + 1,
  }

  padding = "x".repeat(1000)
  short = shaped_lines(shape, 48).map(line => copy line[..4])
  long = short.map(key => if is_padded_in_front { padding + key } else { key + padding })
  extra = bytes_to_sort(long, setup) - bytes_to_sort(short, setup)
  expect extra / (long.size * padding.size) <= 12
}
