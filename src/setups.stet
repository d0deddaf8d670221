// What a sort is run on, and whether those nodes have room for the input as some are lost for good.
import ./input { Input, RunSize }
import ./network { Conditions }
import ./outages { Schedule }

// Whatever the input's size, a node reads its share in this many ticks at most.
pub const ticks_per_share = 100

pub type Capacities = List<Size> where not it.is_empty()

pub data Setup {
  capacities: Capacities,
  sample_size: Size,
  conditions: Conditions,
  outages: Schedule = Schedule {},
  seed: Int,
}

// Why a sort can never finish. `room` is what the surviving nodes have between them.
pub type Failure = no_nodes_left | too_little_room(room: Size)

// True if the nodes that are never lost for good can hold the input, besides a run each.
pub spec fn Setup.has_room_for(self, source: Input) -> Bool {
  ids = range_list(0, @capacities.size)
  ids.any(id => @outages.survives(id))
    and ids.sum(id => if @outages.survives(id) {
      max(@capacities[id] - source.run_size, 0)
    } else {
      0
    }) >= source.contents().size
}

// The room in the nodes that haven't been lost for good by `now`.
pub spec fn Setup.room_at(self, now: Int, run_size: Int) -> Int {
  range_list(0, @capacities.size).sum(id => {
    if @outages.survives_to(id, now) { max(@capacities[id] - run_size, 0) } else { 0 }
  })
}

pub fn Setup.room_left(self, now: Size, run_size: RunSize) -> i128 {
  claim result == @room_at(now, run_size)

  var room = i128(0)
  for id, capacity in @capacities {
    if not @outages.is_gone_for_good(id, now) { room += max(capacity - run_size, 0) }
  }

  room
}

fn Setup.has_node_left(self, now: Size) -> Bool {
  claim result == any id in 0..@capacities.size { @outages.survives_to(id, now) }

  for id in 0..@capacities.size {
    if not @outages.is_gone_for_good(id, now) { return true }
  }

  false
}

// The nodes can't tell a lost peer from a slow one, and would wait for it forever. So it's the
// simulation that gives up, once the nodes that are left can't hold the input.
pub fn Setup.hopeless(self, source: Input, now: Size) -> Failure? {
  spec is_any_left = any id in 0..@capacities.size { @outages.survives_to(id, now) }
  spec room_left = @room_at(now, source.run_size)
  claim match result {
    none => is_any_left and room_left >= source.contents().size
    :no_nodes_left => not is_any_left
    :too_little_room(told) => told == room_left and room_left < source.contents().size
  }

  claim if @has_room_for(source) { result is none }

  if not @has_node_left(now) { return :no_nodes_left }
  room = @room_left(now, source.run_size)
  if room < source.record_count() { :too_little_room(Size(room)) } else { none }
}
