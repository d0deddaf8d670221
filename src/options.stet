// The command line.
import cli
import ./choices { Choice }
import ./input { RunSize }
import ./network { Conditions, Loss, Percent }
import ./nodes { Delay }
import ./outages { Outage, Schedule }
import ./report { Detail }
import ./setups { Capacities, Setup, ticks_per_share }

// Sorts lines by their tab-separated columns, on simulated nodes of uneven capacity.
pub data Options {
  // the records, one to a line, sorted as one input (default: standard input)
  files: List<cli.File>,
  nodes: NodeList,          // how many records each node can hold, as in 400,250,150
  key: List<cli.AnyText>,   // a column to sort by, as in 2, city:desc or 3:number:desc (default: 1)
  header: Bool,             // the first line names the columns, and isn't sorted
  batch: RunSize?,          // how many records a node reads and sorts at a time
  samples: Size = 100,      // how many keys each node samples
  loss: Loss = 5,           // the percentage of messages that are lost
  duplicates: Percent = 5,  // the percentage of the rest that arrive twice
  delay: Int = 5,           // the most ticks that a message takes (1 to 65535)
  crash: List<Outage>,      // crash a node, as in 2@60, or restart it too, as in 2@60..200
  cut_off: List<Outage>,    // cut a node off from the others, in the same form
  seed: Int = 1,            // the same seed repeats a run
  show: Detail = :all,      // what to print
}
  where batch is none or nodes.capacities.all(capacity => capacity >= (batch else 0)),
    "--batch is more than a node can hold",
    1 <= delay <= 65535, "--delay must be from 1 to 65535",
    (crash + cut_off).all(outage => outage.node < nodes.capacities.size),
    "an outage names a node that isn't there (they're numbered from 0)"

pub Options is cli.Cli {
  files as "FILE",
  nodes as "--nodes CAPACITIES",
  key as "--key COLUMN",
  crash as "--crash NODE@TICK",
  cut_off as "--cut-off NODE@TICK",
  show as "--show"
}

pub data NodeList { capacities: Capacities }

NodeList is Shown {
  fn text(self) -> Text { @capacities.map(capacity => "{capacity}").join(",") }
}

pub NodeList is FromText {
  misfit = "has to list capacities of 1 or more, as in 400,250,150"

  fn read(text: Str) -> NodeList? {
    var capacities = List<Size>()
    for part in text.split(',') {
      capacity = try Size.of(try part.parse_digits(10))
      if capacity == 0 { return none }
      capacities.push(capacity)
    }

    NodeList { capacities }
  }
}

pub fn Options.choices(self) -> List<Choice> {
  @key.map(written => choices.parse(written.text(), @header))
}

// What `--batch` and the messages about room call a batch, the code calls a run. A `Batch`, which
// the totals count, is the part of a run that goes to one receiver.
//
// By default a run is about what a node reads in one tick. Each node has to set that much aside, so
// it's halved for as long as that would leave too little room for an input that could fit.
pub fn Options.run_size(self, record_count: Size) -> RunSize {
  // The default never gets a sort refused, on any tick, that the smallest batch would let go on.
  claim every now: Size {
    if @batch is none and @setup().room_at(now, 1) >= record_count {
      @setup().room_at(now, result) >= record_count
    }
  }

  // However uneven the nodes are, the runs are few, unless the input needs the room.
  spec most_runs = @nodes.capacities.size * ticks_per_share
  spec is_roomy = every now: Size {
    @setup().room_at(now, max(record_count.ceil_div(most_runs), 1)) >= record_count
  }

  claim if @batch is none and is_roomy { record_count <= result * most_runs }

  if @batch is some(size) { return size }
  setup = @setup()

  // Nothing will help, so have the refusal say how much room there is at best.
  if setup.room_left(0, 1) < record_count { return 1 }

  var size = max(record_count.ceil_div(setup.capacities.size * ticks_per_share), 1)
  ticks = setup.outages.turning_points()
  while ticks.any(tick => setup.room_left(tick, size) < record_count <= setup.room_left(tick, 1)) {
    size /= 2
  }

  size
}

pub fn Options.setup(self) -> Setup {
  Setup {
    capacities: @nodes.capacities,
    sample_size: @samples,
    conditions: Conditions { loss: @loss, duplication: @duplicates, max_delay: Delay(@delay) },
    outages: Schedule { crashes: @crash, cut_offs: @cut_off },
    seed: @seed,
  }
}
