// When nodes fail, and when they come back.
import ./dividing { NodeId }

// A node is out from tick `from` until just before tick `until`, or for good if there's none.
pub data Outage { node: NodeId, from: Size, until: Size? }

Outage is Shown {
  fn text(self) -> Text {
    if @until is some(end) { "{@node}@{@from}..{end}" } else { "{@node}@{@from}" }
  }
}

pub Outage is FromText {
  misfit = "has to be NODE@TICK, or NODE@TICK..LATER_TICK"

  fn read(text: Str) -> Outage? {
    (node, ticks) = text.cut('@')
    (from, until) = (try ticks).cut_text("..")
    outage = Outage { node: try parse_size(node), from: try parse_size(from), until: none }
    end = try parse_size(until else return outage)
    if end > outage.from { Outage { ..outage, until: end } } else { none }
  }
}

fn parse_size(text: Str) -> Size? { Size.of(try text.parse_digits(10)) }

// A node that crashes forgets everything. One that's cut off keeps running, but nothing gets to it
// or from it, so it and the others each take the other side to have crashed.
pub data Schedule { crashes: List<Outage> = [], cut_offs: List<Outage> = [] }

fn Outage.affects(self, node: NodeId, now: Size) -> Bool {
  @node == node and @from <= now and not (@until is some(end) and end <= now)
}

pub fn Schedule.is_down(self, node: NodeId, now: Size) -> Bool {
  @crashes.any(crash => crash.affects(node, now))
}

pub fn Schedule.is_cut_off(self, node: NodeId, now: Size) -> Bool {
  @cut_offs.any(cut_off => cut_off.affects(node, now))
}

// True if the node never has an outage with no end.
pub spec fn Schedule.survives(self, node: Int) -> Bool {
  every outage in @crashes + @cut_offs { outage.node != node or outage.until is not none }
}

// True if no outage of the node's that has begun by `now` is one with no end.
pub spec fn Schedule.survives_to(self, node: Int, now: Int) -> Bool {
  every outage in @crashes + @cut_offs {
    outage.node != node or outage.until is not none or outage.from > now
  }
}

pub fn Schedule.is_gone_for_good(self, node: NodeId, now: Size) -> Bool {
  claim result == not @survives_to(node, now)

  // Nobody gives up on a node that will be heard from again.
  claim every later: Size {
    if result and later >= now { @is_down(node, later) or @is_cut_off(node, later) }
  }

  (@crashes + @cut_offs).any(outage => outage.affects(node, now) and outage.until is none)
}

// Returns tick 0, and each tick on which an outage begins.
pub fn Schedule.turning_points(self) -> List<Size> {
  // Nobody is lost on any other tick.
  claim every now: Size {
    any tick in result {
      every node: Int { @survives_to(node, tick) == @survives_to(node, now) }
    }
  }

  outages = @crashes + @cut_offs
  var ticks: List<Size> = [0]
  for done, outage in outages {
    invariant every now: Size {
      any tick in ticks {
        tick <= now
          and every earlier in outages[..done] { earlier.from <= tick or earlier.from > now }
      }
    }

    ticks.push(outage.from)
  }

  ticks
}
