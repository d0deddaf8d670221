// Short ways to write the values that many tests need.
import ./dividing { NodeId }
import ./input { Input }
import ./intervals { Interval, Point }
import ./plans { Status }
import ./records { Rank, Record }

// Makes a record of each character, with that character as its key.
fn records_of(keys: Str) -> List<Record> {
  records.parse(keys.char_list().map(key => "{key}\n").join("")) catch _ {
    panic("a text key takes any line")
  }
}

// Each run has four records.
pub fn input_of(keys: Str) -> Input { Input(records_of(keys), 4) }

// The keys from a to h, in the runs "hfdb" and "geca".
pub fn two_runs() -> Input { input_of("hfdbgeca") }

pub fn keys_of(found: [Record]) -> Text {
  found.map(record => record.rank.code.utf8_lossy()).join("")
}

pub fn point(key: Str, position: Size = 0) -> Point {
  Frozen.of(Rank { code: key.bytes, position })
}

// Makes a point of each character.
pub fn points(keys: Str) -> List<Point> { keys.char_list().map(key => point("{key}")) }

// The interval of the keys from `start` up to `end`, or with no end if that's "".
pub fn span(start: Str, end: Str) -> Interval {
  Interval { start: point(start), end: if end.is_empty() { none } else { point(end) } }
}

// The status of a node that has just started, and has no plan and no room.
pub fn blank_status(node: NodeId) -> Status {
  Status {
    node,
    started_at: 0,
    sent_at: 0,
    hears: [],
    version: plans.no_version,
    room: 0,
    holdings: [],
    sample: [],
  }
}
