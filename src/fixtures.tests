// Short ways to write the values that many tests need.
import ./intervals { Interval, Point }
import ./records { Rank, Record }

// Makes a record of each character, with that character as its key.
pub fn records_of(keys: Str) -> List<Record> {
  records.parse(keys.char_list().map(key => "{key}\n").join("")) catch _ {
    panic("a text key takes any line")
  }
}

pub fn keys_of(found: [Record]) -> Text {
  found.map(record => record.rank.key.utf8_lossy()).join("")
}

pub fn rank(key: Str, position: Size = 0) -> Point { Frozen.of(Rank { key: key.bytes, position }) }

// The interval of the keys from `start` up to `end`, or with no end if that's "".
pub fn span(start: Str, end: Str) -> Interval {
  Interval { start: rank(start), end: if end.is_empty() { none } else { rank(end) } }
}
