# Notes

## Open questions
- **With just two nodes, should the one that wasn't cut off keep what it has gathered?** Neither can
  tell which of them it was, so they divide the input again when they meet. Each ends with its share,
  but the healthy one may have to gather it a second time.

## Rules that must always hold
1. Whatever the keys, nodes and faults, the pieces contain every input record exactly once, with its
   line unchanged.
2. Read in order, the pieces are in the order that the keys give. Records that tie on every key stay
   in their original order, also with `:desc`.
3. No node ever holds more records than its storage limit.
4. A batch that's late, repeated or cut for an old interval never adds or hides a record.
5. Records that tie on every key are a flood, however their numbers are written, and can be divided
   among several nodes.
6. If the nodes that survive have room for the input, the sort finishes. If they don't, it says so
   and gives no pieces.
7. No plan has pieces that overlap.
8. Numbers are ordered by their exact value, however long they are and however they're written.
9. The header is never sorted among the records, and never costs a node any room.
10. Records that tie come out in the order of their files as given, and then of their lines.
11. Every file name and line number that's printed leads to the very line that's meant.
12. No record is sorted under a header that its own file doesn't begin with.
13. A table sorts in the same order with or without byte order marks and Windows line ends, and every
    line still comes out unchanged.

## Other rules
- Several files are sorted as one input, in the order given, and every option applies to the whole.
  The pieces and totals are those that the same records would give in one file. A file that's named
  twice is read twice, and an empty file adds nothing.
- A file's last line ends with the file, even with no line feed. It's never joined to the next file's.
- With two or more files, even empty ones, every `line N` in a heading, the timeline or a message is
  `NAME line N`. N counts from 1 in that file. NAME is as given, except that control characters,
  direction marks, bytes that aren't UTF-8 and the brace of a leading `{"` are escaped, as in `\x09`.
- The first file that can't be read or isn't UTF-8 is refused by name, even if it's the only one.
  That's ahead of a bad number in any file, and of a key that doesn't fit the header.
- The input has to be UTF-8. A blank line is a record, and a byte order mark or a carriage return
  is printed with its line.
- Tabs separate columns, and quotes mean nothing special. A column that a line doesn't reach is empty.
- Text is compared byte by byte, so "10" comes before "9", and a prefix before the longer text.
  `:desc` reverses that key alone, so empty text then comes last.
- A number is an optional sign, digits 0 to 9, and optionally a point and more digits. An empty one is
  missing. Missing numbers tie, and come last in both directions.
- Anything else in a number column is bad input, even where an earlier key would decide. The message
  gives the first such line, and the text of its first such key.
- One byte order mark that begins a line, any line, is no part of any key or of a column's name. Nor is
  one carriage return that ends it. A second one, or one elsewhere in the line, is part of its column.
  A file with just a mark isn't empty: it has one blank line.
- A key's COLUMN is what's left after taking off a final `:desc`, and then a final `:number`. If it's
  all digits, it's a position, however large. Otherwise it's a name, matched exactly.
- These are bad options, and the message quotes the key: an empty COLUMN, position 0, a position
  beyond the header's columns, a name with no header, and a name that the header lacks or has twice.
- Bad options and bad input print nothing on standard output, and come before any refusal for lack of
  room.
- The header is in no total, but line numbers count it everywhere. An empty input has no header, and a
  blank first line is a header with one column.
- With several files, the header is the first line of the first that isn't empty. Each later file that
  has any bytes must begin with the same names in the same order, with or without a byte order mark or
  carriage return, and that line is left out. Further down a file, such a line is a record.
- The first file that begins otherwise is refused, and the message gives its line 1 and the header's.
  That comes after any file that can't be read or isn't UTF-8, and ahead of a bad number or a key that
  doesn't fit the header.
- A key's name is a bad option when the input is empty, even with `--header`. So a job that sorts by
  name exits with 2 on an export of no bytes. One with just a header sorts.
- `--show records` prints the header first, even if no records follow, and `--show all` begins with
  `header: ` and that line. The summary and the timeline leave it out, and a refused sort prints nothing.
- Headings and the timeline's dividing points show all of a record's keys, in key order, as its line
  has them. They and messages leave out a mark or a carriage return that's no part of the key. In a
  heading or the timeline, any other carriage return shows as U+FFFD, as any control character does.
- The input is in a shared, read-only store that doesn't fail. Each node reads its own share, and the
  others take that share over while it's down.
- A storage limit counts records, whatever their length: those that a node keeps, and those that it
  has in hand to sort or to merge. Its bookkeeping doesn't count, which is the plan and a note of which
  batches have arrived. Nor does a batch that it has cut from a run, which is on the network by then.
- The sample of keys is bookkeeping too, and doesn't count against capacity. Every node gets all of the
  samples with the plan, which can be far more than a small node could hold as records.
- Each node sets aside one batch's worth of its capacity for the records in hand, and the rest is its
  room. The default batch is a hundredth of a node's share of the input, rounded up. It's halved
  until the input fits, on the fewest surviving nodes that could hold it with a batch of 1.
- A nearly full cluster isn't refused for being slow. The batch shrinks to fit, which can take minutes.
  Giving `--batch` gets a quick refusal instead.
- A node that can't hold the default batch sits out. It has no room, the others take it to have
  crashed, and their messages to it count as undeliverable. A `--batch` has to fit every node.
- A node that crashes forgets everything, including finished pieces. One that's cut off keeps running,
  but its pieces can't be collected until it's back. A message is blocked if either end is cut off
  when it arrives, whenever it was sent.
- An outage with no end is for good. The sort is refused on the tick that such outages leave too
  little room, but it waits for a node that's due back, however long that takes.
- A long wait isn't skipped, since the totals count its heartbeats. Waiting 100 million ticks for a
  node takes about 40 s with two nodes, and prints nothing meanwhile.
- An outage that's set for after the sort has finished never happens.
- A node is presumed to have crashed after a silence of eight times `--delay`. Each time that turns
  out to be wrong, or the node comes back, the wait for that node doubles. The leader makes no plan
  without it while another node has heard from it within half of that wait.
- A node that comes back from being cut off takes up the plan that the others share, and drops what
  it gathered alone. They keep what they have, so it may end with no records.
- If nodes that were all running lose touch so that each is alone, as two do when either is cut off,
  none can tell which was cut off. When they meet, the whole input is divided among them again, unless
  the sort has been finished by then. A node that was alone because the others were down keeps what
  it has.
- A node may own several pieces, or none. Pieces with no records aren't listed.
- A receiver that overflows keeps a lower part of its interval that fits, and the rest is divided among
  the others.
- A node that overflowed may be given part of that interval back, but only after it has finished
  the part that it kept and still has room.
