# Notes

## Rules that must always hold
1. Whatever the keys, nodes and faults, the pieces contain every input record exactly once, with its
   line unchanged. A batch that's late, repeated or cut for an old interval never adds or hides one.
2. Read in order, the pieces are in the order that the keys give. Records that tie on every key are in
   the order of their files as given, and then of their lines, also with `:desc`.
3. Numbers are ordered by their exact value, however long they are and however they're written.
4. A table sorts in the same order with or without byte order marks and Windows line ends.
5. No node ever holds more records than its storage limit.
6. Records that tie on every key are a flood, however their numbers are written, and can be divided
   among several nodes.
7. If the nodes that survive have room for the input, the sort finishes. If they don't, it says so
   and gives no pieces.
8. No plan has pieces that overlap.
9. The header is never sorted among the records, and never costs a node any room. No record is sorted
   under a header that its own file doesn't begin with.
10. Every file name and line number that's printed leads to the very line that's meant.

## Other rules

### Files and lines
- Several files give the pieces and totals that the same records would give in one, and every option
  applies to the whole. A file that's named twice is read twice, and an empty file adds nothing.
- The input has to be UTF-8. A blank line is a record, and a file's last line ends with the file, even
  with no line feed.
- A line may begin with one byte order mark and end with one carriage return. They're printed with the
  line, but are no part of a key or of a column's name, so headings and messages leave them out. A
  second one, or one elsewhere in the line, is part of its column. A file with just a mark has one
  blank line.
- The header is the first line of the first file that has any bytes. So an empty input has no header,
  and a blank first line is a header with one column. Each later file that has any bytes must begin
  with the same names in the same order, and that line is left out. Further down a file, such a line is
  a record. The header is in no total, but line numbers count it.

### Keys
- Quotes mean nothing special, and a column that a line doesn't reach is empty.
- Text is compared byte by byte, so "10" comes before "9", and a prefix before the longer text.
  `:desc` reverses that key alone, so empty text then comes last.
- A number is an optional sign, digits 0 to 9, and optionally a point and more digits. An empty one is
  missing. Missing numbers tie, and come last in both directions.
- A key's COLUMN is what's left after taking off a final `:desc`, and then a final `:number`. If it's
  all digits, it's a position, however large. Otherwise it's a name, matched exactly.

### Refusals
A refusal prints nothing on standard output. If several apply, the first of these is given.
1. An option that's bad whatever the input is. That includes a `--batch` that doesn't fit every node,
   and a key with an empty COLUMN, position 0, or a name but no `--header`. A bad key is quoted.
2. The first file that can't be read or isn't UTF-8. It's named, even if it's the only one.
3. The first file that doesn't begin with the header. The message gives its line 1 and the header's.
4. A key that doesn't fit the header, which is a bad option too: a position beyond its columns, or a
   name that it lacks or has twice. So a sort by name exits with 2 on an input of no bytes, though one
   with just a header sorts.
5. The first line with anything but a number or nothing in a number column, even where an earlier key
   would decide. The message gives the line, and the text of its first such key.
6. Lack of room, on the tick that outages with no end leave too little.

### What's printed
- With two or more files, even empty ones, every `line N` in a heading, the timeline or a message is
  `NAME line N`, and N counts from 1 in that file. NAME is as given, and a tab in it is printed as it
  is. Other control characters, direction marks, bytes that aren't UTF-8 and the brace of a leading
  `{"` are escaped, as in `\x0a`.
- `--show records` prints the header first, even if no records follow, and `--show all` begins with
  `header: ` and that line. The summary and the timeline leave it out.
- Headings and the timeline's dividing points show all of a record's keys, in key order, as its line
  has them. A control character in a key, such as a carriage return, shows there as U+FFFD.
- A node may own several pieces, or none. Pieces with no records aren't listed.

### Room
- A storage limit counts records, whatever their length: those that a node keeps, and those that it
  has in hand to sort or to merge. It doesn't count a batch that the node has put on the network, or
  its bookkeeping. That's a note of which batches have arrived, and the plan, which carries every
  node's sample of keys.
- The default batch is a hundredth of a node's share of the input, rounded up. It's halved until the
  input fits, on the fewest surviving nodes that could hold it with a batch of 1. So a nearly full
  cluster can take minutes, and isn't refused for that. Giving `--batch` gets a quick refusal instead.
- A node that can't hold the default batch sits out. It has no room, the others take it to have
  crashed, and their messages to it count as undeliverable.
- A receiver that overflows keeps a lower part of its interval that fits. It may be given some of the
  rest back, but only after it has finished the part that it kept and still has room.

### Outages
- The input is in a shared, read-only store that doesn't fail. Each node reads its own share, and the
  others take that share over while it's down.
- A node that crashes forgets everything, including finished pieces. One that's cut off keeps running,
  but its pieces can't be collected until it's back. A message is blocked if either end is cut off
  when it arrives, whenever it was sent.
- An outage with no end is for good, and one that's set for after the sort has finished never happens.
- A sort that needs the room of a node that's due back waits for it, however long that takes, and
  prints nothing meanwhile. The wait isn't skipped, since the totals count its heartbeats. With two
  nodes, 100 million ticks take about 40 s.
- A node is presumed to have crashed after a silence of eight times `--delay`. Each time that turns
  out to be wrong, or the node comes back, the wait for that node doubles. The leader makes no plan
  without it while another node has heard from it within half of that wait.
- A node that comes back from being cut off takes up the plan that the others share, and drops what
  it gathered alone. They keep what they have, so it may end with no records.
- Nodes that were all running, and lost touch so that each was alone, divide the whole input again when
  they meet, unless one has finished the sort. That's what two nodes do when either is cut off, since
  neither can tell which it was. A node that was alone because the others were down keeps what it has.
