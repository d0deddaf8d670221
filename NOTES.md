# Notes

## Open questions
- **Where does the input live?** The spec lets a node crash and still wants every record, so the
  input can't live on the nodes alone. It's in a shared, read-only store that doesn't fail. Each
  node reads its own share, and the others take that share over while it's down.
- **What counts against a storage limit?** Records, whatever their length: those that a node keeps,
  and those that it has in hand to sort or to merge. Its bookkeeping doesn't count, which is the
  sample of keys, the plan and a note of which batches have arrived. Nor does a batch that it has
  cut from a run, which is on the network from then on.
- **Should the sample count too?** It doesn't, but it can be far larger than a small node, since
  every node gets all of the samples with the plan. With 100 lines on 50 nodes of capacity 3, each
  node has all 100 keys, and a line with no tab is all key. Counting them would mean a smaller sample
  and more overflows.
- **Should a nearly full cluster be refused, if sorting on it would be slow?** It isn't. The batch
  shrinks to fit, which can take minutes. Giving `--batch` gets a quick refusal instead.
- **Should a long wait be skipped?** It isn't, since the totals count its heartbeats. Waiting 100
  million ticks for a node takes about 40 s with two nodes, and prints nothing meanwhile.
- **Does an overflowing receiver give up its whole interval?** No. It keeps a lower part that fits,
  and the rest is divided among the others.

## Rules that must always hold
1. Read in order, the pieces contain every input record exactly once.
2. The records come out in order of key, and equal keys stay in their original order.
3. No node ever holds more records than its storage limit.
4. A batch that's late, repeated or cut for an old interval never adds or hides a record.
5. A flood of identical keys can be divided among several nodes.
6. If the nodes that survive have room for the input, the sort finishes. If they don't, it says so
   and gives no pieces.
7. No plan has pieces that overlap.

## Other rules
- The input has to be UTF-8. Keys are compared byte by byte, so "10" comes before "9". A line with no
  tab is all key, a blank line is a record, and a carriage return is kept as part of its line.
- Each node sets aside one batch's worth of its capacity for the records in hand, and the rest is its
  room. The default batch is a hundredth of a node's share of the input, rounded up. It's halved
  until the input fits, on the fewest surviving nodes that could hold it with a batch of 1.
- A node that can't hold the default batch sits out. It has no room, the others take it to have
  crashed, and their messages to it count as undeliverable. A `--batch` has to fit every node.
- A node that crashes forgets everything, including finished pieces. One that's cut off keeps running,
  but its pieces can't be collected until it's back. A message is blocked if either end is cut off
  when it arrives, whenever it was sent.
- An outage with no end is for good. The sort is refused on the tick that such outages leave too
  little room, but it waits for a node that's due back, however long that takes.
- An outage that's set for after the sort has finished never happens.
- A node is presumed to have crashed after a silence of eight times `--delay`. Each time that turns
  out to be wrong, or the node comes back, the wait for that node doubles.
- A node may own several pieces, or none. Pieces with no records aren't listed.
- A node that overflowed may be given part of that interval back, but only after it has finished
  the part that it kept and still has room.
