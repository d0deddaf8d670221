# Notes

## Open questions
- **Where does the input live?** The spec lets a node crash and still wants every record, so the
  input can't live on the nodes alone. It's in a shared, read-only store that doesn't fail. Each
  node reads its own share, and the others take that share over while it's down.
- **What counts against a storage limit?** Records, whatever their length: those that a node keeps,
  and those that it has in hand to sort or to merge. Its bookkeeping doesn't count, which is the
  sample of keys, the plan and a note of which batches have arrived.
- **Does an overflowing receiver give up its whole interval?** No. It keeps a lower part that fits,
  and the rest is divided among the others.

## Rules that must always hold
1. Read in order, the pieces contain every input record exactly once.
2. The records come out in order of key, and equal keys stay in their original order.
3. No node ever holds more records than its storage limit.
4. A batch that's late, repeated or cut for an old interval never adds or hides a record.
5. A flood of identical keys can be divided among several nodes.
6. If the nodes that survive have room for the input, the sort finishes. If they don't, it says so
   and gives no pieces.
