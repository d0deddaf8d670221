# unevensort

Sorts more records than any one machine can hold, on simulated nodes of uneven capacity. The network
loses, repeats and reorders messages, and any node may overflow, crash or be cut off. It prints the
sorted pieces and the transfer totals.

## Running it
Build it with `stet build -o unevensort`. Each line of the input is a record, and by default its key
is the text before the first tab. Here a flood of one key is divided, and node 1 crashes on the way:

    printf 'pear\t1\nfig\t2\npear\t3\napple\t4\npear\t5\npear\t6\npear\t7\nkiwi\t8\n' |
      ./unevensort --nodes 4,6,4,3 --crash 1@30

`--key COLUMN[:number][:desc]` sorts by a tab-separated column, as text or as a decimal number of any
length. It can be repeated, and each key settles the ties of those before it. COLUMN is a position from
1, or with `--header`, a name from the first line, which then stays on top. A byte order mark that
begins a line and a Windows line end are printed, but are no part of any key. NOTES.md has the exact
rules. This sorts by country, and then by amount, largest first:

    printf 'country\tamount\nUS\t9\nDE\t12.50\nUS\t100\nDE\t80\n' |
      ./unevensort --nodes 3,3 --header --key country --key amount:number:desc

Any number of files can be given in place of standard input. They're sorted as one input, in the order
given, and with two or more, each line number comes with its file's name, as in `tue.tsv line 2`. With
`--header`, every file that isn't empty has to begin with the same header, which is printed once and
never sorted. A file with other columns is refused, and so is a later file that has no header.

    ./unevensort mon.tsv tue.tsv wed.tsv --nodes 400,250

This shows each plan and what led to it, with a sample that's too small and a leader that restarts:

    seq -w 1000 | ./unevensort --nodes 600,400,300,200 --samples 1 --crash 0@70..400 --show timeline

`--show summary` leaves out the records, and `--show records` prints just them and any header.
`--help` lists the network's settings. The exit code is 1 if the surviving nodes can't hold the input,
2 for a bad option or for bad or unreadable input, and 3 if output was lost.

In the totals, `peak` is the most records that a node ever held, and `sent` and `received` count
records, including repeats. A batch that arrives is *stored*, is *trimmed* because it was cut for an
older and wider interval, *overflows* its receiver, or is dropped as *repeated* or *outdated*.

## How it works
src/nodes.stet has the rules that each node follows, and src/cluster.stet drives them.

1. Each line's keys are written as one code, which sorts byte by byte as they do (src/keys.stet).
   Records are ordered by code and then by position, so a dividing point can fall among equal keys.
2. Each node samples its share of the input, and keeps telling the others its status. The
   lowest-numbered node that seems alive leads, and announces a plan that divides the order in
   proportion to the nodes' room. Every node follows the highest plan that it has seen, and one that
   several nodes share is above any that a node made alone.
3. A status lists the batches that a node still lacks. The others read the input a run at a time,
   sort the run, and send the batches that are asked for.
4. A batch says "these are all the records of this run in this interval", which stays true whatever
   happens to the plan. So an old batch is safe to use or to drop.
5. A receiver that overflows gives up the top of its interval, and one that falls silent loses all of
   it. The leader divides what's left unowned among the nodes that have room.

The simulation runs in one process. A million records take about 1 s and 300 MB on 4 nodes, 3 s on
100, and 15 s on 300, since the messages grow with the square of the number of nodes. A nearly full
cluster needs smaller batches and more plans: 100 nodes take 30 s with 0.5% of their capacity to
spare, and 3 minutes with 0.1%. By two keys, a million records take about 1.5 s and 400 MB on 4 nodes.
A thousand files take about as long as one with the same records. On 100 nodes, 10,000 keys of 50 KB
take about 2 s and 2 GB, or 15 s if they differ only at their ends.

## What's proved, and what isn't
**Proved,** for every input, seed and schedule of outages. The proofs start once the files and options
have been read, and stop before anything is printed. They don't say that a sort ends.
- Read in order, the pieces have every record once, with its line unchanged, in the order that the
  keys give.
- Giving a line a byte order mark or a Windows line end, if it has none, changes none of its keys.
- Records that tie are in the order of their files, and then of their lines. A file's last line never
  runs into the next file.
- The file and line number that are worked out for a record, or for the first bad number, lead to
  the very line that it came from, and not just to one that reads the same.
- Numbers are ordered by their exact value, however long they are and however they're written, and
  missing ones come last in both directions. Anything else in a number column is refused, and a
  number or an empty column never is.
- With `--header`, the input's first line is the header, and a sort only starts if every file that isn't
  empty begins with the same names in the same order. Those lines aren't sorted and take no node's room.
  Every other line is sorted as a record, even a header that's further down a file.
- A file is refused for its header only if that differs. It's the first such file, and it's refused
  ahead of a bad number or a key that doesn't fit the header.
- However late or often a batch arrives, it never adds or hides a record. A node holds exactly its
  interval's records from the runs that it has taken in.
- No plan has pieces that overlap, even with two leaders or one that restarts.
- The records that a node stores, plus the run or batch in hand, never exceed its capacity. Its peak
  is the most that they have come to, even before a crash. The sampled keys, which every node is sent,
  aren't counted, and may be far more than its capacity.
- An interval is divided into pieces that join end to end, in proportion to the nodes' spare room, even
  if every key is the same. This is measured in stretches between sampled records, and no node falls a
  whole stretch short. Spare room is the leader's estimate, so a node can still be given too much.
- A sort is refused for lack of room only if no node survives, or the survivors can't hold the input
  after each sets aside a batch. A survivor is a node that's given no outage without an end. A sort
  that finishes had room on its last tick.
- Nodes that would have room with `--batch 1` have room with the default batch. If the survivors have
  room with a batch of a hundredth of a node's share, the default is no smaller, however tiny a node is.

The claims about the whole sort are on `sort` in src/cluster.stet, and src/history.stet and
src/coverage.stet say why they hold. The claims on `main` tie the sort to the keys, whose order is
spelled out in src/ordering.stet and src/decimals.stet. src/magnitudes.stet has the proof about numbers.
The claims about files, headers and line numbers are in src/tables.stet, those about dividing are in
src/dividing.stet, and those about the default batch are in src/options.stet.

**Checked as it runs:** indexes, arithmetic, and conditions such as that a run exists.
One that failed would be a panic, with no pieces. That none ever fails is only tested.

**Only tested:**
- That a sort ends at all. The tests have it finish whenever the survivors have room, even with none
  to spare, and be refused with one record more.
- That a long wait costs little, however many runs the input has.
- That a key is copied only a few times, however many nodes there are.
- That the nodes' shares of the records follow their capacity, even in a flood. That takes a fair
  sample, a good estimate of spare room, and a leader that plans by them.
- That a node that's cut off doesn't cost two or more others their shares, or what they have
  gathered. A network that loses many heartbeats in a row can still get a healthy node taken for crashed.
- That the printed peak matches a count made from outside the nodes, and that it's no less than the
  output that's credited to the node.
- The choice of leader, the network's losses and delays, crashes and cut-offs, the other totals, the
  options, and printing.
- Reading the files in the order given, under the names given, and refusing the first that can't be read.
- Getting a key's column, kind and direction from `--key` and the header, and refusing a bad key.
- That messages, headings and the timeline show the right record's keys, file and line.

The tests crash each node at every tick of a small sort, generate clusters and faults, compare
generated tables and keys with a slow model, compare generated files with the same records in one, and
compare the built program with the system's stable sort.

**Neither:** that a node keeps no copy of a run or a batch outside its storage. None does today, but
no claim or test would count one. The compiler only checks that a node takes nothing from the input
except through its storage and its sample of keys.
