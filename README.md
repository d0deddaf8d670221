# unevensort

unevensort is a simulation that runs in one process. It shows how machines of different sizes, called
nodes, can sort more records than any one of them can hold, even when many records have the same key.
The simulated network loses, repeats and reorders messages, and any node may overflow, crash or be cut
off. The program prints the sorted records in pieces, with totals of what was transferred. It uses no
real network, and the whole input has to fit in your own machine's memory.

## Running it
Build it with `stet build -o unevensort`. Each line of the input is a record, and by default its key
is the text before the first tab. `--nodes` says how many records each node can hold. This sorts eight
records on three nodes, and crashes node 1 on tick 10 of the simulated clock:

    printf 'pear\t1\nfig\t2\npear\t3\napple\t4\npear\t5\npear\t6\npear\t7\nkiwi\t8\n' |
      ./unevensort --nodes 5,6,5 --crash 1@10

It prints this:

    piece 1: node 0, 2 records, from "apple" (line 4) to "fig" (line 2)
      apple	4
      fig	2
    piece 2: node 0, 1 record, from "kiwi" (line 8) to "kiwi" (line 8)
      kiwi	8
    piece 3: node 2, 1 record, from "pear" (line 1) to "pear" (line 1)
      pear	1
    piece 4: node 0, 1 record, from "pear" (line 3) to "pear" (line 3)
      pear	3
    piece 5: node 2, 3 records, from "pear" (line 5) to "pear" (line 7)
      pear	5
      pear	6
      pear	7

    node  capacity  peak  output  sent  received
    0            5     5       4     2         2
    1            6     0       0     0         0
    2            5     5       4     2         2

    messages  sent  lost  duplicated  undeliverable
    batches     41     1           1              0
    control    115     6           7             42

    batches: 34 stored, 4 trimmed, 2 overflowed, 1 repeated, 0 outdated, 0 still in flight
    records: 8 sorted, 4 sent, 7 passed within a node
    finished in 116 ticks, after 4 plans

Read in order, the pieces are the sorted input. The pears were divided between two nodes, and kept
their original order. `peak` is the most records that a node ever held, and `sent` and `received` count
records, including repeats. A batch that arrives is *stored*, is *trimmed* because it was made for
an older and larger piece, *overflows* its receiver, or is dropped as *repeated* or *outdated*.

`--key COLUMN[:number][:desc]` sorts by a tab-separated column, as text or as a decimal number of any
length. It can be repeated, and each key settles the ties of those before it. COLUMN is a position from
1. With `--header` it can also be a name from the first line, which then stays on top.

You can name files in place of standard input, and they're sorted as one input, in the order given.
This makes two files, and sorts them by country and then by amount, largest first:

    printf 'country\tamount\nUS\t9\nDE\t12.50\n' > mon.tsv
    printf 'country\tamount\nUS\t100\nDE\t80\n' > tue.tsv
    ./unevensort mon.tsv tue.tsv --nodes 3,3 --header --key country --key amount:number:desc

`--show records` prints just the records and any header, and `--show summary` leaves them out.
`--show timeline` prints each plan for dividing the records, and what led to it. In this example the
sample is too small, and the leader restarts:

    seq -w 1000 | ./unevensort --nodes 600,400,300,200 --samples 1 --crash 0@70..400 --show timeline

Each node sets aside `--batch` records of its capacity to work in, and the rest is its room. The exit
code is 1 if the surviving nodes lack room for the input, 2 for a bad option or for bad or unreadable
input, and 3 if output was lost. `--help` lists every option, and NOTES.md has the exact rules.

## How it works
src/nodes.stet has the rules that each node follows, and src/cluster.stet drives them.

1. Each line's keys are written as one code, which sorts byte by byte as they do (src/keys.stet).
   Records are ordered by code and then by position, so a dividing point can fall among equal keys.
2. Each node samples its share of the input, and keeps telling the others its status. The
   lowest-numbered node that seems alive leads. It announces a plan that gives each node an interval of
   the sorted order, in proportion to its room (src/plans.stet).
3. The nodes read the input a run of records at a time, and sort each run. They send each receiver a
   batch with the run's records in its interval, until it stops asking.
4. A batch says "these are all the records of this run in this interval", which stays true whatever
   happens to the plan. So an old batch is safe to use or to drop.
5. A receiver that overflows gives up the top of its interval, and one that falls silent loses all of
   it. The leader divides what's left among the nodes that have room. A node that was only cut off
   comes back with a plan of its own, and src/cut_offs.stet has the rules for that.

## Speed and known limits
A million records take about 1 s and 300 MB on 4 nodes, 3 s on 100, and 15 s on 300, since the messages
grow with the square of the number of nodes. A nearly full cluster is slower: 100 nodes take 30 s with
0.5% of their capacity unused, and 3 minutes with 0.1%. On 100 nodes, 10,000 keys of 50 KB take about
2 s and 2 GB, or 15 s if they differ only at their ends.

- A `--batch` near the input's size makes uneven pieces of sorted input.
  `seq -w 1100 | ./unevensort --nodes 3000,3000 --batch 1000` gives pieces of 1,000 and 100 records.
- The default batch allows for an outage that's set for after the sort ends, which can make the sort
  far slower. Giving `--batch` cures that.
- The default batch can make a sort wait for a node that's due back.
  `seq -w 1000 | ./unevensort --nodes 502,502,502 --crash 2@0..2000000` waits for node 2, and with
  `--batch 2` it doesn't.

## What's proved, and what's only tested
`stet prove` checks the proofs, and `stet test --scripts` runs the tests.

**These are proved** for every input, seed and schedule of outages. The proofs start once the files and
options have been read, and stop before anything is printed. They don't say that a sort ends.
- Read in order, the pieces have every record once, with its line unchanged, in the order that the keys
  give. Records that tie are in the order of their files, and then of their lines.
- Numbers are ordered by their exact value, and missing ones come last. Anything else in a number
  column is refused.
- Giving a line a byte order mark or a Windows line end, if it has none, changes none of its keys.
- With `--header`, a sort only starts if every file that isn't empty begins with the same names. Those
  lines aren't sorted, and take no node's room.
- The file and line that are worked out for a record, or for the first bad number, are its own.
- No plan has pieces that overlap, and a late or repeated batch never adds or hides a record.
- The records that a node stores, and those that it's working on, never exceed its capacity. The
  sampled keys aren't counted, and may be far more than that.
- A sort is refused for lack of room only if no node survives, or the survivors' room is too small for
  the input. A survivor is a node whose outages all have an end.
- Nodes that would have room with `--batch 1` have room with the default batch.

The claims about the whole sort are on `sort` in src/cluster.stet and on `main` in src/main.stet. Those
about files and headers are in src/tables.stet, and those about the default batch in src/options.stet.

**These are only tested.** The tests crash each node at every tick of a small sort, generate clusters
and faults, and compare the output with a slow model and with the system's stable sort.
- A sort finishes whenever the surviving nodes have room, and doesn't panic. Indexes and arithmetic are
  checked as it runs.
- The nodes' shares follow their capacities, even when every key is the same.
- A node that's cut off doesn't cost two or more others their shares. A network that loses many
  messages in a row can still get a healthy node taken for crashed.
- Long keys, many files and long waits stay quick.
- The network, the outages and the choice of leader behave as described.
- The options and files are read correctly, and the records, totals and messages are printed correctly.

No proof or test would notice a node that kept a copy of some records outside its storage, though none
does today.
