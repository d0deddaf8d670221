# unevensort

Sorts more records than any one machine can hold, on simulated nodes of uneven capacity. The network
loses, repeats and reorders messages, and any node may overflow, crash or be cut off. It prints the
sorted pieces and the transfer totals.

## Running it
Build it with `stet build -o unevensort`. Each line of the input is a record, and its key is the text
before the first tab. Here a flood of one key is divided, and node 1 crashes on the way:

    printf 'pear\t1\nfig\t2\npear\t3\napple\t4\npear\t5\npear\t6\npear\t7\nkiwi\t8\n' |
      ./unevensort --nodes 4,6,4,3 --crash 1@30

This shows each plan and what led to it, with a sample that's too small and a leader that restarts:

    seq -w 1000 | ./unevensort --nodes 600,400,300,200 --samples 1 --crash 0@70..400 --show timeline

`--show summary` leaves out the records, and `--show records` prints nothing else. `--help` lists the
network's settings. The exit code is 1 if the surviving nodes can't hold the input, 2 for a bad option
or unreadable input, and 3 if output was lost.

In the totals, `peak` is the most records that a node ever held, and `sent` and `received` count
records, including repeats. A batch that arrives is *stored*, is *trimmed* because it was cut for an
older and wider interval, *overflows* its receiver, or is dropped as *repeated* or *outdated*.

## How it works
src/nodes.stet has the rules that each node follows, and src/cluster.stet drives them.

1. Records are ordered by key and then by position, so a dividing point can fall among equal keys.
2. Each node samples its share of the input, and keeps telling the others its status. The
   lowest-numbered node that seems alive leads, and announces a plan that divides the order in
   proportion to the nodes' room. Every node follows the highest plan that it has seen.
3. A status lists the batches that a node still lacks. The others read the input a run at a time,
   sort the run, and send the batches that are asked for.
4. A batch says "these are all the records of this run in this interval", which stays true whatever
   happens to the plan. So an old batch is safe to use or to drop.
5. A receiver that overflows gives up the top of its interval, and one that falls silent loses all of
   it. The leader divides what's left unowned among the nodes that have room.

The simulation runs in one process. A million records take about 2 s and 450 MB on 4 nodes, 5 s on
100, and 40 s on 300, since the messages grow with the square of the number of nodes.

## What's proved, and what isn't
**Proved:**
- A node's storage never keeps more than its room, and with the run or batch in hand never exceeds
  its capacity. That a run or a batch fits the space set aside for it is checked on every call.
- Each batch that a node sends has exactly the input's records of its run and interval. Batches are
  cut in sorted order.
- Given such batches, in any order and any number of times, and any plans or statuses at all, what a
  node holds for an interval is exactly that interval's records from the runs that it has taken in.
  Once that's every run, it's the sorted input for that interval.
- The order is by key, with equal keys in their original order.
- Dividing an interval gives pieces that join end to end, from its start to its end.

**Checked on every run:** the pieces, read in order, are the whole sorted input. The program panics
rather than print anything else. That the leader's pieces pass this check is only tested.

**Only tested:** that the sort finishes whenever the survivors have room, even with none to spare;
that shares follow capacity, even in a flood; the choice of leader; the simulated network; the
totals; and reading and printing lines. The tests crash each node at every tick of a small sort,
generate clusters and faults, and compare the built program with the system's stable sort.
