# Reviews

## 2027-01-07, at ccfcf19
One small bug. No record was lost or put out of order against the written rules, and nothing panicked.

### Bugs
1. **A tab in a file's name isn't escaped** (minor).

       printf 'a\n' > a.tsv; printf 'z\n' > "$(printf 't\tb')"
       unevensort a.tsv "$(printf 't\tb')" --nodes 9 --show summary

   The heading should end `to "z" (t\x09b line 1)`, since NOTES.md says that a name's control
   characters "are escaped, as in `\x09`". It has the tab itself, and so does the message about a bad
   number. The other control characters that I tried are escaped. The ticket only asks for the name as
   given, so it may be NOTES.md that's wrong.

### For the owner to decide
Each follows NOTES.md, but could hurt a user. The first four exit with 0, and give no warning.
1. **A day's export with other columns is sorted by the wrong one.** With `id⇥city`, `1⇥Rome`, `2⇥Oslo`
   in mon and `city⇥id`, `Bern⇥3` in tue, `--header --key city mon tue` sorts Bern by "3", and prints
   `city⇥id` as the last record. This is the first open question in NOTES.md.
2. **A first file with just a line feed or a byte order mark supplies the header.** Such a file may be
   a day with no data. `--header blank mon mon` prints a blank header, and sorts both real ones among
   the records. A key's name would be refused. Later in the list, such a file adds a blank record.
3. **Without `--header`, each file's byte order mark misplaces its first record.** Files of `a`, `c`
   and of `b`, `d`, each with a mark, come out as c, d, a, b.
4. **Mixed line ends break ties in a last column of text.** With `1⇥x` and CR LF in the first file, and
   `2⇥x` and LF in the second, `--key 2` puts the second file's record first.
5. **An outage that never happens can still shrink the default batch.** A million records, on 100 nodes
   of 10,001 and then one of 1,000,000, take 2 s. With `--crash 100@999999999` they take 133 s, though
   the sort ends on tick 301. Adding `--batch 100` brings back the 2 s.
6. **A lone file that isn't UTF-8 isn't named,** and no such message gives a line. The name is the
   second open question in NOTES.md.

### What I tried
- 207,000 random sorts against a model in Python: up to six files, headers, keys, floods, clusters with
  no room to spare, up to 85% loss, and up to 15 outages. Each ended, or was refused for lack of room.
  The records, each heading's file and line, the timeline's dividing points and the batch totals agreed.
- Odd and very long file names, links, folders, pipes, a file named twice, cut short, replaced during a
  run or appended to by the run, the order of refusals, a full disk, and the program piped into itself.
- A million records in 1 to 50,000 files (about 1 s each), a file of 2.3 GB, numbers of a million digits,
  200 keys, 1,000 nodes, extreme batches, samples and delays, and a wait of 100 million ticks.
- Harsh networks are slow, but finish. A million records take about a minute on 4 nodes at 99% loss, on
  100 nodes at 50% loss, or on 100 nodes of which 40 crash in turn.

## 2027-01-07, a second review, at 99e9c38
Two bugs, one in speed and one in the size of the pieces. No record was lost or put out of order, and
nothing panicked. The code is the same as in the review above, so its findings still stand.

### Bugs
1. **Long keys take minutes on many nodes.** A line with no tab, such as a JSON document, is all key.

       python3 -c 'for i in range(10000): print("%05d" % (i * 7919 % 10000), "x" * 50000)' > wide
       unevensort wide --nodes "$(yes 200 | head -100 | paste -sd,)" --show records > out

   This should take seconds: there are no faults, half of the capacity is spare, and the first five
   bytes decide the order. It takes 96 s and 4.3 GB, though the output is right. With a tab for the
   space, it takes 2 s and 1.5 GB, and on four nodes of 5,000 it takes 1.4 s as it is. One long line
   can be enough: 300 random six-digit lines and one of 20 MB took 19 s and 2.7 GB on 20 nodes of 20.
2. **With a large `--batch`, the pieces aren't in proportion to capacity** (minor).

       seq -w 1100 | unevensort --nodes 3000,3000 --batch 1000 --show summary

   The two equal nodes should get about 550 records each, as they do with the default batch, since
   SPEC.md has boundaries chosen "in proportion to their capacity". They get 1,000 and 100, with no
   outage or overflow, on each of four seeds. A flood of one key is divided in the same way. With
   `seq -w 101000`, `--nodes 300000,300000` and `--batch 100000`, they get 100,006 and 994, and
   `--samples 1000` is no better. Shuffled, that input is divided evenly.

### For the owner to decide
Neither breaks a rule in NOTES.md, and both sorts come out right.
1. **A node that's cut off briefly can come back and take nearly everything.** With `seq -w 100000`,
   four nodes of 100,000 and `--cut-off 3@30..100`, the plan that node 3 made alone wins. The three
   healthy nodes drop all that they've gathered, and node 3 overflows and ends with 99,376 records.
   With `--crash` in place of `--cut-off`, the three get a third each. README.md does say that the
   highest plan wins, but also that the nodes' shares follow their capacity.
2. **A node that's due back can hold up a sort that doesn't need it.** With `seq -w 1000` and
   `--nodes 502,502,502`, `--crash 2@0` finishes in 356 ticks. With `--crash 2@0..200000000`, the sort
   waits for node 2, which takes 96 s, since the default batch leaves the other two four records
   short. Adding `--batch 2` brings back the 356 ticks.

Also noticed: `--delay 65536` is told "must be from 0 to 65535", but 0 is refused too.

### What I tried
- 30,000 random sorts on up to 30 nodes, with a node that fails up to 40 times running, many that fail
  together, and outages just as long as the wait for a silent node. The inputs were sorted, reversed,
  periodic, or floods of empty and NUL keys. I checked the order, the refusals, that a seed repeats a
  run, the timeline's crashes and restarts, its counts of plans and overflows, the peaks, and that no
  piece comes from a node that's out.
- The size of each node's share, with large batches, huge capacities, cut-offs and heavy loss.
- A million records with one large node and 99 tiny ones, 0 to 10,000 samples, and cut-offs (2 to 17 s).
  With no room to spare they're slow, as NOTES.md says: 69 s on 4 nodes, and I stopped 10 after 130 s.
- Long waits with large samples, and keys of 1 KB to 20 MB.
- Options at and past their limits, and an input, a named pipe and a reader that each stall for 400 s.
