# Reviews

## 2027-01-07, at ccfcf19
One small bug. No record was lost or put out of order against the written rules, and nothing panicked.

### Bugs
1. **A tab in a file's name isn't escaped** (minor).

       printf 'a\n' > a.tsv; printf 'z\n' > "$(printf 't\tb')"
       unevensort a.tsv "$(printf 't\tb')" --nodes 9 --show summary

   The heading should end `to "z" (t\x09b line 1)`, since NOTES.md says that a name's control
   characters "are escaped, as in `\x09`". It has the tab itself, and so does the message about a bad
   number. The other control characters that I tried are escaped. The ticket only asks for the name as
   given, so it may be NOTES.md that's wrong.

### For the owner to decide
Each follows NOTES.md, but could hurt a user. The first four exit with 0, and give no warning.
1. **A day's export with other columns is sorted by the wrong one.** With `id⇥city`, `1⇥Rome`, `2⇥Oslo`
   in mon and `city⇥id`, `Bern⇥3` in tue, `--header --key city mon tue` sorts Bern by "3", and prints
   `city⇥id` as the last record. This is the first open question in NOTES.md.
2. **A first file with just a line feed or a byte order mark supplies the header.** Such a file may be
   a day with no data. `--header blank mon mon` prints a blank header, and sorts both real ones among
   the records. A key's name would be refused. Later in the list, such a file adds a blank record.
3. **Without `--header`, each file's byte order mark misplaces its first record.** Files of `a`, `c`
   and of `b`, `d`, each with a mark, come out as c, d, a, b.
4. **Mixed line ends break ties in a last column of text.** With `1⇥x` and CR LF in the first file, and
   `2⇥x` and LF in the second, `--key 2` puts the second file's record first.
5. **An outage that never happens can still shrink the default batch.** A million records, on 100 nodes
   of 10,001 and then one of 1,000,000, take 2 s. With `--crash 100@999999999` they take 133 s, though
   the sort ends on tick 301. Adding `--batch 100` brings back the 2 s.
6. **A lone file that isn't UTF-8 isn't named,** and no such message gives a line. The name is the
   second open question in NOTES.md.

### What I tried
- 207,000 random sorts against a model in Python: up to six files, headers, keys, floods, clusters with
  no room to spare, up to 85% loss, and up to 15 outages. Each ended, or was refused for lack of room.
  The records, each heading's file and line, the timeline's dividing points and the batch totals agreed.
- Odd and very long file names, links, folders, pipes, a file named twice, cut short, replaced during a
  run or appended to by the run, the order of refusals, a full disk, and the program piped into itself.
- A million records in 1 to 50,000 files (about 1 s each), a file of 2.3 GB, numbers of a million digits,
  200 keys, 1,000 nodes, extreme batches, samples and delays, and a wait of 100 million ticks.
- Harsh networks are slow, but finish. A million records take about a minute on 4 nodes at 99% loss, on
  100 nodes at 50% loss, or on 100 nodes of which 40 crash in turn.
