# Reviews
Bugs 1, 3, 4 and 5 and question 13 below have since been fixed. The owner has settled the rest as
they stand, and README.md gives them as limits.

## 2027-01-09, of 6655edf
Three bugs, none of which loses data. All were seen in the built program.

**Tried, with nothing else found:** 4,300 drawn units, comparing orders of arrival, a move with
merging the other visits alone, `read` with the tree, and `--until` plus `--after` with the whole;
200 moves killed at random times; four moves and two merges at once; OUT reached through links and
`..`; a piece cut short; a full standard output; names that aren't UTF-8, start with a dash or are
4,000 bytes deep; .gz files that are empty, padded, in two parts or 350 MB unpacked; and 36,000
identical pieces. Real power cuts, other kinds of disk and a user other than root weren't tried.

### Bugs, worst first
**1. One log's numbering puts false gaps and doubled lines into a separate log.**

```sh
mkdir -p v/u/v1/modem v/u/v1/panel v/u/v2/panel
seq 1 4   > v/u/v1/modem/e.log.0; seq 5 8   > v/u/v1/modem/e.log
seq 11 14 > v/u/v1/panel/e.log.1; seq 15 16 > v/u/v1/panel/e.log
seq 11 14 > v/u/v2/panel/e.log.1; seq 15 17 > v/u/v2/panel/e.log
loghistory merge v h; loghistory read h u panel/e.log
```

- Right: panel/e.log has 2 pieces and no gap, and reads 11 to 17. The program itself finds that
  these are separate logs, the panel never makes a .0, and its short live file has the same place
  beside a joined one. That's also the answer if the modem's file is named e.log.1.
- Seen: 3 pieces and 2 gaps. One says "a visit's numbers skip here" between 14 and 15, where nothing
  is missing, and 15 and 16 are printed twice.

**2. A log of under half a megabyte takes minutes to merge, read or move a visit out of.**

The input is weekly visits to a unit that keeps 999 daily files of six different lines. In visit V,
the file of age A has `day D reading 0` to `day D reading 5`, where D is 7 × V + 998 − A.

- Right: seconds. README.md gives 4 seconds for 400 visits and 900 MB, the names allow 999 files,
  and `status` loads and checks this whole history in 0.3 seconds.
- Seen: with 400 visits the log has 425,628 bytes, and `merge` took 137 seconds, `read` 136 and
  `restore --move` 126. The answers had the right counts. Twice the visits take four times as long:
  `read` took 33 seconds for 200. With 365 files it took 1.4 seconds for 130 visits and 6 for 260.

**3. A visit named NAME~2 isn't recognized when it's restored and filed again.**

```sh
mkdir -p v/u/v1; seq 1 4 > v/u/v1/p.log; loghistory merge v h
mkdir -p v/u/v1; seq 8 9 > v/u/v1/p.log; loghistory merge v h    # merged as v1~2
loghistory restore h u v1~2 v/u/v1~2; loghistory merge v h
```

- Right: `u/v1~2: already merged, removed`, as for v1. NOTES.md says that a folder with a merged
  visit's name is that visit if it holds nothing that the visit didn't.
- Seen: `u/v1~2: merged as v1~2~2, removed`. The log gains a piece and a gap, and has that visit's
  two lines twice.

### For the owner to decide
Each was tried, and README.md or NOTES.md allows it or leaves it open. Every visit's bytes are still
kept. The first five give a wrong answer with no warning.
1. **Names that only look rotated.** Monthly files p-2026.05.log and p-2026.06.log become one log,
   p-2026.log, with June before May and no gap. So do 192.168.1.10.log and 192.168.1.11.log, and
   modem/e.log with panel/e.log.1. Should such files be kept apart, or named in a warning?
2. **Rotated files that aren't recognized.** p.log-20260504, which is logrotate's `dateext`,
   p.log.old, P.LOG.2.GZ and p-2026.05.04.log.gz are left out of their logs, with no warning and no
   gap, and the visit is removed. Should they be named, as files that can't be unpacked are?
3. **Missing lines with no mark.** A rotated file that a failed copy left empty, or cut at the end
   of a line, gets no gap. Nor does the time between two visits whose files start with the same
   four-line banner. Should an empty rotated file, or a join on only four lines, get a warning?
4. **A rotation during a copy.** If p.log.1 has b1 to b6 and p.log has b1 to b5, those five lines
   are in the log twice, with no mark. It can't be told from a real repeat. Should it get a warning?
5. **`read --after` can print nothing, though later visits brought lines.** Say that v1 has a
   p.log.2 and a different p.log.2.gz, and v2 carries on from v1's live file. Both of v1's files go
   after v2's newest line, and so does v1's mark. `--after v1` then prints nothing and exits 0, and
   `--after v1 --until v2` is refused. Should files with a doubtful number move a visit's mark?
6. **`read` can drop a real repeat.** Two live files that follow one rotated file and start with the
   same four-line banner pass for versions, and the banner is printed once. Is that guess wanted?
7. **A move into another history.** `restore h u v2 h2/w/v2 --move` exits 0, and h2's unit w then
   can't be read until OUT is moved away. Someone who cleans that up by deleting it loses the only
   copy. The ticket says that a move changes no other unit's history. Should this be refused, though
   it means looking above OUT?
8. **One careless copy splits a log for good.** A visit with log/p.log and, a rotation later,
   copy/p.log makes three logs of p.log, each with "0 gaps". Should a split get a warning?
9. **The order of arrival can double a short log.** Merge v1 with `--keep`, add notes.txt to it, and
   merge again: a two-line p.log is there twice, with a gap. If the fuller folder comes first, it's
   there once. Is rule 6's exception meant to cover more than the order of the two visits?
10. **VISITS named one level too low.** `merge v/u h` merges and removes v/u/v1/log as the visit
    "log" of a unit "v1", and exits 0. Should a merge ask for a flag before it makes a new unit?

## 2027-01-09, a second review of the same code
Three more bugs, none of which loses data. All were seen in the built program. The three above are
still open, and the numbers here carry on from those.

**Tried, with nothing else found:** over 2,500 merges and moves with a system call made to fail, also
with hard links and swaps refused; 718 histories that three earlier versions wrote, checked, read,
restored and moved out of; 1,200 units with drawn odd names; a .gz cut, zeroed or flipped at each
byte, and one of 4.4 GB unpacked; 3,000 visits, 40,000 logs and 100 million blank lines; files being
opened for writing during a merge; closed standard streams; and limits on open files and file size.
The order of lines was compared with what 4,900 simulated units wrote. Real power cuts, other kinds
of disk and a user other than root still weren't tried.

### Bugs, worst first
**4. After one bad file in a visit, its old lines can end the log, and `--after` prints nothing.**

```sh
mkdir -p v/u/v1 v/u/v2
seq 1 4 > v/u/v1/p.log.2; echo cut > v/u/v1/p.log.1.gz; seq 9 10 > v/u/v1/p.log
seq 1 4 > v/u/v2/p.log.3; seq 5 8  > v/u/v2/p.log.2;    seq 9 12 > v/u/v2/p.log.1
seq 13 16 > v/u/v2/p.log
loghistory merge v h; loghistory read h u p.log --after v1
```

- Right: it prints at least 13 to 16 and v2's mark. Both visits have the file of 1 to 4. v1's live
  file is two numbers after it, and v2's is three. So v1's is the older, as the visits' names say
  too. README.md calls the order across a gap a guess, but all that the visits show is against this
  one. Unlike in question 5 above, no file's number is in doubt.
- Seen: the log reads 1 to 16, v2's mark, a gap, 9, 10 and v1's mark. `--after v1` prints no line and
  no gap, and exits 0. `--after v2` prints 9 and 10 as new, and `--after v1 --until v2` is refused.
  If v1 just lacks its .1 file, the order is the same and no file is named. It's also the same for a
  live file of 101 lines whose last was lost to a power cut.

**5. One file that's larger than memory crashes the merge, and no later unit is ever merged.**

```sh
for u in a b c; do mkdir -p v/$u/v1; seq 1 4 > v/$u/v1/p.log; done
truncate -s 292G v/b/v1/lastlog
loghistory merge v h
```

The file takes no room on the disk. Linux's own sparse lastlog has that size once a user with an id
of 1,000,000,000 has logged in.

- Right: b/v1 is named as trouble and kept, c is merged, and the exit code is 1. README.md gives that
  for a visit with trouble, and NOTES.md says that a folder with a file that can't be read isn't
  merged. README.md does say that a unit's history is held in memory, so b needn't be merged.
- Seen: a is merged, and then come "The program ran out of memory", a stack trace and exit code 102,
  which README.md doesn't have. No unit, visit or file is named. Merging again stops at the same
  place, so c is never merged.

**6. A folder with no log is merged and removed, if an earlier visit had its name.**

```sh
mkdir -p v/u/v1; seq 1 4 > v/u/v1/p.log;      loghistory merge v h
mkdir -p v/u/v1; echo jpeg > v/u/v1/roof.jpg; loghistory merge v h
```

- Right: `u/v1 wasn't merged: it has no log in it` and exit code 1, as under any other name. NOTES.md
  says that a folder isn't merged or removed if it has no log. This one isn't what's left of v1,
  which had no roof.jpg.
- Seen: `u/v1: merged as v1~2, removed` and exit code 0. The photo can be restored from v1~2.

### For the owner to decide
Each was tried, and README.md or NOTES.md allows it or leaves it open. Every visit's bytes are kept.

11. **One lost line undoes every join of a log that has never rotated.** Fifty visits, where visit N
    has lines 1 to 1000 × N, make 1 piece of 288,894 bytes. Add a visit that has `boot` in place of
    line 50,000, and there are 51 pieces, 50 gaps and 7,428,584 bytes. `--after v48 --until v49` then
    prints 49,000 lines, and not 1,000. README.md only says "doubled". Should a line at the same place
    in another version count as "elsewhere" for a join? For `read`'s versions it doesn't.
12. **One stale rotated file undoes most joins.** Say that a unit now rotates only up to .2, and an
    old p.log.3 stays for good. Twenty visits, one rotation apart, make 78 pieces and 19 gaps, with
    the stale file 20 times among newer lines. Without it they make 22 pieces and no gap. Should a
    file that keeps its number while the others move be set apart?
13. **HISTORY named one level too low.** `merge v h/u` makes h/u/u, removes the visit folders and
    exits 0. Unit u then fails its check with "not part of the history; move it out", and someone who
    deletes h/u/u loses the only copy. Should a HISTORY that has an index.sha256 be refused?
14. **`status` holds the lock while its output waits.** With 4,000 visits, a loop that reads
    `loghistory status h` from a pipe and moves the first visit waits for `status`, which waits for
    the loop. Should `status` let go before it prints, as `read` does?
15. **A merge drops permissions.** After `chmod 700 h/u`, the unit's next merge makes it 755 again,
    and a visit's file of mode 600 is stored as 644. Should a history stay as private as it was?
16. **A change of case splits a log.** POWER.LOG in one visit and power.log in the next, as two
    computers may show one card, make two logs, each with "0 gaps". Should they be one?
