# Notes

## Open questions
None.

## Rules that must always hold
1. A visit folder is removed only when every byte in it can be recovered from the history.
2. A visit that's in the history can always be recovered, whatever is merged later, and even if the
   power fails during a merge or a move. It only leaves by its own move, once all that `restore`
   gives of it is safely in OUT.
3. Lines that the unit really repeated are kept, and `read` prints them each time. The exception is
   two files that start with four lines that no visit shows to be a repeat, which may be joined or
   pass for versions. `read` leaves out no line unless the version before has it at the same place.
4. Pieces with too little overlap to prove a join stay separate.
5. Wherever the visits show that something may be missing between two pieces, a gap is marked, both
   in the history and in what `read` prints. They don't show a rotated file that was left empty, or
   cut at the end of a line.
6. Neither the unit's clock nor the order in which visits reach the office changes a log's history,
   so a visit's last files always go where README.md's rule puts them. The one exception is folders
   that were filed under one name: their order, and whether they make one visit or two. A visit and
   a folder that has its name, such as v1~2, count as such.
7. A rotated file's lines are in its log, or the file is named as one that can't be unpacked. That
   goes for the names of rotated files that are given below, and no others.
8. For any visit with a mark, `read --until` and then `read --after` print exactly the whole text,
   and `--until` has every whole line that the visit had of that log.
9. Restoring a visit under its own name and merging it again adds no visit or line.
10. Nothing is read outside the folders on the command line, except that a merge looks for
    index.sha256 above VISITS and HISTORY. It never puts a history inside a unit's history.
11. Neither `read` nor a refused move changes a history. A move that goes ahead changes only its own
    unit's, unless OUT is inside one that lies outside HISTORY.

## Other rules
### Visits
- A folder with a merged visit's name, as it is, as `status` shows it or as it was filed, is that
  visit if it holds nothing that the visit didn't. Otherwise it takes the first of NAME, NAME~2,
  NAME~3 and so on that's free, which may be one that a move has freed.
- A folder isn't merged or removed if a file in it can't be read or is open for writing. Linux only
  reveals that last for a user's own files on a local disk, or to root.
- A visit's size counts packed files as they are, and a hard link under each of its names. A folder
  that's too large stays, even if it's a copy of a visit that's in the history.
- A visit with a link, a pipe, a device or another disk mounted in it has its files merged, and is
  kept. Links are never followed, so a unit or a visit that's itself a link is passed over.
- If a removal stops partway, what's left stays until the next merge.
- A unit's own folder in VISITS, and loose files in it, are never removed.

### Logs and their files
- A numbered copy of NAME is NAME.2, and one of NAME.log, .txt or .csv may also be NAME.2.log and so
  on. Each may end in .gz, .xz, .bz2 or .zst. A number has up to three digits, and a higher one is
  older. If a log's own files include both NAME and NAME.0, then NAME.0 is its first rotated file.
- A date is four digits, two and two with dots between, whatever comes before it.
- When folders tell logs apart, the top folders that they share are left out of the logs' names.
- A file that can't be unpacked is nobody's twin. An empty file can be one, and shares no line.
- A visit shows no separate logs if a later one under the same name has all that it holds.
- If a folder has two files with one number, such as a.log.2 and a.log.2.gz, and one is the start of
  the other, they count as one. If they differ, each is placed by its contents alone, and is never
  folded into another file of that visit.
- A file that can't be unpacked counts as a skipped number. Such files are listed by visit, as
  `status` orders those, and then by the bytes of their paths, so p.log.10.xz is before p.log.2.xz.
- An empty live file makes no piece. An empty rotated file does, and is taken for a quiet spell.

### Order and gaps
- The visit folders' names order two stretches that don't overlap. A stretch is kept in one part
  even across a skipped number, so a piece that nothing ties to it comes before or after all of it.
- A visit's last files start at the first skip after which nothing is joined. Other pieces are
  counted through any visits that join them, and across a skip only if no consecutive numbers lead
  there. If visits disagree about a count, each visit's own files still stay in order.
- At one count, a piece is a rotated file if any visit has it as one, and a live file that several
  visits have goes by the last of their names. Of two visits' last files, those that start with a
  live file go first, and otherwise the names decide. That outranks the names of other live files.
- No gap is marked before a log's first piece or after its last.

### The history's folder
- A folder with an index.sha256 is taken for a history. Nothing in it is merged or removed, nor is a
  visit folder that has it inside.
- A folder that takes the place where a unit's tree is about to go is never deleted. If that was the
  unit's first tree, the unit isn't merged. If a power cut left its tree aside, every merge and move
  fails until that folder is moved away.
- A unit whose history is damaged, or has a file that someone added, fails the check of `status`.
  It isn't merged until that's mended, and a move out of it makes no OUT.
- A unit whose history is a link isn't merged or restored. `status` takes any link in HISTORY for
  such a unit, wherever it leads, unless it's hidden. It names it as trouble, and goes on.
- Runs that share a folder wait for each other, by an flock on it. A backup can take the same lock.
  `read` lets go of it before it prints, so a pager doesn't hold up a merge.

### Restoring and moving
- Restoring gives back names, bytes and empty folders, but not times, owners or permissions. It
  needs a new folder, and works as long as the index and that visit's own files are undamaged.
- A move can open a gap, undo a join, or make a file such as `messages` no longer a log.
- A move only takes a unit that `status` would list, and not a hidden folder or a path to one.

### Reading
- `read` prints nothing for an empty piece, though the gap's file after one starts with an LF.
- A name with control characters may be given to `read` as it is, or as `status` shows it if no
  other name is shown that way. A visit's mark has the name as `status` shows it.
- A log with no piece, as when none of its files can be unpacked, is unknown to `read`, since
  `status` doesn't list it.
- For versions, as for a join, files of one visit that count as one aren't "two files", and a line
  that was cut short doesn't make a whole one "elsewhere". The four lines or runs can't overlap.
- The number in "another copy lacks the last 1000 lines" has no commas.
