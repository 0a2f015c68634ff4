# Notes

## Open questions
None.

## Rules that must always hold
1. A visit folder is removed only when every byte in it can be recovered from the history.
2. A visit that's in the history can always be recovered, whatever is merged later, and even if the
   power fails during a merge or a move. It only leaves by its own move, once all of it is safely
   in OUT.
3. Lines that the unit really repeated are kept, unless two files start with four lines that no
   visit shows to be a repeat. Those may be joined, though each visit can still be restored.
4. Pieces with too little overlap to prove a join stay separate.
5. Wherever the visits show that something may be missing between two pieces, a gap is marked. They
   don't show a rotated file that was left empty, or cut at the end of a line.
6. Neither the unit's clock nor the order in which visits reach the office changes a log's history.
   The one exception is folders that were filed under one name: their order, and whether they make
   one visit or two. A visit and a folder that has its name, such as v1~2, count as such.
7. A rotated file's lines are in its log, or the file is named as one that can't be unpacked. That
   goes for the names of rotated files that are given below, and no others.
8. Nothing is read outside the folders on the command line, except that a merge looks for
   index.sha256 above VISITS and HISTORY.
9. For any visit with a mark, `read --until` and then `read --after` print exactly the whole text,
   and `--until` has every whole line that the visit had of that log.
10. `read` leaves out no line of a piece, unless the version before it has that line at the same
    place. Lines that the unit really repeated are printed each time, unless their two files pass
    for versions.
11. Every gap has a mark in what `read` prints.
12. `read` changes no file.
13. With `--move`, OUT has just what `restore` would have given without it.
14. A move that's refused leaves the history as it was.
15. A move changes no other unit's history, unless OUT is inside one that lies outside HISTORY.
16. A visit's last files, when they follow a skipped number and join nothing, go where README.md's
    rule puts them, in whatever order the visits arrive.
17. A merge never puts a history inside a unit's history.
18. Restoring a visit under its own name and merging it again adds no visit or line.

## Other rules
- A file is a log if its name ends in .log, or if any visit has a numbered copy of it: NAME.2, or
  NAME.2.log, .txt or .csv, each with or without .gz, .xz, .bz2 or .zst. A number has up to three
  digits, and a higher one is older. If a log's own files include both NAME and NAME.0, then NAME.0
  is its first rotated file.
- A number that ends a date, which is four digits, two and two with dots between, isn't a
  rotation's, whatever comes before the date. So p-2026.05.04.log is a log of its own.
- A log's folder inside the visit isn't part of its name, unless some visit shows separate logs of
  that name, as README.md describes. Even then, the top folders that those share are left out.
- A file that can't be unpacked is nobody's twin. An empty file can be one, and shares no line.
- A visit shows no separate logs if a later one under the same name has all that it holds.
- If a folder has two files with one number, such as a.log.2 and a.log.2.gz, and one is the start of
  the other, they count as one. If they differ, each is placed by its contents alone, and is never
  folded into another file of that visit.
- A rotated file is taken to be whole, unless some copy of it is longer or it stops in the middle of
  a line. One that can't be unpacked is stored under other/, and counts as missing from its log.
- Files that can't be unpacked are listed by visit, as `status` orders those, and then by the bytes
  of their paths, so p.log.10.xz comes before p.log.2.xz.
- An empty live file makes no piece. An empty rotated file does, and is taken for a quiet spell.
- Only the rotated files right beside two copies can speak against joining them, and not a live
  file, or one that's further off.
- The visit folders' names order two stretches that don't overlap. A stretch is kept in one part
  even across a skipped number, so a piece that nothing ties to it comes before or after all of it.
- A visit's last files start at the first skip after which nothing is joined. Other pieces are
  counted through any visits that join them, and across a skip only if no consecutive numbers lead
  there. If visits disagree about a count, each visit's own files still stay in order.
- At one count, a piece is a rotated file if any visit has it as one, and a live file that several
  visits have goes by the last of their names. Of two visits' last files, those that start with a
  live file go first, and otherwise the names decide. That outranks the names of other live files.
- No gap is marked before a log's first piece or after its last.
- Copies that differ partway, as when a power cut lost the last lines, are both kept in full.
- A folder with a merged visit's name, as it is, as `status` shows it or as it was filed, is that
  visit if it holds nothing that the visit didn't. Otherwise it's a new one, and takes the first of
  NAME, NAME~2, NAME~3 and so on that's free. So such visits sort in the order that they arrived,
  unless a move has freed an earlier name.
- A folder with no log isn't merged or removed, unless an earlier visit was filed under its name, or
  it's a visit that's already merged.
- Nor is a folder with a file that can't be read or is open for writing. Linux only reveals that
  last for a user's own files on a local disk, or to root.
- A visit's size counts packed files as they are, and a hard link under each of its names. A folder
  that's too large stays, even if it's a copy of a visit that's in the history.
- A folder with an index.sha256 is taken for a history. Nothing in it is merged or removed, nor is a
  visit folder that has it inside. No HISTORY may be in it or below it.
- A folder that takes the place where a unit's tree is about to go is never deleted. If that was the
  unit's first tree, the unit isn't merged. If a power cut left its tree aside, every merge and move
  fails until that folder is moved away.
- A HISTORY that can't be a folder, such as a link to a file or to nothing, is refused for that,
  wherever the link leads.
- A visit with a link, a pipe, a device or another disk mounted in it has its files merged, and is
  kept. Links are never followed, so a unit or a visit that's itself a link is passed over.
- If a removal stops partway, what's left stays until the next merge. All that went can be restored.
- A unit's own folder in VISITS, and loose files in it, are never removed.
- Restoring gives back names, bytes and empty folders, but not times, owners or permissions. It
  needs a new folder, and works as long as the index and that visit's own files are undamaged.
- A unit whose history is damaged, or has a file that someone added, isn't merged until that's
  mended. Nor is a visit moved out of it, and no OUT is made.
- A move works the unit's logs out again from the visits that stay, by today's rules. So it can also
  open a gap, undo a join, or make a file such as `messages` no longer a log.
- A move only takes a unit that `status` would list, and not a hidden folder or a path to one.
- A move never removes OUT. If the disk fails once OUT is whole, it exits 2 if the visit is still in
  the history, and 1 if it's gone or that can't be told.
- A unit whose history is a link isn't merged or restored. `status` takes any link in HISTORY for
  such a unit, wherever it leads, unless it's hidden. It names it as trouble, and goes on.
- Runs that share a folder wait for each other, by an flock on it. A backup can take the same lock.
- `read` prints nothing for an empty piece, though the gap's file after one starts with an LF.
- A name with control characters may be given to `read` as it is, or as `status` shows it if no
  other name is shown that way. A visit's mark has the name as `status` shows it.
- A log with no piece, as when none of its files can be unpacked, is unknown to `read`, since
  `status` doesn't list it.
- For versions, as for a join, files of one visit that count as one aren't "two files", and a line
  that was cut short doesn't make a whole one "elsewhere". The four lines or runs can't overlap.
- The number in "another copy lacks the last 1000 lines" has no commas.
- `read` lets go of the history's lock before it prints, so a pager doesn't hold up a merge.
