# Notes

## Open questions
The brief is silent on these. Each has the answer that the program takes today.

- **How much overlap proves a join?** Four lines that are found nowhere else in that log. Nobody has
  tried that number on a real unit's logs. Changing it loses nothing, since every merge works the
  joins out again from all the visits.
- **What orders two stretches that don't overlap?** Their contents can't, and the unit's clock
  mustn't. So the visit folders' names do, and the gap's mark says so.
- **Where does a unit's name come from?** From the folder that its visits are filed in. Nothing
  checks that a visit was filed under the right unit.
- **Does a unit ever cut the start off a log?** The brief only has renaming, so two copies are only
  matched if they start alike.

## Rules that must always hold
1. A visit folder is removed only when every byte in it can be recovered from the history.
2. A visit that's in the history can always be recovered, whatever is merged later, and even if the
   power fails during a merge.
3. Lines that the unit really repeated are kept.
4. Pieces with too little overlap to prove a join stay separate.
5. Wherever something may be missing between two pieces, a gap is marked.
6. Neither the unit's clock nor the order in which visits reach the office changes a log's history.
