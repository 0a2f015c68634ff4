// Makes a log's history from its copies: a piece for each generation, and the gaps between them.
part proofs/timeline

import ./copies { LogCopy, copies_differ, is_in_order }
import ./generations { Generation, Link, linked_generations }
import ./order { put_in_order }

// Why one piece can't be shown to run straight into the next.
pub table Gap  | reason: Str {
  unjoined     | "no visit has both pieces, so lines may be missing or doubled, and the order is a guess"
  file_missing | "a visit's numbers skip here, and no visit has the files between"
  end_missing  | "the piece before was copied in use, and nobody collected its end"
  disagreement | "two visits have different contents for one file, so both are kept"
  disputed     | "the visits contradict each other about where the next piece belongs"
  cut_short    | "the piece before stops in the middle of a line, so its end may be missing"
}

// The line that stands for a gap, in a unit's tree and in what `read` prints.
pub fn gap_line(reason: Str) -> Text { "--- GAP: {reason} ---\n" }

// One generation. `members` are its copies, and `longest` is one of them.
pub data Piece { longest: LogCopy, members: List<LogCopy>, gap_before: Gap? }

// Nothing is missing between two generations if one visit has them under consecutive numbers, and
// the older has a copy that was made after the unit had finished with it, which doesn't stop in the
// middle of a line, and which no other copy is longer than.
spec fn runs_into(older: [LogCopy], newer: [LogCopy]) -> Bool {
  (any a in older {
    any b in newer { a.series == b.series and a.age == b.age + 1 }
  })
    and any a in older {
      a.age > 0
        and (a.text.size == 0 or a.text[a.text.size - 1] == '\n')
        and every b in older { b.text.size <= a.text.size }
    }
}

fn were_seen_apart(older: [LogCopy], newer: [LogCopy], by: fn(Int) -> Bool) -> Bool {
  older.any(a => newer.any(b => a.series == b.series and by(a.age - b.age)))
}

// Returns why the end of a generation may be missing, or none if some visit copied all of it.
fn gap_at_end(members: [LogCopy]) -> Gap? {
  finished = members.filter(a => a.age > 0 and members.all(b => b.text.size <= a.text.size))
  if finished.is_empty() { return :end_missing }
  if finished.any(a => a.text.is_empty() or a.text.ends_with("\n")) { none } else { :cut_short }
}

fn share_a_neighbor(first: [Link], second: [Link]) -> Bool {
  first.any(link => link.distance == 1 and second.has(link))
}

fn gap_between(first: Generation, second: Generation) -> Gap? {
  claim (result is none) == runs_into(first.members, second.members)

  if were_seen_apart(first.members, second.members, distance => distance == 1) {
    gap_at_end(first.members)
  } else if were_seen_apart(first.members, second.members, distance => distance > 1) {
    :file_missing
  } else if share_a_neighbor(first.older, second.older)
      or share_a_neighbor(first.newer, second.newer) {
    :disagreement
  } else {
    :unjoined
  }
}

// A piece is one of its copies, and starts with each of the others.
spec fn keeps_its_copies(copies: [LogCopy], longest: LogCopy, members: [LogCopy]) -> Bool {
  members.has(longest)
    and every found in members { copies.has(found) and longest.text.starts_with(found.text) }
}

// A piece never has two files of one visit, or copies that the evidence doesn't join.
spec fn is_one_generation(copies: [LogCopy], members: [LogCopy]) -> Bool {
  every j in 0..copies.size {
    every i in 0..j {
      if members.has(copies[i]) and members.has(copies[j]) {
        copies[i].visit != copies[j].visit and every truth: List<Int> {
          if generations.bears_out_evidence(copies, truth) { truth[i] == truth[j] }
        }
      }
    }
  }
}

// Returns the log's history, oldest piece first.
pub fn arrange(copies: [LogCopy]) -> List<Piece> {
  require is_in_order(copies)

  // Each copy is in exactly one piece.
  claim every found in copies {
    any piece in result { piece.members.has(found) }
  }

  claim every j in 0..result.size {
    every i in 0..j {
      every found in result[i].members { not result[j].members.has(found) }
    }
  }

  claim every piece in result { keeps_its_copies(copies, piece.longest, piece.members) }
  claim every piece in result { is_one_generation(copies, piece.members) }

  // Wherever something may be missing between two pieces, there's a gap.
  claim every i in 1..result.size {
    result[i].gap_before is not none or runs_into(result[i - 1].members, result[i].members)
  }

  grouping = generations.group(copies)
  all = linked_generations(copies, grouping)
  oldest_first = put_in_order(all)
  proof copies_differ(copies)
  prove every generation in all {
    every i in 0..copies.size {
      generation.members.has(copies[i]) == (grouping[i] == generation.longest)
    }
  }

  var pieces = List<Piece>(), placed = Set<Int>()
  for at, number in oldest_first {
    invariant pieces.size == at and every i in 0..at {
      all.get(oldest_first[i]) is some(generation)
        and pieces[i].members == generation.members
        and copies.get(generation.longest) == pieces[i].longest
    }

    Generation { longest, members, newer, .. } = all[number]
    proof makes_a_piece(all, copies, grouping, number)
    gap_before: Gap? = if at == 0 {
      none
    } else if newer.any(link => placed.has(link.to)) {
      :disputed
    } else {
      gap_between(all[oldest_first[at - 1]], all[number])
    }

    pieces.push(Piece { longest: copies[longest], members, gap_before })
    placed.add(number)
  }

  pieces
}
