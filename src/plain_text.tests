// A slow and plain reading of what README.md says that `read` prints. It works on lists of lines,
// and shares no code with the program, except that it starts from a log's pieces.
import ./timeline { Piece }

// Each line has its LF, except for a last one that was cut short.
fn lines_of(text: [u8]) -> List<Text> {
  text.split_inclusive('\n').filter(line => not line.is_empty()).map(line => line.utf8_lossy())
}

pub fn whole_lines_of(text: [u8]) -> List<Text> {
  lines_of(text).filter(line => line.ends_with("\n"))
}

// Whether the last `count` lines of `start` are only found in copies that start that way, and in no
// two of one visit.
fn is_nowhere_else(copies: [(Int, List<Text>)], start: [Text], count: Int) -> Bool {
  var visits = Set<Int>()
  for (visit, lines) in copies {
    for end in count..=lines.size {
      if lines[end - count..end] != start.last_items(count) { continue }
      if lines[..end] != start or visits.has(visit) { return false }
      visits.add(visit)
    }
  }

  true
}

// Returns how many lines a piece shares with the version before it.
fn shared_count(pieces: [Piece], at: Int) -> Int {
  if pieces[at].gap_before != :disagreement { return 0 }
  (first, second) = (pieces[at - 1].longest.text, pieces[at].longest.text)
  if first.starts_with(second) or second.starts_with(first) { return 0 }

  copies = pieces.flat_map(piece => piece.members.map(one => (one.visit, whole_lines_of(one.text))))
  (ours, theirs) = (whole_lines_of(first), whole_lines_of(second))
  var alike = 0, found = 0, used = 0
  while alike < ours.size and theirs.get(alike) == ours[alike] {
    alike += 1
    if [1, 16].any(
      count => alike - count >= used and is_nowhere_else(copies, ours[..alike], count)
    ) {
      (found, used) = (found + 1, alike)
    }
  }

  if found >= 4 { alike } else { 0 }
}

// The visits are called v0, v1 and so on.
pub fn expected_text(pieces: [Piece]) -> Text {
  // `rows` says which of the printed lines stands for each line of the latest piece.
  var printed = List<Text>(), rows = List<Int>(), last_rows = Map<Int, Int>()
  for at, piece in pieces {
    shared = shared_count(pieces, at)
    if shared > 0 {
      count = rows.size - shared
      printed.push(
        "--- GAP: another copy lacks the last {count} line{if count > 1 { "s" } else { "" }} ---\n"
      )
    } else if piece.gap_before is some(gap) {
      printed.push("--- GAP: {gap.reason} ---\n")
    }

    rows.truncate(shared)
    for line in lines_of(piece.longest.text)[shared..] {
      rows.push(printed.size)
      printed.push("{line.trim_suffix("\n")}\n")
    }

    for member in piece.members {
      for row in rows[..whole_lines_of(member.text).size] {
        last_rows[member.visit] = max(row, last_rows.get(member.visit) else row)
      }
    }
  }

  var text = ""
  for row, line in printed {
    text.add(line)
    for visit in last_rows.keys().sorted() {
      if last_rows[visit] == row { text.add("--- VISIT: v{visit} ---\n") }
    }
  }

  text
}
