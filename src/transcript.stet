// Sets a log's pieces out as one text, with a mark where each visit fell.
part proofs/transcript

import printf
import ./copies { LogCopy, whole_lines }
import ./names
import ./timeline { Gap, Piece, gap_line }
import ./versions

pub type Part =
  | text([u8])
  | gap(Gap)
  | version(Size)  // the gap before a version, with how many of the last one's lines it lacks
  | visit(Int)     // by its position in the history

// Passes on the bytes that a part is printed as.
pub fn Part.print<E>(self, visit_names: [Text], add: fn([u8]) fails E) {
  match self {
    :text(text) => add(text)
    :gap(gap) => add(gap_line(gap.reason))
    :version(1) => add(gap_line("another copy lacks the last 1 line"))
    :version(lacking) => add(gap_line("another copy lacks the last {lacking} lines"))
    :visit(visit) => add("--- VISIT: {printf.replace_control_chars(visit_names[visit])} ---\n")
  }
}

// The claims below are about the text without its marks, where `shared` has the size that's left
// out at the start of each piece.

spec fn logged(parts: [Part]) -> [u8] {
  decreases parts.size

  last = parts.last() else return []
  logged(parts[..parts.size - 1]) + if last is :text(text) { text } else { [] }
}

// What the first `count` pieces should come to.
spec fn kept(pieces: [Piece], shared: [Size], count: Int) -> [u8] {
  decreases count

  if not (0 < count <= min(pieces.size, shared.size)) { return [] }
  text = pieces[count - 1].longest.text
  ending: [u8] = if text.size > 0 and text[text.size - 1] != '\n' { ['\n'] } else { [] }
  kept(pieces, shared, count - 1) + text[min(shared[count - 1], text.size)..] + ending
}

// Where in that text a piece's byte `i` is, or else the same byte of the version before it.
spec fn position(pieces: [Piece], shared: [Size], at: Int, i: Int) -> Int {
  decreases at

  left_out = shared.get(at) else return 0
  if i < left_out {
    position(pieces, shared, at - 1, i)
  } else {
    kept(pieces, shared, at).size + i - left_out
  }
}

// Whether every whole line of a visit's copies is in the first `size` bytes of that text.
spec fn has_lines_of(pieces: [Piece], shared: [Size], visit: Int, size: Int) -> Bool {
  every at in 0..pieces.size {
    every member in pieces[at].members {
      every i in 0..member.text.size {
        if member.visit == visit and member.text[i] == '\n' {
          position(pieces, shared, at, i) < size
        }
      }
    }
  }
}

// Whether one of the parts marks this gap, after the first `size` bytes of that text.
spec fn marks_gap(parts: [Part], gap: Gap, size: Int) -> Bool {
  any k in 0..parts.size {
    ((parts[k] is :gap(marked) and marked == gap)
        or (parts[k] is :version(_) and gap is :disagreement))
      and logged(parts[..k]).size == size
  }
}

pub spec fn start_with_their_copies(pieces: [Piece]) -> Bool {
  every piece in pieces {
    every member in piece.members { piece.longest.text.starts_with(member.text) }
  }
}

pub spec fn marks_visit(parts: [Part], visit: Int) -> Bool {
  any part in parts { part is :visit(marked) and marked == visit }
}

// A visit's mark comes after the first `end` bytes of a piece.
data Mark { visit: Int, piece: Int, end: Size }

// Returns the piece that prints the line which ends at `end` in the piece `at`.
fn printed_in(shared: [Size], at: Size, end: Size) -> Size {
  require at < shared.size
  claim result <= at and shared[result] < end
  claim every later in result + 1..=at { end <= shared[later] }

  var piece = at
  while end <= shared[piece] { piece -= 1 }
  piece
}

// Moves a visit's mark to the last whole line of its copy in the piece `at`, unless it's later.
fn move_mark_past(edit marks: Map<Int, Mark>, shared: [Size], at: Size, member: LogCopy) {
  require at < shared.size
  proved require are_placed(marks, shared)
  claim are_placed(marks, shared) and is_covered(marks, shared, at, member)
  claim every other_at: Int {
    every other: LogCopy {
      if is_covered(old marks, shared, other_at, other) {
        is_covered(marks, shared, other_at, other)
      }
    }
  }

  end = whole_lines(member.text).size
  if end == 0 { return }

  mark = Mark { visit: member.visit, piece: printed_in(shared, at, end), end }
  prove covers(shared, at, member.text, mark)
  if marks.get(mark.visit) is some(other) {
    if (other.piece, other.end) >= (mark.piece, end) {
      proof later_covers(shared, mark, other)
      return
    }

    proof later_covers(shared, other, mark)
  }

  marks[mark.visit] = mark
}

// Returns the marks in the order that they're printed.
fn visit_marks(pieces: [Piece], shared: [Size], visit_names: [Text]) -> List<Mark> {
  claim every mark in result {
    0 <= mark.piece < pieces.size and is_last(pieces, shared, mark)
  }

  claim every piece in pieces {
    every member in piece.members {
      if member.text.has('\n') {
        any mark in result { mark.visit == member.visit }
      }
    }
  }

  var marks = Map<Int, Mark>()
  for at, piece in pieces {
    invariant are_placed(marks, shared)
    invariant every i in 0..at {
      every member in pieces[i].members { is_covered(marks, shared, i, member) }
    }

    for member in piece.members {
      invariant are_placed(marks, shared)

      move_mark_past(edit marks, shared, at, member)
    }
  }

  marks.values().sorted_by(mark => (mark.piece, mark.end, names.sort_key(visit_names[mark.visit])))
}

fn stops_in_a_line(text: [u8]) -> Bool { not text.is_empty() and not text.ends_with("\n") }

fn line_count(text: [u8]) -> Size {
  text.count(byte => byte == '\n') + Int(stops_in_a_line(text))
}

pub fn parts_of(pieces: [Piece], visit_names: [Text]) -> List<Part> {
  proved require start_with_their_copies(pieces)
  spec left_out = versions.shared_sizes(pieces)

  // Each piece is there, in order, less only the lines that the version before has at that place.
  claim versions.are_shared(pieces, left_out)
  claim logged(result) == kept(pieces, left_out, pieces.size)

  // Every gap has a mark, between its two pieces.
  claim every at in 0..pieces.size {
    if pieces[at].gap_before is some(gap) {
      marks_gap(result, gap, kept(pieces, left_out, at).size)
    }
  }

  // A visit with a whole line has a mark, and none of its whole lines comes after that.
  claim every piece in pieces {
    every member in piece.members {
      if member.text.has('\n') { marks_visit(result, member.visit) }
    }
  }

  claim every k in 0..result.size {
    if result[k] is :visit(visit) {
      has_lines_of(pieces, left_out, visit, logged(result[..k]).size)
    }
  }

  shared = versions.shared_sizes(pieces)
  marks = visit_marks(pieces, shared, visit_names)
  var parts = List<Part>()
  for at, piece in pieces {
    invariant logged(parts) == kept(pieces, shared, at)
    invariant every i in 0..at {
      if pieces[i].gap_before is some(gap) { marks_gap(parts, gap, kept(pieces, shared, i).size) }
    }

    invariant every mark in marks {
      if 0 <= mark.piece < at { marks_visit(parts, mark.visit) }
    }

    invariant every k in 0..parts.size {
      if parts[k] is :visit(visit) { has_lines_of(pieces, shared, visit, logged(parts[..k]).size) }
    }

    var from = shared[at]
    if from > 0 {
      parts.push(:version(line_count(pieces[at - 1].longest.text[from..])))
    } else if piece.gap_before is some(gap) {
      parts.push(:gap(gap))
    }

    text = piece.longest.text
    for done, mark in marks {
      invariant shared[at] <= from <= text.size
        and logged(parts) == kept(pieces, shared, at) + text[shared[at]..from]
      invariant every i in 0..=at {
        if pieces[i].gap_before is some(gap) { marks_gap(parts, gap, kept(pieces, shared, i).size) }
      }

      invariant every i in 0..marks.size {
        if 0 <= marks[i].piece < at or (i < done and marks[i].piece == at) {
          marks_visit(parts, marks[i].visit)
        }
      }

      invariant every k in 0..parts.size {
        if parts[k] is :visit(visit) {
          has_lines_of(pieces, shared, visit, logged(parts[..k]).size)
        }
      }

      if mark.piece != at { continue }
      proof last_has_lines(pieces, shared, mark)
      parts.push(:text(text[from..mark.end]))
      parts.push(:visit(mark.visit))
      from = mark.end
    }

    parts.push(:text(text[from..]))
    if stops_in_a_line(text) { parts.push(:text("\n")) }
  }

  parts
}
