// Sets a log's pieces out as one text, with a mark where each visit fell.
import printf
import ./copies { whole_lines }
import ./names
import ./timeline { Gap, Piece }
import ./versions

pub type Part =
  | text([u8])
  | gap(Gap)
  | version(Size)  // the gap before a version, with how many of the last one's lines it lacks
  | visit(Int)     // by its position in the history

// Passes on the bytes that a part is printed as.
pub fn Part.print<E>(self, visit_names: [Text], add: fn([u8]) fails E) {
  match self {
    :text(text) => add(text)
    :gap(gap) => add("--- GAP: {gap.reason} ---\n")
    :version(1) => add("--- GAP: another copy lacks the last 1 line ---\n")
    :version(lacking) => add("--- GAP: another copy lacks the last {lacking} lines ---\n")
    :visit(visit) => add("--- VISIT: {printf.replace_control_chars(visit_names[visit])} ---\n")
  }
}

// A visit's mark comes after the first `end` bytes of a piece.
data Mark { visit: Int, piece: Int, end: Size }

// Returns the piece that prints the line which ends at `end` in the piece `at`.
fn printed_in(shared: [Size], at: Size, end: Size) -> Size {
  var piece = at
  while end <= shared[piece] { piece -= 1 }
  piece
}

// Returns the marks in the order that they're printed.
fn visit_marks(pieces: [Piece], shared: [Size], visit_names: [Text]) -> List<Mark> {
  var marks = Map<Int, Mark>()
  for at, piece in pieces {
    for member in piece.members {
      end = whole_lines(member.text).size
      if end == 0 { continue }

      mark = Mark { visit: member.visit, piece: printed_in(shared, at, end), end }
      if marks.get(mark.visit) is some(other) and (other.piece, other.end) >= (mark.piece, end) {
        continue
      }

      marks[mark.visit] = mark
    }
  }

  marks.values().sorted_by(mark => (mark.piece, mark.end, names.sort_key(visit_names[mark.visit])))
}

fn stops_in_a_line(text: [u8]) -> Bool { not text.is_empty() and not text.ends_with("\n") }

fn line_count(text: [u8]) -> Size {
  text.count(byte => byte == '\n') + Int(stops_in_a_line(text))
}

pub fn parts_of(pieces: [Piece], visit_names: [Text]) -> List<Part> {
  shared = versions.shared_sizes(pieces)
  marks = visit_marks(pieces, shared, visit_names)
  var parts = List<Part>()
  for at, piece in pieces {
    var from = shared[at]
    if from > 0 {
      parts.push(:version(line_count(pieces[at - 1].longest.text[from..])))
    } else if piece.gap_before is some(gap) {
      parts.push(:gap(gap))
    }

    text = piece.longest.text
    for mark in marks {
      if mark.piece != at { continue }
      parts.push(:text(text[from..mark.end]))
      parts.push(:visit(mark.visit))
      from = mark.end
    }

    parts.push(:text(text[from..]))
    if stops_in_a_line(text) { parts.push(:text("\n")) }
  }

  parts
}
