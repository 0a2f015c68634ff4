// Sets a log's pieces out as one text, with a mark where each visit fell.
import printf
import ./copies { whole_lines }
import ./names
import ./timeline { Gap, Piece }

// A visit is given by its position in the history.
pub type Part = text([u8]) | gap(Gap) | visit(Int)

// Passes on the bytes that a part is printed as.
pub fn Part.print<E>(self, visit_names: [Text], add: fn([u8]) fails E) {
  match self {
    :text(text) => add(text)
    :gap(gap) => add("--- GAP: {gap.reason} ---\n")
    :visit(visit) => add("--- VISIT: {printf.replace_control_chars(visit_names[visit])} ---\n")
  }
}

// A visit's mark comes after the first `end` bytes of a piece.
data Mark { visit: Int, piece: Int, end: Size }

// Returns the marks in the order that they're printed.
fn visit_marks(pieces: [Piece], visit_names: [Text]) -> List<Mark> {
  var marks = Map<Int, Mark>()
  for at, piece in pieces {
    for member in piece.members {
      end = whole_lines(member.text).size
      if end > 0 {
        marks[member.visit] = Mark { visit: member.visit, piece: at, end }
      }
    }
  }

  marks.values().sorted_by(mark => (mark.piece, mark.end, names.sort_key(visit_names[mark.visit])))
}

fn stops_in_a_line(text: [u8]) -> Bool { not text.is_empty() and not text.ends_with("\n") }

pub fn parts_of(pieces: [Piece], visit_names: [Text]) -> List<Part> {
  marks = visit_marks(pieces, visit_names)
  var parts = List<Part>()
  for at, piece in pieces {
    if piece.gap_before is some(gap) { parts.push(:gap(gap)) }

    text = piece.longest.text
    var from = 0
    for mark in marks {
      if mark.piece != at { continue }
      parts.push(:text(text[from..mark.end]))
      parts.push(:visit(mark.visit))
      from = mark.end
    }

    parts.push(:text(text[from..]))
    if stops_in_a_line(text) { parts.push(:text("\n")) }
  }

  parts
}
