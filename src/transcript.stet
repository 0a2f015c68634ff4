// Sets a log's pieces out as one text.
import ./timeline { Gap, Piece }

pub type Part = text([u8]) | gap(Gap)

// Passes on the bytes that a part is printed as.
pub fn Part.print<E>(self, add: fn([u8]) fails E) {
  match self {
    :text(text) => add(text)
    :gap(gap) => add("--- GAP: {gap.reason} ---\n")
  }
}

fn stops_in_a_line(text: [u8]) -> Bool { not text.is_empty() and not text.ends_with("\n") }

pub fn parts_of(pieces: [Piece]) -> List<Part> {
  var parts = List<Part>()
  for piece in pieces {
    text = piece.longest.text
    if piece.gap_before is some(gap) { parts.push(:gap(gap)) }
    parts.push(:text(text))
    if stops_in_a_line(text) { parts.push(:text("\n")) }
  }

  parts
}
