// Shows that a mark which is last by its piece and its place there is last in the text.
part of transcript

// Whether the line that ends at `end` in the piece `at` is printed before a mark.
spec fn is_before(shared: [Size], at: Int, end: Int, mark: Mark) -> Bool {
  0 <= mark.piece < shared.size
    and at < shared.size
    and shared[mark.piece] < mark.end
    and (at < mark.piece
      or (end <= mark.end and every later in mark.piece + 1..=at { end <= shared[later] }))
}

// Whether all the whole lines of a copy in the piece `at` are.
spec fn covers(shared: [Size], at: Int, text: [u8], mark: Mark) -> Bool {
  every i in 0..text.size {
    if text[i] == '\n' { is_before(shared, at, i + 1, mark) }
  }
}

spec fn is_covered(marks: Map<Int, Mark>, shared: [Size], at: Int, member: LogCopy) -> Bool {
  if marks.get(member.visit) is some(mark) {
    covers(shared, at, member.text, mark)
  } else {
    not member.text.has('\n')
  }
}

spec fn are_placed(marks: Map<Int, Mark>, shared: [Size]) -> Bool {
  every visit, mark in marks {
    mark.visit == visit and 0 <= mark.piece < shared.size and shared[mark.piece] < mark.end
  }
}

spec fn is_last(pieces: [Piece], shared: [Size], mark: Mark) -> Bool {
  every at in 0..pieces.size {
    every member in pieces[at].members {
      if member.visit == mark.visit { covers(shared, at, member.text, mark) }
    }
  }
}

proof fn later_covers(shared: [Size], earlier: Mark, mark: Mark) {
  require 0 <= mark.piece < shared.size, shared[mark.piece] < mark.end
  require earlier.piece < mark.piece or (earlier.piece == mark.piece and earlier.end <= mark.end)
  claim every at: Int {
    every end: Int {
      if is_before(shared, at, end, earlier) { is_before(shared, at, end, mark) }
    }
  }
}

proof fn kept_grows(pieces: [Piece], shared: [Size], fewer: Int, count: Int) {
  require 0 <= fewer <= count <= pieces.size, shared.size == pieces.size
  decreases count
  claim kept(pieces, shared, fewer).is_prefix_of(kept(pieces, shared, count))

  if fewer < count { kept_grows(pieces, shared, fewer, count - 1) }
}

// No byte of a piece is lost: it's at its position, in the text up to the end of that piece.
pub proof fn byte_is_kept(pieces: [Piece], shared: [Size], at: Int, i: Int) {
  require versions.are_shared(pieces, shared), 0 <= at < pieces.size
  require 0 <= i < pieces[at].longest.text.size
  decreases at
  claim kept(pieces, shared, at + 1).get(position(pieces, shared, at, i))
    == pieces[at].longest.text[i]
  claim if i < shared[at] {
    position(pieces, shared, at, i) < kept(pieces, shared, at).size
  }

  if i < shared[at] { byte_is_kept(pieces, shared, at - 1, i) }
}

spec fn size_before(pieces: [Piece], shared: [Size], mark: Mark) -> Int {
  kept(pieces, shared, mark.piece).size + mark.end - (shared.get(mark.piece) else 0)
}

proof fn comes_before(pieces: [Piece], shared: [Size], at: Int, i: Int, mark: Mark) {
  require versions.are_shared(pieces, shared), 0 <= at < pieces.size
  require 0 <= i < pieces[at].longest.text.size, is_before(shared, at, i + 1, mark)
  decreases at
  claim position(pieces, shared, at, i) < size_before(pieces, shared, mark)

  if at < mark.piece { kept_grows(pieces, shared, at + 1, mark.piece) }
  if at > mark.piece { comes_before(pieces, shared, at - 1, i, mark) }
}

proof fn last_has_lines(pieces: [Piece], shared: [Size], mark: Mark) {
  require versions.are_shared(pieces, shared), start_with_their_copies(pieces)
  require is_last(pieces, shared, mark)
  claim has_lines_of(pieces, shared, mark.visit, size_before(pieces, shared, mark))

  prove every at in 0..pieces.size {
    every i in 0..pieces[at].longest.text.size {
      if is_before(shared, at, i + 1, mark) {
        position(pieces, shared, at, i) < size_before(pieces, shared, mark)
      }
    }
  } by {
    comes_before(pieces, shared, at, i, mark)
  }
}
