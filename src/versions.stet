// Finds the pieces that are two versions of one file, as when a power cut lost lines that a visit
// had seen. The lines that such versions start with only have to be read once.
import ./copies { agree, whole_lines }
import ./overlap { Census, passages_of }
import ./timeline { Piece }

// Whether a piece's first `size` bytes are whole lines that the piece before has at the same place,
// and all such lines, and the two differ on one file.
pub spec fn is_shared(pieces: [Piece], at: Int, size: Int) -> Bool {
  0 < at < pieces.size and pieces[at].gap_before == :disagreement and {
    (first, second) = (pieces[at - 1].longest.text, pieces[at].longest.text)
    0 < size < min(first.size, second.size)
      and second[size - 1] == '\n'
      and (every i in 0..size { first[i] == second[i] })
      and any fork in size..min(first.size, second.size) {
        first[fork] != second[fork] and every i in size..fork { second[i] != '\n' }
      }
  }
}

pub spec fn are_shared(pieces: [Piece], sizes: [Size]) -> Bool {
  sizes.size == pieces.size
    and every at in 0..pieces.size { sizes[at] == 0 or is_shared(pieces, at, sizes[at]) }
}

// Returns the whole lines that a piece starts with just as the one before does, if their gap and
// their contents allow that they're versions.
fn shared_start(pieces: [Piece], at: Size) -> [u8] {
  claim result.size == 0 or is_shared(pieces, at, result.size)

  if at == 0 or pieces[at].gap_before != :disagreement { return [] }

  (first, second) = (pieces[at - 1].longest.text, pieces[at].longest.text)
  if agree(first, second) { [] } else { whole_lines(second.common_prefix(first)) }
}

// The passages of a text that end after its first `from` bytes.
data Excerpt { text: [u8], from: Size }

// Covers all the lines of these texts, but only once where several are alike up to there. Sorting
// brings such texts together.
fn without_shared_starts(texts: [[u8]]) -> List<Excerpt> {
  sorted = texts.sorted()
  var excerpts = List<Excerpt>()
  for at, text in sorted {
    from = if sorted.get(at + 1) is some(next) { text.common_prefix(next).size } else { 0 }
    if from < text.size { excerpts.push(Excerpt { text, from }) }
  }

  excerpts
}

// Returns what one visit has at the start of two files, which the unit must have written twice.
fn repeated_starts(pieces: [Piece]) -> List<[u8]> {
  var starts = List<[u8]>()
  for _, files in pieces.flat_map(piece => piece.members).group_by(file => file.visit) {
    texts = files.map(file => file.text).sorted()
    for at in 1..texts.size { starts.push(texts[at].common_prefix(texts[at - 1])) }
  }

  starts
}

// A census of just the passages that `starts` have, with each at most twice. It's much quicker to
// take than a full one, which has to sort them all.
fn census_of_starts(starts: [[u8]], excerpts: [Excerpt]) -> Census {
  var counts = Map<Int, Int>(), hashes = List<Int>()
  for text in starts {
    for_each_hash(Excerpt { text, from: 0 }, value => { counts[value] = 0 })
  }

  if counts.is_empty() { return Census.of_hashes([]) }

  for excerpt in excerpts {
    for_each_hash(excerpt, value => {
      if edit counts.get(value) is some(count) and count < 2 {
        count += 1
        hashes.push(value)
      }
    })
  }

  Census.of_hashes(hashes)
}

fn for_each_hash(excerpt: Excerpt, handle: fn(Int)) {
  for passage in passages_of(excerpt.text) {
    if passage.end <= excerpt.from { continue }
    handle(passage.line_hash)
    if passage.run_hash is some(run_hash) { handle(run_hash) }
  }
}

// The first few lines nearly always show enough, so this much of each start is tried before all of
// it. Another size would only change the speed.
const first_try_bytes = 4096

// Returns whether each of `starts` has as many passages as a join needs, of those that `log` has
// only once.
fn have_enough_passages(starts: [[u8]], log: [Excerpt]) -> List<Bool> {
  var has_enough = List.filled(starts.size, false)
  for size in [first_try_bytes, Int.max_value()] {
    open = List.filled_by(starts.size, at => at).filter(at => not has_enough[at])
    census = census_of_starts(open.map(at => starts[at].first_items(size)), log)
    for at in open {
      has_enough[at] = census.size_needed(starts[at].first_items(size), 0) is not none
    }
  }

  has_enough
}

// Returns, for each piece, the size of the lines that it shares with the version before it. That's
// 0 if the piece before isn't a version of it.
pub fn shared_sizes(pieces: [Piece]) -> List<Size> {
  claim are_shared(pieces, result)

  starts = List.filled_by(pieces.size, at => shared_start(pieces, at))

  // A line is in this as often as the unit is known to have written it, or at least twice.
  written = without_shared_starts(pieces.map(piece => piece.longest.text))
    + without_shared_starts(repeated_starts(pieces))
  is_proved = have_enough_passages(starts, written)
  List.filled_by(pieces.size, at => if is_proved[at] { starts[at].size } else { 0 })
}
