// Decides which copies overlap enough to prove that they're the same generation.
//
// The length of an overlap proves nothing: a unit prints the same banner at every boot, and the
// same complaint for weeks on end. So only passages that are found nowhere else in the log count.
import xxh
import ./copies { LogCopy, agree, find, is_in_order }

// How many such passages prove a join. A passage is a whole line, or else a run of lines.
const passages_needed = 4

// In a log with no times or readings every line recurs, but a run of this many may not.
const lines_in_run = 16

// The line that ends at `end`, and the run of lines that ends with it, if there are enough.
data Passage { end: Size, line_hash: Int, run_hash: Int? }

// A collision only makes a passage look repeated, so it can't cause a wrong join.
fn hash(bytes: [u8]) -> Int { Int(xxh.xxh64(bytes) >> 1) }

// Reads a text's passages in order. A line that was cut short isn't one.
type Passages { text: [u8], at: Size = 0, recent_hashes: List<u8> = [] }

Passages is Iterator {
  fn next(edit self) -> Passage? {
    end = @at + try @text[@at..].find('\n') + 1
    line_hash = hash(@text[@at..end])
    @at = end

    if @recent_hashes.size == 8 * lines_in_run { @recent_hashes.remove_range(0, 8) }
    @recent_hashes.put_le64(u64(line_hash))
    is_full = @recent_hashes.size == 8 * lines_in_run
    Passage { end, line_hash, run_hash: if is_full { hash(@recent_hashes) } else { none } }
  }
}

// The hashes of all the passages in a log, sorted.
type Census { hashes: List<Int> }

fn Census.of(texts: [[u8]]) -> Census {
  var hashes = List<Int>()
  for text in texts {
    for passage in (Passages { text }) {
      hashes.push(passage.line_hash)
      if passage.run_hash is some(run_hash) { hashes.push(run_hash) }
    }
  }

  hashes.sort_by_int(value => value)
  Census { hashes }
}

fn Census.is_unique(self, value: Int) -> Bool {
  first = @hashes.partition_point(other => other < value)
  @hashes.get(first + 1) != value
}

// Returns how much of `text` another copy has to hold to be proved the same generation, or none if
// even all of it wouldn't do. Passages that end within `repeated_size` don't count.
fn Census.size_needed(self, text: [u8], repeated_size: Size) -> Size? {
  var found = 0, unused_lines = 0
  for passage in (Passages { text }) {
    if passage.end <= repeated_size { continue }

    unused_lines += 1
    is_unique_run =
      unused_lines >= lines_in_run and passage.run_hash is some(run_hash) and @is_unique(run_hash)
    if is_unique_run or @is_unique(passage.line_hash) {
      (found, unused_lines) = (found + 1, 0)
      if found == passages_needed { return passage.end }
    }
  }

  none
}

// Divides the copies into chains, in which each copy is the start of the one before it. Sorting
// puts a text just before those that start with it.
fn chains_of(copies: [LogCopy]) -> List<List<Int>> {
  var chains = List<List<Int>>()
  order = List.filled_by(copies.size, at => at).sorted_by(at => copies[at].text)
  for rank, at in reverse order {
    if order.get(rank + 1) is some(longer) and copies[longer].text.starts_with(copies[at].text) {
      chains[chains.size - 1].push(at)
    } else {
      chains.push([at])
    }
  }

  chains
}

// Returns the text of a visit's rotated file, or an empty text if it has none of that age.
fn rotated_text(copies: [LogCopy], visit: Int, age: Int) -> [u8] {
  if age > 0 and find(copies, visit, age) is some(at) { copies[at].text } else { [] }
}

// Returns how much of a chain's text the unit is known to have written twice. Two copies are
// different generations if one visit has both, or if the rotated files beside them disagree. Live
// files may disagree just because of a power cut.
fn repeated_size(copies: [LogCopy], chain: [Int]) -> Size {
  var visits = Set<Int>(), text_before: [u8] = [], text_after: [u8] = []
  for at in chain {
    LogCopy { visit, age, text } = copies[at]
    if visits.has(visit) { return text.size }
    visits.add(visit)

    (older, newer) = (rotated_text(copies, visit, age + 1), rotated_text(copies, visit, age - 1))
    if not agree(older, text_before) or not agree(newer, text_after) { return text.size }
    if older.size > text_before.size { text_before = older }
    if newer.size > text_after.size { text_after = newer }
  }

  0
}

// Returns the pairs of positions whose contents prove them to be one generation. The first of each
// pair is the longest copy of it.
pub fn proved_pairs(copies: [LogCopy]) -> List<(Int, Int)> {
  require is_in_order(copies)

  chains = chains_of(copies)
  census = Census.of(chains.map(chain => copies[chain[0]].text))
  var pairs = List<(Int, Int)>()
  for chain in chains {
    needed = census.size_needed(copies[chain[0]].text, repeated_size(copies, chain)) else continue
    for at in chain[1..] {
      if copies[at].text.size >= needed { pairs.push((chain[0], at)) }
    }
  }

  pairs
}
