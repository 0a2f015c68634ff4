// Decides which copies overlap enough to prove that they're the same generation.
//
// The length of an overlap proves nothing: a unit prints the same banner at every boot, and the
// same complaint for weeks on end. So only passages that are found nowhere else in the log count.
// src/versions.stet asks for as much evidence, so the counting of passages is public.
part proofs/overlap

import xxh
import ./copies { LogCopy, agree, find, is_in_order }

// How many such passages prove a join. A passage is a whole line, or else a run of lines.
const passages_needed = 4

// In a log with no times or readings every line recurs, but a run of this many may not.
const lines_in_run = 16

spec fn starts_a_line(text: [u8], at: Int) -> Bool {
  at == 0 or (0 < at <= text.size and text[at - 1] == '\n')
}

// Whether text[from..to] is one whole line, or 16 of them.
spec fn is_passage(text: [u8], from: Int, to: Int) -> Bool {
  from < to
    and starts_a_line(text, from)
    and starts_a_line(text, to)
    and (text[from..to].count_of('\n') == 1 or text[from..to].count_of('\n') == 16)
}

// Whether the lines text[from..to] are found nowhere else in the log. Every copy that has them has
// them at that place, and is the start of `text`. No two such copies are from one visit.
spec fn is_found_once(copies: [LogCopy], text: [u8], from: Int, to: Int) -> Bool {
  0 <= from <= to <= text.size
    and (every other in copies {
      every at in 0..other.text.size {
        if starts_a_line(other.text, at) and appears_at(other.text, text[from..to], at) {
          at == from and text.starts_with(other.text)
        }
      }
    })
    and every j in 0..copies.size {
      every i in 0..j {
        if copies[i].text.starts_with(text[..to]) and copies[j].text.starts_with(text[..to]) {
          copies[i].visit != copies[j].visit
        }
      }
    }
}

// Whether text[..end] has this many passages, one after another, that are found nowhere else.
spec fn has_evidence(copies: [LogCopy], text: [u8], end: Int, count: Int) -> Bool {
  decreases count

  count <= 0 or any to in 0..=end {
    any from in 0..to {
      is_passage(text, from, to)
        and is_found_once(copies, text, from, to)
        and has_evidence(copies, text, from, count - 1)
    }
  }
}

// README.md's rule for an overlap. Its numbers are written out, so that a slip in ours is caught.
pub spec fn is_enough(copies: [LogCopy], long: [u8], short: [u8]) -> Bool {
  long.starts_with(short) and has_evidence(copies, long, short.size, 4)
}

// The line that ends at `end`, and the run of lines that ends with it, if there are enough.
pub data Passage { end: Size, line_hash: Int, run_hash: Int? }

// A collision only makes a passage look repeated, so it can't cause a wrong join.
fn hash(bytes: [u8]) -> Int {
  claim result == hash_of(bytes)

  Int(xxh.xxh64(bytes) >> 1)
}

// Reads a text's passages in order. A line that was cut short isn't one.
pub type Passages { text: [u8], at: Size = 0, recent_hashes: List<u8> = [] }
  claim starts_a_line(@text, @at) and @recent_hashes == line_hashes(@text[..@at]).last_items(128)

pub fn passages_of(text: [u8]) -> Passages { Passages { text } }

pub Passages is Iterator {
  fn next(edit self) -> Passage? {
    claim @text == old @text
    claim if result is some(passage) {
      is_line(@text, old @at, @at)
        and passage.end == @at
        and passage.line_hash == hash_of(@text[old @at..@at])
        and passage.run_hash == run_hash_of(@text[..@at])
    } else {
      @at == old @at and every i in @at..@text.size { @text[i] != '\n' }
    }

    end = @at + try @text[@at..].find('\n') + 1
    line_hash = hash(@text[@at..end])
    proof one_more_line(@text, @at, end)
    @at = end

    if @recent_hashes.size == 8 * lines_in_run { @recent_hashes.remove_range(0, 8) }
    @recent_hashes.put_le64(u64(line_hash))
    is_full = @recent_hashes.size == 8 * lines_in_run
    Passage { end, line_hash, run_hash: if is_full { hash(@recent_hashes) } else { none } }
  }
}

// The hashes of all the passages in a log, sorted.
pub type Census { hashes: List<Int> }
  claim @hashes.sorted((a, b) => a < b)

pub fn Census.of_hashes(take hashes: List<Int>) -> Census {
  hashes.sort_by_int(value => value)
  Census { hashes }
}

fn Census.of(texts: [[u8]]) -> Census {
  claim every value: Int {
    result.hashes.count_of(value) >= total_uses(texts, texts.size, value)
  }

  var hashes = List<Int>()
  for text in texts { add_hashes(edit hashes, text) }

  Census.of_hashes(hashes)
}

fn add_hashes(edit hashes: List<Int>, text: [u8]) {
  claim every value: Int {
    hashes.count_of(value) >= (old hashes).count_of(value) + uses_of(text, text.size, value)
  }

  var passages = passages_of(text)
  loop {
    invariant every value: Int {
      hashes.count_of(value) >= (old hashes).count_of(value) + uses_of(text, passages.at, value)
    }

    spec start = passages.at
    passage = passages.next() else return

    prove every value: Int {
      uses_of(text, passage.end, value)
        == uses_of(text, start, value)
          + Int(value == passage.line_hash or value == passage.run_hash)
    } by {
      uses_in_a_line(text, start, passage.end, value)
    }

    hashes.push(passage.line_hash)
    if passage.run_hash is some(run_hash) { hashes.push(run_hash) }
  }
}

fn Census.is_unique(self, value: Int) -> Bool {
  claim if result { @hashes.count_of(value) <= 1 }

  first = @hashes.partition_point(other => other < value)
  @hashes.get(first + 1) != value
}

// Returns how much of `text` another copy has to hold to be proved the same generation, or none if
// even all of it wouldn't do. Passages that end within `repeated_size` don't count.
pub fn Census.size_needed(self, text: [u8], repeated_size: Size) -> Size? {
  claim if result is some(size) { has_rare(@hashes, text, repeated_size, size, 4) }

  var passages = passages_of(text), found = 0, unused_lines = 0
  spec var used = 0  // where the unused lines begin
  loop {
    invariant unused_lines == 0 or passages.at > repeated_size
    invariant unused_lines == text[used..passages.at].count_of('\n')
    invariant has_rare(@hashes, text, repeated_size, used, found)

    spec start = passages.at
    passage = try passages.next()
    if passage.end <= repeated_size {
      spec used = passage.end
      continue
    }

    unused_lines += 1
    proof count_lines(text, used, start, passage.end)
    is_unique_run =
      unused_lines >= lines_in_run and passage.run_hash is some(run_hash) and @is_unique(run_hash)
    if is_unique_run or @is_unique(passage.line_hash) {
      spec from = if is_unique_run { lines_back(text, passage.end, 16) } else { start }
      proof if is_unique_run {
        run_before(text, used, passage.end, 16)
      } else {
        count_lines(text, start, start, passage.end)
      }

      proof passage_hash(text, from, passage.end)
      proof one_more_rare(@hashes, text, repeated_size, used, from, passage.end, found)
      spec used = passage.end
      (found, unused_lines) = (found + 1, 0)
      if found == passages_needed { return passage.end }
    }
  }
}

// Divides the copies into chains, in which each copy is the start of the one before it. Sorting
// puts a text just before those that start with it.
fn chains_of(copies: [LogCopy]) -> List<List<Int>> {
  claim every chain in result { is_chain(copies, chain) }
  claim every at in 0..copies.size {
    any chain in result { chain.has(at) }
  }

  var chains = List<List<Int>>()
  order = List.filled_by(copies.size, at => at).sorted_by(at => copies[at].text)
  for rank, at in reverse order {
    invariant every i in rank..order.size {
      any chain in chains { chain.has(order[i]) }
    }

    invariant if rank < order.size { chains.last() is some(chain) and chain.last() == order[rank] }

    if order.get(rank + 1) is some(longer) and copies[longer].text.starts_with(copies[at].text) {
      chains[chains.size - 1].push(at)
    } else {
      chains.push([at])
    }
  }

  chains
}

// Returns the text of a rotated file, or an empty text if the series has none of that age.
fn rotated_text(copies: [LogCopy], series: Int, age: Int) -> [u8] {
  if age > 0 and find(copies, series, age) is some(at) { copies[at].text } else { [] }
}

// Returns how much of a chain's text the unit is known to have written twice. Two copies are
// different generations if one visit has both, or if the rotated files beside them disagree. Live
// files may disagree just because of a power cut.
fn repeated_size(copies: [LogCopy], chain: [Int]) -> Size {
  proved require is_chain(copies, chain)
  claim repeats_end_by(copies, chain, result)

  var visits = Set<Int>(), text_before: [u8] = [], text_after: [u8] = []
  for done, at in chain {
    invariant every i in 0..done { visits.has(copies[chain[i]].visit) }
    invariant every j in 0..done {
      every i in 0..j { copies[chain[i]].visit != copies[chain[j]].visit }
    }

    LogCopy { visit, series, age, text } = copies[at]
    if visits.has(visit) { return text.size }
    visits.add(visit)

    older = rotated_text(copies, series, age + 1)
    newer = rotated_text(copies, series, age - 1)
    if not agree(older, text_before) or not agree(newer, text_after) { return text.size }
    if older.size > text_before.size { text_before = older }
    if newer.size > text_after.size { text_after = newer }
  }

  0
}

// Returns the pairs of positions whose contents prove them to be one generation. The first of each
// pair is the longest copy of it.
pub fn proved_pairs(copies: [LogCopy]) -> List<(Int, Int)> {
  require is_in_order(copies)
  claim every (long, short) in result {
    0 <= long < copies.size
      and 0 <= short < copies.size
      and is_enough(copies, copies[long].text, copies[short].text)
  }

  chains = chains_of(copies)
  texts = chains.map(chain => copies[chain[0]].text)
  census = Census.of(texts)
  var pairs = List<(Int, Int)>()
  for number, chain in chains {
    repeated = repeated_size(copies, chain)
    needed = census.size_needed(texts[number], repeated) else continue
    for at in chain[1..] {
      size = copies[at].text.size
      if size >= needed {
        proof rare_is_evidence(copies, chains, texts, census.hashes, number, repeated, size, 4)
        pairs.push((chain[0], at))
      }
    }
  }

  pairs
}
