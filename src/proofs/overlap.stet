// Shows that a passage whose hash is in the census only once is found nowhere else. All that this
// needs of the hash is that equal bytes have equal hashes.
part of overlap

spec fn hash_of(bytes: [u8]) -> Int { Int(xxh.xxh64_spec(bytes, 0) >> 1) }

spec fn is_line(text: [u8], from: Int, to: Int) -> Bool {
  from < to
    and starts_a_line(text, from)
    and starts_a_line(text, to)
    and every i in from..to - 1 { text[i] != '\n' }
}

// Where the last line of a text begins.
spec fn last_start(text: [u8]) -> Int {
  require text.size > 0
  claim 0 <= result < text.size and starts_a_line(text, result)
  claim every i in result..text.size - 1 { text[i] != '\n' }

  (text[..text.size - 1].find_last('\n') else -1) + 1
}

spec fn as_bytes(hash: Int) -> [u8] {
  claim result.size == 8

  n = u64.wrap(hash)
  [
    u8.wrap(n),
    u8.wrap(n >> 8),
    u8.wrap(n >> 16),
    u8.wrap(n >> 24),
    u8.wrap(n >> 32),
    u8.wrap(n >> 40),
    u8.wrap(n >> 48),
    u8.wrap(n >> 56),
  ]
}

// Eight bytes for each line.
spec fn line_hashes(text: [u8]) -> [u8] {
  decreases text.size
  claim result.size % 8 == 0

  if text.size == 0 { return [] }
  line_hashes(text[..last_start(text)]) + as_bytes(hash_of(text[last_start(text)..]))
}

// The hash of the run of lines that a text ends with.
spec fn run_hash_of(text: [u8]) -> Int? {
  if line_hashes(text).size >= 128 { hash_of(line_hashes(text).last_items(128)) } else { none }
}

// The hash that a passage has in the census, wherever it's found.
spec fn fingerprint(passage: [u8]) -> Int {
  hash_of(if passage.count_of('\n') == 1 { passage } else { line_hashes(passage) })
}

// Whether a passage with this hash ends at `end`.
spec fn is_used_at(text: [u8], end: Int, value: Int) -> Bool {
  0 < end <= text.size
    and text[end - 1] == '\n'
    and (value == hash_of(text[last_start(text[..end])..end]) or value == run_hash_of(text[..end]))
}

// At how many places up to `end` one does.
spec fn uses_of(text: [u8], end: Int, value: Int) -> Int {
  decreases end
  claim result >= 0

  if end <= 0 {
    0
  } else {
    uses_of(text, end - 1, value) + Int(is_used_at(text, end, value))
  }
}

// The same, over the first `count` texts.
spec fn total_uses(texts: [[u8]], count: Int, value: Int) -> Int {
  decreases count
  claim result >= 0

  text = texts.get(count - 1) else return 0
  total_uses(texts, count - 1, value) + uses_of(text, text.size, value)
}

proof fn one_more_line(text: [u8], from: Int, to: Int) {
  require is_line(text, from, to)
  claim line_hashes(text[..to]) == line_hashes(text[..from]) + as_bytes(hash_of(text[from..to]))
}

proof fn count_lines(text: [u8], first: Int, from: Int, to: Int) {
  require 0 <= first <= from, is_line(text, from, to)
  claim text[first..to].count_of('\n') == text[first..from].count_of('\n') + 1

  count_of_concat(text[first..from], text[from..to], '\n')
}

proof fn no_uses_within_a_line(text: [u8], from: Int, to: Int, value: Int) {
  require 0 <= from <= to <= text.size, every i in from..to { text[i] != '\n' }
  decreases to
  claim uses_of(text, to, value) == uses_of(text, from, value)

  if from < to { no_uses_within_a_line(text, from, to - 1, value) }
}

proof fn uses_in_a_line(text: [u8], from: Int, to: Int, value: Int) {
  require is_line(text, from, to)
  claim uses_of(text, to, value)
    == uses_of(text, from, value)
      + Int(value == hash_of(text[from..to]) or value == run_hash_of(text[..to]))

  no_uses_within_a_line(text, from, to - 1, value)
}

// The hashes of some whole lines don't depend on what comes before them.
proof fn hashes_of_lines(text: [u8], from: Int, to: Int) {
  require from <= to, starts_a_line(text, from), starts_a_line(text, to)
  decreases to
  claim line_hashes(text[..to]) == line_hashes(text[..from]) + line_hashes(text[from..to])
  claim line_hashes(text[from..to]).size == 8 * text[from..to].count_of('\n')

  if from < to {
    start = last_start(text[..to])
    hashes_of_lines(text, from, start)
    count_lines(text, from, start, to)
  }
}

proof fn passage_hash(text: [u8], from: Int, to: Int) {
  require is_passage(text, from, to)
  claim is_used_at(text, to, fingerprint(text[from..to]))
  claim if text[from..to].count_of('\n') == 16 {
    run_hash_of(text[..to]) == fingerprint(text[from..to])
  }

  if text[from..to].count_of('\n') == 16 { hashes_of_lines(text, from, to) }
}

// Where the last `count` lines before `end` begin.
spec fn lines_back(text: [u8], end: Int, count: Int) -> Int {
  decreases count

  if count > 0 and 0 < end <= text.size {
    lines_back(text, last_start(text[..end]), count - 1)
  } else {
    end
  }
}

proof fn run_before(text: [u8], first: Int, end: Int, count: Int) {
  require first <= end, starts_a_line(text, first), starts_a_line(text, end)
  require 0 <= count <= text[first..end].count_of('\n')
  decreases count

  spec from = lines_back(text, end, count)
  claim first <= from <= end
    and starts_a_line(text, from)
    and text[from..end].count_of('\n') == count

  if count > 0 {
    start = last_start(text[..end])
    count_lines(text, first, start, end)
    run_before(text, first, start, count - 1)
  }
}

proof fn uses_counted(text: [u8], first: Int, second: Int, end: Int, value: Int) {
  require first != second
  decreases end
  claim uses_of(text, end, value)
    >= Int(first <= end and is_used_at(text, first, value))
      + Int(second <= end and is_used_at(text, second, value))

  if end > 0 { uses_counted(text, first, second, end - 1, value) }
}

proof fn texts_counted(texts: [[u8]], a: Int, b: Int, count: Int, value: Int) {
  require 0 <= a < texts.size, 0 <= b < texts.size, 0 <= count <= texts.size
  decreases count
  claim total_uses(texts, count, value)
    >= (if a < count { uses_of(texts[a], texts[a].size, value) } else { 0 })
      + if b != a and b < count { uses_of(texts[b], texts[b].size, value) } else { 0 }

  if count > 0 { texts_counted(texts, a, b, count - 1, value) }
}

// A passage that's at two places is counted twice.
proof fn one_place(texts: [[u8]], a: Int, from: Int, to: Int, b: Int, at: Int) {
  require 0 <= a < texts.size, 0 <= b < texts.size, is_passage(texts[a], from, to)
  require total_uses(texts, texts.size, fingerprint(texts[a][from..to])) <= 1
  require starts_a_line(texts[b], at), appears_at(texts[b], texts[a][from..to], at)
  claim b == a and at == from

  end = at + to - from
  value = fingerprint(texts[a][from..to])
  passage_hash(texts[a], from, to)
  passage_hash(texts[b], at, end)
  texts_counted(texts, a, b, texts.size, value)
  uses_counted(texts[a], to, if end == to { 0 } else { end }, texts[a].size, value)
  uses_counted(texts[b], end, 0, texts[b].size, value)
}

spec fn is_chain(copies: [LogCopy], chain: [Int]) -> Bool {
  chain.size > 0 and (every at in chain { 0 <= at < copies.size }) and every j in 0..chain.size {
    every i in 0..j { copies[chain[i]].text.starts_with(copies[chain[j]].text) }
  }
}

// Two files that one visit has in the chain share no more than `size` bytes.
spec fn repeats_end_by(copies: [LogCopy], chain: [Int], size: Int) -> Bool {
  is_chain(copies, chain) and every j in 0..chain.size {
    every i in 0..j {
      if copies[chain[i]].visit == copies[chain[j]].visit { copies[chain[j]].text.size <= size }
    }
  }
}

spec fn is_rare(hashes: [Int], text: [u8], repeated: Int, from: Int, to: Int) -> Bool {
  is_passage(text, from, to) and to > repeated and hashes.count_of(fingerprint(text[from..to])) <= 1
}

// This is `has_evidence`, as the census sees it.
spec fn has_rare(hashes: [Int], text: [u8], repeated: Int, end: Int, count: Int) -> Bool {
  decreases count

  count <= 0 or any to in 0..=end {
    any from in 0..to {
      is_rare(hashes, text, repeated, from, to)
        and has_rare(hashes, text, repeated, from, count - 1)
    }
  }
}

proof fn rare_in_more(hashes: [Int], text: [u8], repeated: Int, end: Int, later: Int, count: Int) {
  require has_rare(hashes, text, repeated, end, count), end <= later
  claim has_rare(hashes, text, repeated, later, count)
}

proof fn one_more_rare(
  hashes: [Int],
  text: [u8],
  repeated: Int,
  end: Int,
  from: Int,
  to: Int,
  count: Int,
) {
  require has_rare(hashes, text, repeated, end, count),
    end <= from,
    is_rare(hashes, text, repeated, from, to)
  claim has_rare(hashes, text, repeated, to, count + 1)

  rare_in_more(hashes, text, repeated, end, from, count)
}

// Every copy is in a chain, and the census has counted the longest text of each.
spec fn is_census_of(copies: [LogCopy], chains: [List<Int>], texts: [[u8]], hashes: [Int]) -> Bool {
  texts.size == chains.size
    and (every number, chain in chains {
      is_chain(copies, chain) and texts[number] == copies[chain[0]].text
    })
    and (every at in 0..copies.size {
      any chain in chains { chain.has(at) }
    })
    and every value: Int {
      hashes.count_of(value) >= total_uses(texts, texts.size, value)
    }
}

proof fn holder_is_in_chain(
  copies: [LogCopy],
  chains: [List<Int>],
  texts: [[u8]],
  hashes: [Int],
  number: Int,
  from: Int,
  to: Int,
  holder: Int,
  at: Int,
) {
  require is_census_of(copies, chains, texts, hashes),
    0 <= number < chains.size,
    0 <= holder < copies.size
  require is_rare(hashes, texts[number], 0, from, to)
  require starts_a_line(copies[holder].text, at),
    appears_at(copies[holder].text, texts[number][from..to], at)
  claim at == from and chains[number].has(holder) and texts[number].starts_with(copies[holder].text)

  other = chains.find_where(chain => chain.has(holder)) else -1
  one_place(texts, number, from, to, other, at)
}

proof fn rare_is_found_once(
  copies: [LogCopy],
  chains: [List<Int>],
  texts: [[u8]],
  hashes: [Int],
  number: Int,
  repeated: Int,
  from: Int,
  to: Int,
) {
  require is_census_of(copies, chains, texts, hashes), 0 <= number < chains.size
  require repeats_end_by(copies, chains[number], repeated),
    is_rare(hashes, texts[number], repeated, from, to)
  claim is_found_once(copies, texts[number], from, to)

  text = texts[number]
  prove every i in 0..copies.size {
    every at in 0..copies[i].text.size {
      if starts_a_line(copies[i].text, at) and appears_at(copies[i].text, text[from..to], at) {
        at == from and text.starts_with(copies[i].text)
      }
    }
  } by {
    holder_is_in_chain(copies, chains, texts, hashes, number, from, to, i, at)
  }

  prove every i in 0..copies.size {
    if copies[i].text.starts_with(text[..to]) { chains[number].has(i) }
  } by {
    holder_is_in_chain(copies, chains, texts, hashes, number, from, to, i, from)
  }
}

proof fn rare_is_evidence(
  copies: [LogCopy],
  chains: [List<Int>],
  texts: [[u8]],
  hashes: [Int],
  number: Int,
  repeated: Int,
  end: Int,
  count: Int,
) {
  require is_census_of(copies, chains, texts, hashes), 0 <= number < chains.size
  require repeats_end_by(copies, chains[number], repeated)
  decreases count

  spec text = texts[number]
  claim if has_rare(hashes, text, repeated, end, count) { has_evidence(copies, text, end, count) }

  if count > 0 {
    prove every to in 0..=end {
      every from in 0..to {
        if is_rare(hashes, text, repeated, from, to)
            and has_rare(hashes, text, repeated, from, count - 1) {
          is_found_once(copies, text, from, to) and has_evidence(copies, text, from, count - 1)
        }
      }
    } by {
      rare_is_found_once(copies, chains, texts, hashes, number, repeated, from, to)
      rare_is_evidence(copies, chains, texts, hashes, number, repeated, from, count - 1)
    }
  }
}
