// Holds a unit's files in memory. A file that's the start of another shares its bytes, so memory
// grows with what the unit wrote, and not with how often that was copied.

// The first `size` bytes of one of a pool's texts.
pub data Span { text: Size, size: Size }

// `order` has the texts' numbers, sorted by their contents. No text is the start of another.
pub type Pool { texts: List<List<u8>> = [], order: List<Size> = [] }

pub fn Pool.new() -> Pool { Pool {} }

pub fn Pool.has(self, span: Span) -> Bool {
  span.text < @texts.size and span.size <= @texts[span.text].size
}

pub fn Pool.bytes(self, span: Span) -> [u8] {
  require @has(span)

  @texts[span.text][..span.size]
}

// Whether every span of an earlier pool still reads as it did.
pub spec fn Pool.extends(self, earlier: Pool) -> Bool {
  every span: Span {
    if earlier.has(span) { @has(span) and @bytes(span) == earlier.bytes(span) }
  }
}

pub fn Pool.add(edit self, take bytes: List<u8>) -> Span {
  // The bytes read back, and so do all that were added before.
  claim @has(result) and @bytes(result) == old bytes
  claim @extends(old self)

  size = bytes.size
  at = @order.partition_point(text => @texts[text] < bytes)
  if @order.get(at) is some(text) and @texts[text].starts_with(bytes) { return Span { text, size } }
  if @order.get(at - 1) is some(text) and bytes.starts_with(@texts[text]) {
    @texts[text] = bytes
    return Span { text, size }
  }

  text = @texts.size
  @order.insert(at, text)
  @texts.push(bytes)
  Span { text, size }
}

test "only the texts that no other starts with take up memory" (files: List<List<Bool>>) {
  texts: List<List<u8>> = files.map(bits => bits.map(bit => if bit { u8(1) } else { u8(0) }))
  var pool = Pool.new()
  for text in texts { _ = pool.add(text) }

  longest = texts.filter(text => not texts.any(other => other != text and other.starts_with(text)))
  expect pool.texts.sorted() == Set.of(longest).keys().sorted()
}
