// The copies of one log that the visits brought back.
//
// A generation is the life of one file on the unit: it starts empty, grows, and is then renamed
// from number to number. So of any two copies of it, one is the start of the other.

// One file of one visit. Ages can only be compared within a series, which is a visit's files,
// except that a file whose number can't be believed is a series of its own. Series are numbered in
// the order of their visits' names.
pub data LogCopy { visit: Int, series: Int, age: Int, text: [u8] }

// Whether the two may be copies of one generation.
pub fn agree(a: [u8], b: [u8]) -> Bool { a.starts_with(b) or b.starts_with(a) }

// Leaves off a last line that was cut short.
pub fn whole_lines(text: [u8]) -> [u8] {
  claim text.starts_with(result) and (result.size == 0 or text[result.size - 1] == '\n')
  claim every i in result.size..text.size { text[i] != '\n' }

  text[..(text.find_last('\n') else -1) + 1]
}

// The order that the modules which take a list of copies rely on: by series, and oldest file first.
// A series has at most one copy of each age.
pub fn is_in_order(copies: [LogCopy]) -> Bool {
  every i in 1..copies.size {
    copies[i - 1].series < copies[i].series
      or (copies[i - 1].series == copies[i].series and copies[i - 1].age > copies[i].age)
  }
}

// So in such a list, a copy's value says which one it is.
pub proof fn copies_differ(copies: [LogCopy]) {
  require is_in_order(copies)
  claim every j in 0..copies.size {
    every i in 0..j { copies[i] != copies[j] }
  }
}

// Returns the position of this series' copy of this age.
pub fn find(copies: [LogCopy], series: Int, age: Int) -> Int? {
  at = copies.partition_point(other => (other.series, -other.age) < (series, -age))
  found = try copies.get(at)
  if found.series == series and found.age == age { at } else { none }
}
