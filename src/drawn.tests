// The kinds of file that tests with generated inputs draw their visits from.
import gzip
import server/scenarios { write_file }
import ./samples { lines }

pub type Few<T> = List<T> where it.size <= 4

pub table Packer | suffix: Str | can_be_unpacked: Bool {
  nothing        | ""          | true
  whole_gzip     | ".gz"       | true
  cut_gzip       | ".gz"       | false
  not_gzip       | ".gz"       | false
  xz             | ".xz"       | false
  bzip2          | ".bz2"      | false
  zstd           | ".zst"      | false
}

pub fn pack(text: Str, packer: Packer) -> List<u8> {
  packed = gzip.compress(text)
  match packer {
    :nothing | :not_gzip => copy text.bytes
    :cut_gzip => copy packed[..packed.size / 2]
    :whole_gzip | :xz | :bzip2 | :zstd => packed
  }
}

// A file that's the start of one of a few generations, so that visits overlap.
pub data DrawnFile { path: DrawnPath, packer: Packer, generation: Small, line_count: Small }
pub type Small = Int where 0 <= it <= 3

pub table DrawnPath | name: Str {
  live              | "p.log"
  zero              | "p.log.0"
  first             | "p.log.1"
  second            | "p.log.2"
  twin              | "modem/p.log"
  bare              | "messages"
  bare_rotated      | "messages.1"
  note              | "etc/note"
}

pub fn copy_in(folder: Str, files: [DrawnFile]) {
  // Each visit has a log that doesn't depend on the others, or it might not be merged.
  write_file("{folder}/boot.log", "")
  for file in files {
    text = lines("generation {file.generation}", file.line_count * 4)
    write_file("{folder}/{file.path.name}{file.packer.suffix}", pack(text, file.packer))
  }
}

pub table Wording | text: Str {
  nothing         | ""
  short           | "1\n2"
  enough          | "1\n2\n3\n4\n"
  longer          | "1\n2\n3\n4\n5\n"
  unrelated       | "a\nb\nc\nd\n"
}
