// What a file's name says about it: which log it belongs to, and how often it has been rotated.
// It also says how the names of units, visits and logs are matched and sorted.
import printf

// How a rotated file is packed, by the end of its name.
pub table Packing | suffix: Str {
  gzip            | ".gz"
  xz              | ".xz"
  bzip2           | ".bz2"
  zstd            | ".zst"
}

// A file's place in its visit. The live file's age is 0, and each rotation adds 1.
pub data Slot { log: Text, age: Int, packing: Packing? = none }

// The parts of a path. For var/power.log.2 they're "var/", "power.log" and 2.
data Name { folder: Text, stem: Text, number: Int?, packing: Packing? = none }

// A longer number is a date or a serial number, and not a count of rotations.
const max_digits = 3

// The number may come before one of these, as in power.2.log.
const extensions: List<Text> = ["log", "txt", "csv"]

// Whether it ends in a date such as 2026.05.04.
fn ends_in_a_date(name: Str) -> Bool {
  shape = "0000.00.00".bytes
  name.bytes.last_items(shape.size).map(byte => if byte.is_digit() { '0' } else { byte }) == shape
}

// Splits "power.log.2" into "power.log" and 2.
fn cut_number(name: Str) -> (Str, Int)? {
  (stem, some(digits)) = name.cut_last('.') else return none

  // The stem names a folder in the history, which "", "." and ".." can't.
  if digits.size > max_digits or stem.bytes.all(byte => byte == '.') { return none }
  number = try digits.parse_digits(10)
  if ends_in_a_date(name) { none } else { (stem, number) }
}

// Returns "var/" for var/power.log, and "" for power.log.
pub fn folder_of(path: Str) -> Str {
  if path.bytes.find_last('/') is some(slash) { path[..slash + 1] } else { "" }
}

fn Name.of(path: Str) -> Name {
  folder = folder_of(path)
  start = folder.size
  packing: Packing? = Packing.all.first_where(kind => path.ends_with(kind.suffix))
  file = path[start..].trim_suffix(packing?.suffix else "")
  if cut_number(file) is some((stem, number)) { return Name { folder, stem, number, packing } }

  if file.cut_last('.') is (rest, some(extension))
      and extensions.has(extension.lower_ascii())
      and cut_number(rest) is some((stem, number)) {
    return Name { folder, stem: "{stem}.{extension}", number, packing }
  }

  Name { folder, stem: path[start..], number: none }
}

// Returns the longest end of `folder` that's among `tails`, or "". An end of "var/log/" is "log/".
fn longest_tail(folder: Str, tails: Set<Text>) -> Str {
  var tail = folder
  while not tail.is_empty() and not tails.has(tail) {
    tail = tail.cut('/').1 else panic("a folder ends with a slash")
  }

  tail
}

// Takes off the top folders that these all share, for as long as what's left tells them apart.
fn distinct_tails(folders: Set<Text>) -> Set<Text> {
  require folders.size > 1

  var tails = folders
  loop {
    top = "{tails.keys()[0].cut('/').0}/"
    if not tails.all(tail => tail.starts_with(top)) { return tails }

    // "log/" and "log/log/" both end in "log/", so they have to keep their top.
    shorter = Set.of(tails.map(tail => Text(tail[top.size..])))
    if Set.of(folders.map(folder => Text(longest_tail(folder, shorter)))).size < folders.size {
      return tails
    }

    tails = shorter
  }
}

// Whether some files include a NAME and a NAME.0.
type Numbering { has_live_name: Bool = false, has_zero: Bool = false }

fn Numbering.add(edit self, other: Numbering) {
  if other.has_live_name { @has_live_name = true }
  if other.has_zero { @has_zero = true }
}

// What the visits show about the files that have one stem. If a visit shows that they're separate
// logs, `folder_tails` has the ends of the folders that tell those apart.
//
// A file's age depends on the numbering of its whole log. `by_tail` has that ready, so that `slot`
// needn't go through every folder for every file. A new tail regroups the folders, and `by_folder`
// is kept so that `by_tail` can then be worked out again.
type Usage {
  has_number: Bool = false,
  folder_tails: Set<Text> = Set(),
  by_folder: Map<Text, Numbering> = Map(),
  by_tail: Map<Text, Numbering> = Map(),
}

fn Usage.add(edit self, folder: Str, numbering: Numbering) {
  @by_folder.get_or_insert(folder, Numbering {}).add(numbering)
  @by_tail.get_or_insert(longest_tail(folder, @folder_tails), Numbering {}).add(numbering)
}

// How one unit names its logs. One name doesn't tell: `messages` only turns out to be a log when a
// visit has messages.1, and that is two rotations old if that log also has a messages.0.
pub type Naming { usages: Map<Text, Usage> = Map() }

pub fn Naming.new() -> Naming { Naming {} }

// Takes in the paths of one visit's files.
pub fn Naming.learn(edit self, paths: [Text]) {
  for path in paths {
    name = Name.of(path)
    edit usage = @usages.get_or_insert(name.stem, Usage {})
    if name.number is not none { usage.has_number = true }
    usage.add(name.folder, Numbering {
      has_live_name: name.number is none,
      has_zero: name.number == 0,
    })
  }
}

// Takes it that the files of a learned stem are a separate log in each of one visit's `folders`.
pub fn Naming.tell_apart(edit self, stem: Str, folders: Set<Text>) {
  edit usage = @usages[stem]
  tails = distinct_tails(folders)
  if usage.folder_tails.has_all(tails) { return }

  usage.folder_tails.add_all(tails)
  usage.by_tail.clear()
  for folder, numbering in copy usage.by_folder { usage.add(folder, numbering) }
}

// Returns none for a file that isn't a log.
pub fn Naming.slot(self, path: Str) -> Slot? {
  name = Name.of(path)
  usage = try @usages.get(name.stem)
  if not usage.has_number and not name.stem.lower_ascii().ends_with(".log") { return none }

  // One technician copies the log folder and another what's in it. So a log's name only has as
  // much of the folder as is needed to tell two logs apart.
  tail = longest_tail(name.folder, usage.folder_tails)
  log = tail + name.stem
  number = name.number else return Slot { log, age: 0 }
  starts_at_zero = usage.by_tail.get(tail) is some(own) and own.has_zero and own.has_live_name
  age = if starts_at_zero { number + 1 } else { number }
  Slot { log, age, packing: name.packing }
}

// Whether `given` is this name, as it is or as `status` shows it. That has U+FFFD in place of each
// control character, so looking for one first saves rewriting every name that's compared.
pub fn stands_for(given: Str, name: Str) -> Bool {
  given == name or (given.contains("\u{FFFD}") and given == printf.replace_control_chars(name))
}

// Returns the position of the one name that's meant, or none if `given` could mean several. A merge
// has a folder's contents to choose by, so it tries every name that the folder's stands for
// instead.
pub fn find(known: [Text], given: Str) -> Int? {
  if known.find_where(name => name == given) is some(at) { return at }
  if known.count(name => stands_for(given, name)) > 1 { return none }

  known.find_where(name => stands_for(given, name))
}

// Sorts names as people do, with visit-2 before visit-10.
pub fn sort_key(name: Str) -> List<u8> {
  var key = List<u8>()
  for run in name.bytes.chunks_by(byte => byte.is_digit()) {
    if run[0].is_digit() {
      digits = run[run.skip(0, "0")..]
      key.push('0')
      key.put_be64(u64(digits.size))
      key.extend(digits)
    } else {
      key.extend(run)
    }
  }

  // The name itself settles a tie, such as that of 01 and 1.
  concat([key, [0], name])
}
