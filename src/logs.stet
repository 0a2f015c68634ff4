// Finds a unit's logs in its visits: which files are copies of which log, and what they hold once
// they're unpacked. Saving a history and reading a log both start from `find`.
import gzip
import ./copies { LogCopy }
import ./history { History, Visit }
import ./index { VisitFile }
import ./names { Naming, Slot }
import ./pool { Pool, Span }
import ./timeline { Piece }
import ./twins { LogText }

// A file that's a copy of a log. `visit` is its visit's position in the history, and `text` is
// what the file holds once it's unpacked.
pub data LogFile { visit: Int, path: Text, text: Span, is_gzipped: Bool }

// One log's files, by their series and their age.
pub type Log { files: Map<(Int, Int), LogFile> = Map() }

// A rotated file that can't be unpacked, and the name of the log that it's missing from.
pub data Unreadable { file: VisitFile, log: Text }

// A log is only in `by_name` if it has a piece. `unreadable` is in the order that it's printed.
pub data Logs { by_name: Map<Text, Log>, unreadable: List<Unreadable> }

// The text of each rotated .gz file, by its bytes. It's none if the file is damaged, as by a copy
// that was cut short.
type Unpacked = Map<Span, Span?>

fn unpack(edit pool: Pool, packed: Span) -> Span? {
  text = gzip.decompress(pool.bytes(packed)) catch _ { return none }
  pool.add(text)
}

fn unpack_all(edit history: History, naming: Naming) -> Unpacked {
  claim history.extends(old history)

  var unpacked: Unpacked = Map()
  for visit in history.visits {
    for path, span in visit.files {
      if naming.slot(path)?.packing == :gzip and not unpacked.has(span) {
        unpacked[span] = unpack(edit history.pool, span)
      }
    }
  }

  unpacked
}

// Returns none if the file can't be unpacked. It's then stored like any other file, and is missing
// from its log.
fn text_of(slot: Slot, bytes: Span, unpacked: Unpacked) -> Span? {
  match slot.packing else return bytes {
    :gzip => unpacked[bytes]
    :xz | :bzip2 | :zstd => none
  }
}

fn unreadable_files(visits: [Visit], naming: Naming, unpacked: Unpacked) -> List<Unreadable> {
  var files = List<Unreadable>()
  for visit in visits {
    for path, span in visit.files {
      if naming.slot(path) is some(slot) and text_of(slot, span, unpacked) is none {
        files.push(Unreadable { file: VisitFile { visit: visit.name, path }, log: slot.log })
      }
    }
  }

  files.sorted_by(found => (names.sort_key(found.file.visit), found.file.path[..]))
}

// Returns `by_stem`, having taught it the folders of each visit that shows separate logs.
fn with_separate_logs(history: History, by_stem: Naming, unpacked: Unpacked) -> Naming {
  var naming = by_stem
  for position, visit in history.visits {
    if history.is_superseded(position) { continue }

    var folders = Map<Text, Set<Text>>(), texts = Map<Text, List<LogText>>()
    for path, span in visit.files {
      slot = by_stem.slot(path) else continue
      folder = names.folder_of(path)
      folders.get_or_insert(slot.log, Set()).add(folder)
      text = history.pool.bytes(text_of(slot, span, unpacked) else continue)
      texts.get_or_insert(slot.log, []).push(LogText { folder, age: slot.age, text })
    }

    for stem, files in texts {
      if twins.show_separate_logs(files) { naming.tell_apart(stem, folders[stem]) }
    }
  }

  naming
}

// Returns a visit's files by log and age.
fn files_by_slot(
  history: History,
  naming: Naming,
  visit: Int,
  unpacked: Unpacked,
) -> Map<(Text, Int), List<LogFile>> {
  var slots = Map<(Text, Int), List<LogFile>>()
  for path, span in history.visits[visit].files {
    slot = naming.slot(path) else continue
    text = text_of(slot, span, unpacked) else continue

    // A live file with nothing in it yet would only make a piece of nothing.
    if slot.age == 0 and text.size == 0 { continue }
    file = LogFile { visit, path, text, is_gzipped: slot.packing == :gzip }
    slots.get_or_insert((slot.log, slot.age), []).push(file)
  }

  slots
}

fn is_start_of(pool: Pool, file: LogFile, other: LogFile) -> Bool {
  pool.bytes(other.text).starts_with(pool.bytes(file.text))
}

// Whether it's a twin that counts once, as `longest`, whatever the other files of its age hold.
fn is_shorter_twin(pool: Pool, file: LogFile, longest: LogFile) -> Bool {
  names.folder_of(file.path) != names.folder_of(longest.path) and is_start_of(pool, file, longest)
}

// Rivals are the files that one visit has of a log at one age, such as a.log.2 and a.log.2.gz.
// Returns those that count, which is the longest alone if the others are all the start of it.
fn settle_rivals(pool: Pool, rivals: [LogFile]) -> List<LogFile> {
  longest = rivals.max_by(file => file.text.size) else panic("a slot has a file")
  if rivals.all(file => is_start_of(pool, file, longest)) { return [longest] }

  rivals.filter(file => not is_shorter_twin(pool, file, longest))
}

// Gives each file its series, in the order of the visits' names.
fn logs_by_name(history: History, naming: Naming, unpacked: Unpacked) -> Map<Text, Log> {
  in_order = List
    .filled_by(history.visits.size, visit => visit)
    .sorted_by(visit => names.sort_key(history.visits[visit].name))

  var logs = Map<Text, Log>(), next_series = 0
  for visit in in_order {
    series = next_series
    next_series += 1
    for (name, age), rivals in files_by_slot(history, naming, visit, unpacked) {
      edit log = logs.get_or_insert(name, Log {})
      files = settle_rivals(history.pool, rivals)
      if files is [only] {
        log.files[(series, age)] = only
        continue
      }

      // They differ, so one was left behind, and none of their numbers can be believed. Each is a
      // series of its own, which only its contents can place.
      for file in files {
        log.files[(next_series, age)] = file
        next_series += 1
      }
    }
  }

  logs
}

// The history is only edited to add the unpacked texts to its pool.
pub fn find(edit history: History) -> Logs {
  claim history.extends(old history)

  by_stem = history.naming()
  unpacked = unpack_all(edit history, by_stem)
  naming = with_separate_logs(history, by_stem, unpacked)
  Logs {
    by_name: logs_by_name(history, naming, unpacked),
    unreadable: unreadable_files(history.visits, naming, unpacked),
  }
}

// Returns a copy for each of the files, and no others.
fn copies_in(pool: Pool, files: Map<(Int, Int), LogFile>) -> List<LogCopy> {
  claim every (series, age), _ in files {
    any found in result { found.series == series and found.age == age }
  }

  claim every found in result {
    files.get((found.series, found.age)) is some(file)
      and found.visit == file.visit
      and pool.has(file.text)
      and pool.bytes(file.text) == found.text
  }

  var all = List<LogCopy>()
  for (series, age), file in files {
    all.push(LogCopy { visit: file.visit, series, age, text: pool.bytes(file.text) })
  }

  all.sort_by(found => (found.series, -found.age))
  all
}

// Returns the file that one of this log's copies came from.
pub fn Log.file_of(self, found: LogCopy) -> read LogFile { @files[(found.series, found.age)] }

// Returns the log's history, oldest piece first. Each copy's `visit` is a position in the history.
pub fn Log.pieces(self, pool: Pool) -> List<Piece> {
  // So all that's proved of `arrange` holds of what's saved and read.
  claim result == timeline.arrange(copies_in(pool, @files))

  claim every piece in result {
    every member in piece.members { piece.longest.text.starts_with(member.text) }
  }

  // A piece's bytes are those of the file that its longest copy came from.
  claim every piece in result {
    @files.get((piece.longest.series, piece.longest.age)) is some(file)
      and pool.has(file.text)
      and pool.bytes(file.text) == piece.longest.text
  }

  timeline.arrange(copies_in(pool, @files))
}
