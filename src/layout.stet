// Works out the tree of files that a unit's history is saved as:
//
//     logs/LOG/000001.log   a piece of that log
//     logs/LOG/000002.gap   the mark of a gap
//     other/VISIT/PATH      a file that no piece holds, under the first visit that had it
//
// A name that wouldn't fit there goes elsewhere, by `log_folder` and `visit_folder`.
//
// It's worked out afresh from all the visits each time, so a late visit can close a gap, or show
// that a join was wrong.
part proofs/layout

import gzip
import system
import ./copies { LogCopy }
import ./history { History, Visit }
import ./index { Index, LogSummary, Receipt, Source, VisitFile, checksum }
import ./names { Naming, Slot }
import ./pool { Pool, Span }
import ./timeline { Gap }
import ./twins { LogText }

pub data Layout { files: Map<Text, Span>, index: Index }

// A file that's a copy of a log. `visit` is its visit's position in the history, and `text` is
// what the file holds once it's unpacked.
data LogFile { visit: Int, path: Text, text: Span, is_gzipped: Bool }

// A log's files, by their series and their age.
type LogFiles = Map<(Int, Int), LogFile>

// The text of each rotated .gz file, by its bytes. It's none if the file is damaged, as by a copy
// that was cut short.
type Unpacked = Map<Span, Span?>

fn unpack(edit pool: Pool, packed: Span) -> Span? {
  text = gzip.decompress(pool.bytes(packed)) catch _ { return none }
  pool.add(text)
}

fn unpack_all(edit history: History, naming: Naming) -> Unpacked {
  claim history.extends(old history)

  var unpacked: Unpacked = Map()
  for visit in history.visits {
    for path, span in visit.files {
      if naming.slot(path)?.packing == :gzip and not unpacked.has(span) {
        unpacked[span] = unpack(edit history.pool, span)
      }
    }
  }

  unpacked
}

// Returns none if the file can't be unpacked. It's then stored like any other file, and is missing
// from its log.
fn text_of(slot: Slot, bytes: Span, unpacked: Unpacked) -> Span? {
  match slot.packing else return bytes {
    :gzip => unpacked[bytes]
    :xz | :bzip2 | :zstd => none
  }
}

fn unreadable_files(visits: [Visit], naming: Naming, unpacked: Unpacked) -> List<VisitFile> {
  var files = List<VisitFile>()
  for visit in visits {
    for path, span in visit.files {
      if naming.slot(path) is some(slot) and text_of(slot, span, unpacked) is none {
        files.push(VisitFile { visit: visit.name, path })
      }
    }
  }

  files.sorted_by(file => (names.sort_key(file.visit), file.path[..]))
}

// Returns `by_stem`, having taught it the folders of each visit that shows separate logs.
fn with_separate_logs(history: History, by_stem: Naming, unpacked: Unpacked) -> Naming {
  var naming = by_stem
  for position, visit in history.visits {
    if history.is_superseded(position) { continue }

    var folders = Map<Text, Set<Text>>(), texts = Map<Text, List<LogText>>()
    for path, span in visit.files {
      slot = by_stem.slot(path) else continue
      folder = names.folder_of(path)
      folders.get_or_insert(slot.log, Set()).add(folder)
      text = history.pool.bytes(text_of(slot, span, unpacked) else continue)
      texts.get_or_insert(slot.log, []).push(LogText { folder, age: slot.age, text })
    }

    for stem, files in texts {
      if twins.show_separate_logs(files) { naming.tell_apart(stem, folders[stem]) }
    }
  }

  naming
}

// Returns a visit's files by log and age.
fn files_by_slot(
  history: History,
  naming: Naming,
  visit: Int,
  unpacked: Unpacked,
) -> Map<(Text, Int), List<LogFile>> {
  var slots = Map<(Text, Int), List<LogFile>>()
  for path, span in history.visits[visit].files {
    slot = naming.slot(path) else continue
    text = text_of(slot, span, unpacked) else continue

    // A live file with nothing in it yet would only make a piece of nothing.
    if slot.age == 0 and text.size == 0 { continue }
    file = LogFile { visit, path, text, is_gzipped: slot.packing == :gzip }
    slots.get_or_insert((slot.log, slot.age), []).push(file)
  }

  slots
}

fn log_files(history: History, naming: Naming, unpacked: Unpacked) -> Map<Text, LogFiles> {
  by_name = List
    .filled_by(history.visits.size, visit => visit)
    .sorted_by(visit => names.sort_key(history.visits[visit].name))

  var logs = Map<Text, LogFiles>(), next_series = 0
  for visit in by_name {
    series = next_series
    next_series += 1
    for (log, age), rivals in files_by_slot(history, naming, visit, unpacked) {
      edit files = logs.get_or_insert(log, Map())
      longest = rivals.max_by(file => file.text.size) else panic("a slot has a file")
      text = history.pool.bytes(longest.text)
      if rivals.all(file => text.starts_with(history.pool.bytes(file.text))) {
        files[(series, age)] = longest
        continue
      }

      // a.log.2 and a.log.2.gz differ, so one was left behind, and neither's number can be
      // believed. Each is a series of its own, which only its contents can place.
      for file in rivals {
        // A twin in another folder still counts once, as the longest.
        is_twin = names.folder_of(file.path) != names.folder_of(longest.path)
        if is_twin and text.starts_with(history.pool.bytes(file.text)) { continue }

        files[(next_series, age)] = file
        next_series += 1
      }
    }
  }

  logs
}

// A timeline's piece, in terms of the files that it came from.
data Piece { text: Span, files: List<LogFile>, gap_before: Gap? }

// Returns a copy for each of the files, and no others.
fn copies_in(pool: Pool, files: LogFiles) -> List<LogCopy> {
  claim every (series, age), _ in files {
    any found in result { found.series == series and found.age == age }
  }

  claim every found in result {
    files.get((found.series, found.age)) is some(file)
      and found.visit == file.visit
      and pool.has(file.text)
      and pool.bytes(file.text) == found.text
  }

  var all = List<LogCopy>()
  for (series, age), file in files {
    all.push(LogCopy { visit: file.visit, series, age, text: pool.bytes(file.text) })
  }

  all.sort_by(found => (found.series, -found.age))
  all
}

fn pieces_of(pool: Pool, files: LogFiles) -> List<Piece> {
  // These are the timeline's pieces and gaps.
  spec arranged = timeline.arrange(copies_in(pool, files))
  claim result.size == arranged.size and every i, piece in result {
    piece.gap_before == arranged[i].gap_before
      and pool.has(piece.text)
      and pool.bytes(piece.text) == arranged[i].longest.text
  }

  timeline.arrange(copies_in(pool, files)).map(piece => Piece {
    text: files[(piece.longest.series, piece.longest.age)].text,
    files: piece.members.map(member => files[(member.series, member.age)]),
    gap_before: piece.gap_before,
  })
}

// One log, as `plan` would find it.
pub type Log { files: LogFiles, pub readonly unreadable: List<VisitFile> }

// The history is only edited to add the unpacked texts to its pool.
pub fn find_log(edit history: History, name: Str) -> Log {
  by_stem = history.naming()
  unpacked = unpack_all(edit history, by_stem)
  naming = with_separate_logs(history, by_stem, unpacked)
  Log {
    files: log_files(history, naming, unpacked).get(name) else Map(),
    unreadable: unreadable_files(history.visits, naming, unpacked)
      .filter(file => naming.slot(file.path)?.log == name),
  }
}

// Each copy's `visit` is a position in the history.
pub fn Log.pieces(self, pool: Pool) -> List<timeline.Piece> {
  claim every piece in result {
    every member in piece.members { piece.longest.text.starts_with(member.text) }
  }

  timeline.arrange(copies_in(pool, @files))
}

spec fn is_mark(text: [u8], gap: Gap) -> Bool { text.ends_with("--- GAP: {gap.reason} ---\n") }

// The mark is a line of its own when a log's files are printed one after another.
fn mark(gap: Gap, text_before: [u8]) -> List<u8> {
  claim is_mark(result, gap)

  concat([if text_before.ends_with("\n") { "" } else { "\n" }, "--- GAP: {gap.reason} ---\n"])
}

// How many files the first `count` pieces take up, with their gaps.
spec fn files_for(pieces: [Piece], count: Int) -> Int {
  require 0 <= count <= pieces.size

  count + pieces[..count].count(piece => piece.gap_before is not none)
}

// Whether a piece or a mark may have this name.
fn looks_numbered(name: Str) -> Bool {
  name.cut('.') is (digits, some("log" | "gap"))
    and digits.size >= 6
    and digits.bytes.all(byte => byte.is_digit())
}

// The log a.log/000001.log can't have its folder in logs/ if there's a log a.log, whose piece has
// that path. It goes in logs-2/, by the number of parts in its name, so no log there is in another.
fn log_folder(name: Str, files_by_log: Map<Text, LogFiles>) -> Text {
  parts = name.split('/').list()
  is_in_the_way = any at in 1..parts.size {
    looks_numbered(parts[at]) and files_by_log.has(parts[..at].join("/"))
  }

  if is_in_the_way { "logs-{parts.size}/{name}" } else { "logs/{name}" }
}

spec fn is_numbered(path: Str, folder: Str, number: Int, extension: Str) -> Bool {
  path == "{folder}/" + zero_padded(number, 6) + ".{extension}"
}

// Whether a piece is the file with this number, and its gap is marked by the file before.
spec fn shows_piece(
  files: Map<Text, Span>,
  pool: Pool,
  folder: Str,
  number: Int,
  piece: Piece,
) -> Bool {
  (any path, span in files {
    is_numbered(path, folder, number, "log") and span == piece.text
  })
    and if piece.gap_before is some(gap) {
      any path, span in files {
        is_numbered(path, folder, number - 1, "gap")
          and pool.has(span)
          and is_mark(pool.bytes(span), gap)
      }
    }
}

// Whether a log's pieces and gaps are all among the files, numbered in order from 1.
spec fn shows_log(files: Map<Text, Span>, pool: Pool, folder: Str, pieces: [Piece]) -> Bool {
  opaque
  every at, piece in pieces {
    shows_piece(files, pool, folder, files_for(pieces, at + 1), piece)
  }
}

type Tree {
  files: Map<Text, Span> = Map(),
  piece_paths: Map<(Int, Text), Text> = Map(),  // by a visit's position and a path in it
  other_paths: Map<Text, Text> = Map(),         // by checksum
}

// Returns the new file's path.
fn Tree.add_numbered(edit self, folder: Str, number: Int, extension: Str, text: Span) -> Text {
  claim is_numbered(result, folder, number, extension) and @files.get(result) == text
  claim has_all(@files, old @files)

  path = "{folder}/{number.zero_pad(6)}.{extension}"
  if @files.put(path, text) is not none { panic("two files of the history have one name") }
  path
}

fn Tree.add_log(edit self, edit pool: Pool, name: Str, folder: Str, pieces: [Piece]) -> LogSummary {
  claim shows_log(@files, pool, folder, pieces)
  claim has_all(@files, old @files) and pool.extends(old pool)

  var log = LogSummary { name }, number = 0
  for at, piece in pieces {
    invariant number == files_for(pieces, at)
    invariant has_all(@files, old @files) and pool.extends(old pool)
    invariant every i in 0..at {
      shows_piece(@files, pool, folder, files_for(pieces, i + 1), pieces[i])
    }

    if piece.gap_before is some(gap) {
      number += 1
      text = pool.add(mark(gap, pool.bytes(pieces[at - 1].text)))
      log.gaps[@add_numbered(folder, number, "gap", text)] = gap
    }

    number += 1
    path = @add_numbered(folder, number, "log", piece.text)
    for file in piece.files {
      // Packing the text again might not give the same bytes, so a packed file is stored too.
      if not file.is_gzipped { @piece_paths[(file.visit, file.path)] = path }
    }

    log.pieces += 1
    log.bytes += piece.text.size
  }

  log
}

fn Tree.add_logs(
  edit self,
  edit pool: Pool,
  files_by_log: Map<Text, LogFiles>,
) -> List<LogSummary> {
  claim pool.extends(old pool)
  claim every name, files in files_by_log {
    shows_log(@files, pool, log_folder(name, files_by_log), pieces_of(old pool, files))
  }

  sorted_names = files_by_log.keys().sorted()
  folders = sorted_names.map(name => log_folder(name, files_by_log))
  timelines = sorted_names.map(name => pieces_of(pool, files_by_log[name]))
  var logs = List<LogSummary>()
  for at, name in sorted_names {
    invariant every i in 0..at { shows_log(@files, pool, folders[i], timelines[i]) }

    spec files_before = @files
    spec pool_before = pool
    logs.push(@add_log(edit pool, name, folders[at], timelines[at]))
    prove every i in 0..at { shows_log(@files, pool, folders[i], timelines[i]) } by {
      still_shown(files_before, pool_before, @files, pool, folders[i], timelines[i])
    }
  }

  logs
}

// The longest name that Linux allows a file or a folder.
const max_name_bytes = 255

// If NAME~2 is too long for a folder, the number moves up, as in other~2/NAME.
fn visit_folder(visit: Visit) -> Text {
  if system.raw_name_bytes(visit.name).size <= max_name_bytes { return "other/{visit.name}" }
  "other{visit.name.trim_prefix(visit.folder_name)}/{visit.folder_name}"
}

// Finds a source for each of a visit's files, and stores those that no piece holds.
fn Tree.add_visit(edit self, pool: Pool, position: Int, visit: Visit) -> Receipt {
  claim has_all(@files, old @files)

  var files = Map<Text, Source?>()
  for path, span in visit.files {
    bytes = pool.bytes(span)
    files[path] = if bytes.is_empty() {
      none
    } else if @piece_paths.get((position, path)) is some(piece) {
      Source { start_of: piece, size: span.size }
    } else {
      other = @other_paths.get_or_insert(checksum(bytes), "{visit_folder(visit)}/{path}")
      _ = @files.get_or_insert(other, span)
      Source { start_of: other, size: span.size }
    }
  }

  Receipt { name: visit.name, folder_name: visit.folder_name, folders: visit.folders, files }
}

fn checksums_of(files: Map<Text, Span>, pool: Pool) -> Map<Text, Text> {
  claim every path, span in files {
    pool.has(span) and result.get(path) == checksum(pool.bytes(span))
  }

  var checksums = Map<Text, Text>()
  for path, span in files {
    invariant every done, text in files {
      _rest.has(done) or (pool.has(text) and checksums.get(done) == checksum(pool.bytes(text)))
    }

    checksums[path] = checksum(pool.bytes(span))
  }

  checksums
}

fn Layout.gives(self, pool: Pool, source: Source?, bytes: [u8]) -> Bool {
  Source { start_of, size } = source else return bytes.is_empty()
  @files.get(start_of) is some(span) and pool.bytes(span).slice(0, size) == bytes
}

// Whether every visit can be had back from these files, by its receipt.
pub fn Layout.keeps_every_visit(self, history: History) -> Bool {
  @index.visits.size == history.visits.size and every i in 0..history.visits.size {
    @keeps(history.pool, @index.visits[i], history.visits[i])
  }
}

fn Layout.keeps(self, pool: Pool, receipt: Receipt, visit: Visit) -> Bool {
  receipt.name == visit.name
    and receipt.folder_name == visit.folder_name
    and receipt.folders == visit.folders
    and receipt.files.size == visit.files.size
    and visit.files.all((path, span) => {
      receipt.files.get(path) is some(source) and @gives(pool, source, pool.bytes(span))
    })
}

// The history is only edited to add the marks and the unpacked texts to its pool. It holds no
// file's times, and with no ports, nothing here can ask for one, or for the time of day.
pub fn plan(edit history: History) -> Layout uses nothing {
  claim history.extends(old history) and result.keeps_every_visit(history)

  // A save links to an old file that has the same checksum, so these have to be right.
  claim identical(result.index.checksums, checksums_of(result.files, history.pool))

  // Every piece of every log is a file, and so is every gap.
  claim any log_files(with_texts, _, _) returned files_by_log {
    history.pool.extends(with_texts.pool) and every name, files in files_by_log {
      shows_log(
        result.files,
        history.pool,
        log_folder(name, files_by_log),
        pieces_of(with_texts.pool, files),
      )
    }
  }

  var tree = Tree {}, visits = List<Receipt>()
  naming = history.naming()
  unpacked = unpack_all(edit history, naming)
  unreadable = unreadable_files(history.visits, naming, unpacked)
  files_by_log = log_files(history, with_separate_logs(history, naming, unpacked), unpacked)
  spec pool_before = history.pool
  logs = tree.add_logs(edit history.pool, files_by_log)
  spec files_before = tree.files
  for position, visit in history.visits {
    visits.push(tree.add_visit(history.pool, position, visit))
  }

  prove every name, files in files_by_log {
    shows_log(
      tree.files,
      history.pool,
      log_folder(name, files_by_log),
      pieces_of(pool_before, files),
    )
  } by {
    still_shown(
      files_before,
      history.pool,
      tree.files,
      history.pool,
      log_folder(name, files_by_log),
      pieces_of(pool_before, files),
    )
  }

  checksums = checksums_of(tree.files, history.pool)

  // Most of these visits' folders are long gone, so a mistake here couldn't be undone.
  layout = Layout { files: tree.files, index: Index { logs, unreadable, checksums, visits } }
  if not layout.keeps_every_visit(history) { panic("the new history would lose a visit") }
  layout
}
