// Works out the tree of files that a unit's history is saved as:
//
//     logs/LOG/000001.log   a piece of that log
//     logs/LOG/000002.gap   the mark of a gap
//     other/VISIT/PATH      a file that no piece holds, under the first visit that had it
//
// A name that wouldn't fit there goes elsewhere, by `log_folder` and `visit_folder`.
//
// It's worked out afresh from all the visits each time, so a late visit can close a gap, or show
// that a join was wrong.
part proofs/layout

import system
import ./history { History, Visit }
import ./index { Index, LogSummary, Receipt, Source, checksum }
import ./logs { Log, Logs }
import ./pool { Pool, Span }
import ./timeline { Gap, Piece, gap_line }

pub data Layout { files: Map<Text, Span>, index: Index }

spec fn is_mark(text: [u8], gap: Gap) -> Bool { text.ends_with("--- GAP: {gap.reason} ---\n") }

// The mark is a line of its own when a log's files are printed one after another.
fn mark(gap: Gap, follows_a_line: Bool) -> List<u8> {
  claim is_mark(result, gap)

  concat([if follows_a_line { "" } else { "\n" }, gap_line(gap.reason)])
}

// Every mark that a tree may need, by the arguments of `mark`.
type Marks = Map<(Gap, Bool), Span>

spec fn are_marks(marks: Marks, pool: Pool) -> Bool {
  every (gap, _), span in marks { pool.has(span) and is_mark(pool.bytes(span), gap) }
}

// A log's pieces borrow the pool's bytes, so the marks have to be there before those are found.
fn add_marks(edit pool: Pool) -> Marks {
  claim are_marks(result, pool) and pool.extends(old pool)

  var marks: Marks = Map()
  for gap in Gap.all {
    for follows_a_line in [true, false] {
      marks[(gap, follows_a_line)] = pool.add(mark(gap, follows_a_line))
    }
  }

  marks
}

// How many files the first `count` pieces take up, with their gaps.
spec fn files_for(pieces: [Piece], count: Int) -> Int {
  require 0 <= count <= pieces.size

  count + pieces[..count].count(piece => piece.gap_before is not none)
}

// Whether a piece or a mark may have this name.
fn looks_numbered(name: Str) -> Bool {
  name.cut('.') is (digits, some("log" | "gap"))
    and digits.size >= 6
    and digits.bytes.all(byte => byte.is_digit())
}

// The log a.log/000001.log can't have its folder in logs/ if there's a log a.log, whose piece has
// that path. It goes in logs-2/, by the number of parts in its name, so no log there is in another.
fn log_folder(name: Str, by_name: Map<Text, Log>) -> Text {
  parts = name.split('/').list()
  is_in_the_way = any at in 1..parts.size {
    looks_numbered(parts[at]) and by_name.has(parts[..at].join("/"))
  }

  if is_in_the_way { "logs-{parts.size}/{name}" } else { "logs/{name}" }
}

spec fn is_numbered(path: Str, folder: Str, number: Int, extension: Str) -> Bool {
  path == "{folder}/" + zero_padded(number, 6) + ".{extension}"
}

// Whether a piece is the file with this number, and its gap is marked by the file before.
spec fn shows_piece(
  files: Map<Text, Span>,
  pool: Pool,
  folder: Str,
  number: Int,
  piece: Piece,
) -> Bool {
  (any path, span in files {
    is_numbered(path, folder, number, "log")
      and pool.has(span)
      and pool.bytes(span) == piece.longest.text
  })
    and if piece.gap_before is some(gap) {
      any path, span in files {
        is_numbered(path, folder, number - 1, "gap")
          and pool.has(span)
          and is_mark(pool.bytes(span), gap)
      }
    }
}

// Whether a log's pieces and gaps are all among the files, numbered in order from 1.
spec fn shows_log(files: Map<Text, Span>, pool: Pool, folder: Str, pieces: [Piece]) -> Bool {
  opaque
  every at, piece in pieces {
    shows_piece(files, pool, folder, files_for(pieces, at + 1), piece)
  }
}

type Tree {
  files: Map<Text, Span> = Map(),
  piece_paths: Map<(Int, Text), Text> = Map(),  // by a visit's position and a path in it
  other_paths: Map<Text, Text> = Map(),         // by checksum
}

// Returns the new file's path.
fn Tree.add_numbered(edit self, folder: Str, number: Int, extension: Str, text: Span) -> Text {
  claim is_numbered(result, folder, number, extension) and @files.get(result) == text
  claim has_all(@files, old @files)

  path = "{folder}/{number.zero_pad(6)}.{extension}"
  if @files.put(path, text) is not none { panic("two files of the history have one name") }
  path
}

fn Tree.add_log(
  edit self,
  pool: Pool,
  marks: Marks,
  name: Str,
  folder: Str,
  log: Log,
) -> LogSummary {
  proved require are_marks(marks, pool)
  claim shows_log(@files, pool, folder, log.pieces(pool))
  claim has_all(@files, old @files)

  pieces = log.pieces(pool)
  var summary = LogSummary { name }, number = 0
  for at, piece in pieces {
    invariant number == files_for(pieces, at)
    invariant every i in 0..at {
      shows_piece(@files, pool, folder, files_for(pieces, i + 1), pieces[i])
    }

    spec files_before = @files
    if piece.gap_before is some(gap) {
      number += 1
      text = marks[(gap, pieces[at - 1].longest.text.ends_with("\n"))]
      summary.gaps[@add_numbered(folder, number, "gap", text)] = gap
    }

    number += 1
    path = @add_numbered(folder, number, "log", log.file_of(piece.longest).text)
    prove has_all(@files, files_before)
    prove shows_piece(@files, pool, folder, number, piece)
    prove every i in 0..at {
      shows_piece(@files, pool, folder, files_for(pieces, i + 1), pieces[i])
    }

    for member in piece.members {
      // Packing the text again might not give the same bytes, so a packed file is stored too.
      file = log.file_of(member)
      if not file.is_gzipped { @piece_paths[(file.visit, file.path)] = path }
    }

    summary.pieces += 1
    summary.bytes += piece.longest.text.size
  }

  summary
}

fn Tree.add_logs(edit self, pool: Pool, marks: Marks, by_name: Map<Text, Log>) -> List<LogSummary> {
  proved require are_marks(marks, pool)
  claim every name, log in by_name {
    shows_log(@files, pool, log_folder(name, by_name), log.pieces(pool))
  }

  names = by_name.keys().sorted()
  folders = names.map(name => log_folder(name, by_name))
  var summaries = List<LogSummary>()
  for at, name in names {
    invariant every i in 0..at {
      shows_log(@files, pool, folders[i], by_name[names[i]].pieces(pool))
    }

    spec files_before = @files
    summaries.push(@add_log(pool, marks, name, folders[at], by_name[name]))
    prove every i in 0..at {
      shows_log(@files, pool, folders[i], by_name[names[i]].pieces(pool))
    } by {
      still_shown(files_before, @files, pool, folders[i], by_name[names[i]].pieces(pool))
    }
  }

  summaries
}

// The longest name that Linux allows a file or a folder.
const max_name_bytes = 255

// If NAME~2 is too long for a folder, the number moves up, as in other~2/NAME.
fn visit_folder(visit: Visit) -> Text {
  if system.raw_name_bytes(visit.name).size <= max_name_bytes { return "other/{visit.name}" }
  "other{visit.name.trim_prefix(visit.folder_name)}/{visit.folder_name}"
}

// Finds a source for each of a visit's files, and stores those that no piece holds.
fn Tree.add_visit(edit self, pool: Pool, position: Int, visit: Visit) -> Receipt {
  claim has_all(@files, old @files)

  var files = Map<Text, Source?>()
  for path, span in visit.files {
    bytes = pool.bytes(span)
    files[path] = if bytes.is_empty() {
      none
    } else if @piece_paths.get((position, path)) is some(piece) {
      Source { start_of: piece, size: span.size }
    } else {
      other = @other_paths.get_or_insert(checksum(bytes), "{visit_folder(visit)}/{path}")
      _ = @files.get_or_insert(other, span)
      Source { start_of: other, size: span.size }
    }
  }

  Receipt { name: visit.name, folder_name: visit.folder_name, folders: visit.folders, files }
}

fn checksums_of(files: Map<Text, Span>, pool: Pool) -> Map<Text, Text> {
  claim every path, span in files {
    pool.has(span) and result.get(path) == checksum(pool.bytes(span))
  }

  var checksums = Map<Text, Text>()
  for path, span in files {
    invariant every done, text in files {
      _rest.has(done) or (pool.has(text) and checksums.get(done) == checksum(pool.bytes(text)))
    }

    checksums[path] = checksum(pool.bytes(span))
  }

  checksums
}

fn Layout.gives(self, pool: Pool, source: Source?, bytes: [u8]) -> Bool {
  Source { start_of, size } = source else return bytes.is_empty()
  @files.get(start_of) is some(span) and pool.bytes(span).slice(0, size) == bytes
}

// Whether every visit can be had back from these files, by its receipt.
pub fn Layout.keeps_every_visit(self, history: History) -> Bool {
  @index.visits.size == history.visits.size and every i in 0..history.visits.size {
    @keeps(history.pool, @index.visits[i], history.visits[i])
  }
}

fn Layout.keeps(self, pool: Pool, receipt: Receipt, visit: Visit) -> Bool {
  receipt.name == visit.name
    and receipt.folder_name == visit.folder_name
    and receipt.folders == visit.folders
    and receipt.files.size == visit.files.size
    and visit.files.all((path, span) => {
      receipt.files.get(path) is some(source) and @gives(pool, source, pool.bytes(span))
    })
}

// The history is only edited to add the marks and the unpacked texts to its pool. It holds no
// file's times, and with no ports, nothing here can ask for one, or for the time of day.
pub fn plan(edit history: History) -> Layout uses nothing {
  claim history.extends(old history) and result.keeps_every_visit(history)

  // A save links to an old file that has the same checksum, so these have to be right.
  claim identical(result.index.checksums, checksums_of(result.files, history.pool))

  // Every piece of every log is a file, and so is every gap.
  claim any logs.find(with_texts) returned found {
    history.pool.extends(with_texts.pool) and every name, log in found.by_name {
      shows_log(
        result.files,
        history.pool,
        log_folder(name, found.by_name),
        log.pieces(history.pool),
      )
    }
  }

  Logs { by_name, unreadable } = logs.find(edit history)
  marks = add_marks(edit history.pool)
  pool = history.pool

  var tree = Tree {}, visits = List<Receipt>()
  summaries = tree.add_logs(pool, marks, by_name)
  spec files_before = tree.files
  for position, visit in history.visits { visits.push(tree.add_visit(pool, position, visit)) }

  prove every name, log in by_name {
    shows_log(tree.files, pool, log_folder(name, by_name), log.pieces(pool))
  } by {
    still_shown(files_before, tree.files, pool, log_folder(name, by_name), log.pieces(pool))
  }

  index = Index {
    logs: summaries,
    unreadable: unreadable.map(found => found.file),
    checksums: checksums_of(tree.files, pool),
    visits,
  }

  // Most of these visits' folders are long gone, so a mistake here couldn't be undone.
  layout = Layout { files: tree.files, index }
  if not layout.keeps_every_visit(history) { panic("the new history would lose a visit") }
  layout
}
