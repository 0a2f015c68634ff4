// Reads one unit's history from the disk. Nothing is taken from it without checking its checksum.
import io
import json
import ./history { Contents, History, Visit }
import ./index { Index, Receipt, Source, checksum }
import ./pool { Span }
import ./problem { Problem }

pub const index_name = "index.json"
pub const seal_name = "index.sha256"

pub type Saved { folder: io.Folder, pub readonly index: Index }

// The index's own checksum, as sha256sum writes it.
pub fn seal(index_bytes: [u8]) -> Text { "{checksum(index_bytes)}  {index_name}\n" }

fn damage(folder: io.Folder, path: Str) -> Problem {
  Problem { path: folder.name_of(path), reason: "damaged or edited since it was saved" }
}

// A unit's tree is known by the name of its seal alone, so that a damaged one is spared too.
pub fn is_seal(path: Str) -> Bool { path == seal_name or path.ends_with("/{seal_name}") }

pub fn has_seal(folder: io.Folder) -> Bool { folder.exists(seal_name) }

pub fn Saved.open(take folder: io.Folder) -> Saved {
  bytes = folder.read(index_name)
  if folder.read(seal_name) != seal(bytes).bytes { fail damage(folder, index_name) }

  index = json.decode_saved<Index>(bytes) catch e {
    fail Problem { path: folder.name_of(index_name), reason: "this version can't read it: {e}" }
  }

  Saved { folder, index }
}

fn Saved.read(self, path: Str) -> List<u8> {
  bytes = @folder.read(path)
  if @index.checksums.get(path) != checksum(bytes) { fail damage(@folder, path) }
  bytes
}

// Reads one visit back from the disk. Returns none if there's no visit of that name.
pub fn Saved.recover(self, visit: Str) -> Contents? {
  receipt = try @index.visits.first_where(other => other.name == visit)
  var contents = Contents { folders: receipt.folders }
  for path, source in receipt.files {
    var bytes = List<u8>()
    if source is some(Source { start_of, size }) {
      bytes = @read(start_of)
      if bytes.size < size { fail damage(@folder, index_name) }
      bytes.truncate(size)
    }

    contents.files[path] = bytes
  }

  contents
}

// Whether a visit has all of a receipt's folders and files, each at its size.
spec fn follows_receipt(visit: Visit, receipt: Receipt) -> Bool {
  visit.name == receipt.name
    and visit.folder_name == receipt.folder_name
    and visit.folders == receipt.folders
    and every path, source in receipt.files {
      visit.files.get(path) is some(span) and span.size == (source?.size else 0)
    }
}

// Reads all the visits back. It fails if the tree has a file that someone added, since the next
// save would drop that.
pub fn Saved.load(self) -> History {
  claim if succeeds {
    result.visits.size == @index.visits.size
      and every at, visit in result.visits { follows_receipt(visit, @index.visits[at]) }
  }

  for entry in @folder.walk(enter: _ => true) {
    is_ours =
      @index.checksums.has(entry.name) or entry.name == index_name or entry.name == seal_name
    if entry.stat.kind is not :folder and not is_ours {
      fail Problem {
        path: @folder.name_of(entry.name),
        reason: "not part of the history; move it out",
      }
    }
  }

  var history = History {}, spans = Map<Text, Span>()
  for path, _ in @index.checksums { spans[path] = history.pool.add(@read(path)) }

  nothing = history.pool.add([])
  for at, receipt in @index.visits {
    invariant history.visits.size == at
      and every i in 0..at { follows_receipt(history.visits[i], @index.visits[i]) }

    Receipt { name, folder_name, folders, files } = receipt
    var visit = Visit { name, folder_name, folders, files: Map() }
    for path, source in files {
      invariant every done, from in files {
        _rest.has(done)
          or (visit.files.get(done) is some(span) and span.size == (from?.size else 0))
      }

      visit.files[path] = if source is some(Source { start_of, size }) {
        whole = spans.get(start_of) else fail damage(@folder, index_name)
        if whole.size < size { fail damage(@folder, index_name) }
        Span { ..whole, size }
      } else {
        nothing
      }
    }

    history.visits.push(visit)
  }

  history
}
