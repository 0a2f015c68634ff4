// One unit's history on the disk. Nothing is read from it without checking its checksum.
import file_details
import io
import json
import system { Setting }
import ./history { Contents, History, Visit }
import ./index { Index, Receipt, Source, checksum }
import ./layout { Layout }
import ./pool { Pool, Span }
import ./problem { Problem }

const index_name = "index.json"
pub const seal_name = "index.sha256"

pub type Saved { folder: io.Folder, pub readonly index: Index }

fn index_text(index: Index) -> Text { json.pretty(json.encode(index)) + "\n" }

// The index's own checksum, as sha256sum writes it.
fn seal(index_bytes: [u8]) -> Text { "{checksum(index_bytes)}  {index_name}\n" }

fn damage(folder: io.Folder, path: Str) -> Problem {
  Problem { path: folder.name_of(path), reason: "damaged or edited since it was saved" }
}

// A unit's tree is known by the name of its seal alone, so that a damaged one is spared too.
pub fn is_seal(path: Str) -> Bool { path == seal_name or path.ends_with("/{seal_name}") }

pub fn is_history(folder: io.Folder) -> Bool { folder.exists(seal_name) }

// Whether a folder is a unit's tree, or lies anywhere below one.
pub fn is_in_a_history(folder: Path) -> Bool {
  found = file_details.find_upward(folder, [seal_name]) catch file_details.UntrustedOwner(_) {
    return true
  }

  found is not none
}

// Returns ".", "./a" and "./a/b" for a/b.
pub fn folders_on_the_way(path: Setting) -> List<Path> {
  var folder: Setting = if path.starts_with("/") { "/" } else { "." }
  var folders: List<Path> = ["{folder}"]
  for name in path.split_settings("/") {
    folder = folder.join_path(name)
    folders.push("{folder}")
  }

  folders
}

// Like `is_in_a_history`, for a folder that may have to be made first.
pub fn would_be_in_a_history(path: Setting) -> Bool {
  for _, folder in reverse folders_on_the_way(path) {
    return is_in_a_history(folder) catch io.Error { reason: :missing | :not_folder, .. } {
      continue
    }
  }

  false
}

pub fn Saved.open(take folder: io.Folder) -> Saved {
  bytes = folder.read(index_name)
  if folder.read(seal_name) != seal(bytes).bytes { fail damage(folder, index_name) }

  index = json.decode_saved<Index>(bytes) catch e {
    fail Problem { path: folder.name_of(index_name), reason: "this version can't read it: {e}" }
  }

  Saved { folder, index }
}

fn Saved.read(self, path: Str) -> List<u8> {
  bytes = @folder.read(path)
  if @index.checksums.get(path) != checksum(bytes) { fail damage(@folder, path) }
  bytes
}

// Reads one visit back from the disk. Returns none if there's no visit of that name.
pub fn Saved.recover(self, visit: Str) -> Contents? {
  receipt = try @index.visits.first_where(other => other.name == visit)
  var contents = Contents { folders: receipt.folders }
  for path, source in receipt.files {
    var bytes = List<u8>()
    if source is some(Source { start_of, size }) {
      bytes = @read(start_of)
      if bytes.size < size { fail damage(@folder, index_name) }
      bytes.truncate(size)
    }

    contents.files[path] = bytes
  }

  contents
}

// Whether a visit has all of a receipt's folders and files, each at its size.
spec fn follows_receipt(visit: Visit, receipt: Receipt) -> Bool {
  visit.name == receipt.name
    and visit.folder_name == receipt.folder_name
    and visit.folders == receipt.folders
    and every path, source in receipt.files {
      visit.files.get(path) is some(span) and span.size == (source?.size else 0)
    }
}

// Reads all the visits back. It fails if the tree has a file that someone added, since the next
// save would drop that.
pub fn Saved.load(self) -> History {
  claim if succeeds {
    result.visits.size == @index.visits.size
      and every at, visit in result.visits { follows_receipt(visit, @index.visits[at]) }
  }

  for entry in @folder.walk(enter: _ => true) {
    is_ours =
      @index.checksums.has(entry.name) or entry.name == index_name or entry.name == seal_name
    if entry.stat.kind is not :folder and not is_ours {
      fail Problem {
        path: @folder.name_of(entry.name),
        reason: "not part of the history; move it out",
      }
    }
  }

  var history = History {}, spans = Map<Text, Span>()
  for path, _ in @index.checksums { spans[path] = history.pool.add(@read(path)) }

  nothing = history.pool.add([])
  for at, receipt in @index.visits {
    invariant history.visits.size == at
      and every i in 0..at { follows_receipt(history.visits[i], @index.visits[i]) }

    Receipt { name, folder_name, folders, files } = receipt
    var visit = Visit { name, folder_name, folders, files: Map() }
    for path, source in files {
      invariant every done, from in files {
        _rest.has(done)
          or (visit.files.get(done) is some(span) and span.size == (from?.size else 0))
      }

      visit.files[path] = if source is some(Source { start_of, size }) {
        whole = spans.get(start_of) else fail damage(@folder, index_name)
        if whole.size < size { fail damage(@folder, index_name) }
        Span { ..whole, size }
      } else {
        nothing
      }
    }

    history.visits.push(visit)
  }

  history
}

// Fails if the name is taken, as it may be on a disk that ignores case. Nothing is synced.
pub fn write_new(folder: io.Folder, path: Str, bytes: [u8]) {
  claim if succeeds {
    (any io.Folder.create_new(within, made, _, _, _) returned _ {
      within.name == folder.name and made == path
    })
      and io.File.add.calls.size == 1
      and any io.File.add(_, added) returned _ { added == bytes }
  }

  claim never uses files except [
    io.Folder.make_folders,
    io.Folder.create_new,
    io.File.add,
    io.File.close,
  ]

  if path.cut_last('/') is (parent, some(_)) { folder.make_folders(parent, durable: false) }
  file = folder.create_new(path, none)
  file.add(bytes)
  file.close()
}

// Returns false if the disk has no hard links, or won't let this user make this one.
fn try_link(root: io.Folder, from: Str, to: Str) -> Bool {
  claim if succeeds and result {
    any file_details.make_hard_link_in(_, target, made) returned _ { target == from and made == to }
  }

  claim never uses files except [io.Folder.make_folders, file_details.make_hard_link_in]

  root.make_folders(to.cut_last('/').0, durable: false)
  file_details.make_hard_link_in(root, from, to) catch e {
    if e.reason is :unsupported | :denied | :invalid | :cross_device { return false }
    fail e
  }

  true
}

fn paths_by_checksum(present: read Index?) -> Map<Text, Text> {
  claim every sum, path in result { present is some(index) and index.checksums.get(path) == sum }

  var paths = Map<Text, Text>()
  if present is some(old_index) {
    for path, sum in old_index.checksums { paths[sum] = path }
  }

  paths
}

spec fn was_written(path: [u8], bytes: [u8]) -> Bool {
  any write_new(_, made, written) returned _ { made == path and written == bytes }
}

// Whether `path` has been linked to a file that has this checksum in the unit's present index.
spec fn was_linked(path: [u8], unit: Str, present: read Index?, sum: Text?) -> Bool {
  present is some(old_index) and any try_link(_, from, made) returned true {
    made == path and any old_path, old_sum in old_index.checksums {
      from == "{unit}/{old_path}" and old_sum == sum
    }
  }
}

// Writes a new tree at `draft`, below the history's top folder, and syncs it. A file that the
// unit's present tree has too is linked to, so that a merge only writes what's new.
pub fn write_draft(
  root: io.Folder,
  draft: Str,
  unit: Str,
  present: read Index?,
  pool: Pool,
  layout: Layout,
) {
  // By the time of the sync, the tree has every file of the layout, the index and its seal.
  claim before io.Folder.sync_tree(_, _) {
    every path, span in layout.files {
      (pool.has(span) and was_written("{draft}/{path}", pool.bytes(span)))
        or was_linked("{draft}/{path}", unit, present, layout.index.checksums.get(path))
    }
  }

  claim before io.Folder.sync_tree(_, _) {
    any index_text(index) returned text {
      identical(index, layout.index)
        and was_written("{draft}/{index_name}", text)
        and was_written("{draft}/{seal_name}", seal(text))
    }
  }

  // That sync comes last, and nothing is written outside the draft.
  claim if succeeds {
    any io.Folder.sync_tree(folder, synced) returned _ {
      folder.name == root.name and synced == draft
    }
  }

  claim before write_new(folder, path, _) {
    folder.name == root.name and path.starts_with("{draft}/") and io.Folder.sync_tree never called
  }

  claim before try_link(folder, _, path) {
    folder.name == root.name and path.starts_with("{draft}/") and io.Folder.sync_tree never called
  }

  claim never uses files except [write_new, try_link, io.Folder.sync_tree]

  present_paths = paths_by_checksum(present)
  for path, span in layout.files {
    invariant every done, text in layout.files {
      _rest.has(done)
        or (pool.has(text) and was_written("{draft}/{done}", pool.bytes(text)))
        or was_linked("{draft}/{done}", unit, present, layout.index.checksums.get(done))
    }

    same = present_paths.get(layout.index.checksums[path])
    if same is some(old_path) and try_link(root, "{unit}/{old_path}", "{draft}/{path}") { continue }
    write_new(root, "{draft}/{path}", pool.bytes(span))
  }

  text = index_text(layout.index)
  write_new(root, "{draft}/{index_name}", text)
  write_new(root, "{draft}/{seal_name}", seal(text))
  root.sync_tree(draft)
}
