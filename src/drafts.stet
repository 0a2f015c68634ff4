// Writes a unit's new tree as a draft, for src/archive.stet to put in place.
import file_details
import io
import json
import ./index { Index }
import ./layout { Layout }
import ./pool { Pool }
import ./saved { index_name, seal, seal_name }

fn index_text(index: Index) -> Text { json.pretty(json.encode(index)) + "\n" }

// Fails if the name is taken, as it may be on a disk that ignores case. Nothing is synced.
pub fn write_new(folder: io.Folder, path: Str, bytes: [u8]) {
  claim if succeeds {
    (any io.Folder.create_new(within, made, _, _, _) returned _ {
      within.name == folder.name and made == path
    })
      and io.File.add.calls.size == 1
      and any io.File.add(_, added) returned _ { added == bytes }
  }

  claim never uses files except [
    io.Folder.make_folders,
    io.Folder.create_new,
    io.File.add,
    io.File.close,
  ]

  if path.cut_last('/') is (parent, some(_)) { folder.make_folders(parent, durable: false) }
  file = folder.create_new(path, none)
  file.add(bytes)
  file.close()
}

// Returns false if the disk has no hard links, or won't let this user make this one.
fn try_link(root: io.Folder, from: Str, to: Str) -> Bool {
  claim if succeeds and result {
    any file_details.make_hard_link_in(_, target, made) returned _ { target == from and made == to }
  }

  claim never uses files except [io.Folder.make_folders, file_details.make_hard_link_in]

  root.make_folders(to.cut_last('/').0, durable: false)
  file_details.make_hard_link_in(root, from, to) catch e {
    if e.reason is :unsupported | :denied | :invalid | :cross_device { return false }
    fail e
  }

  true
}

fn paths_by_checksum(present: read Index?) -> Map<Text, Text> {
  claim every sum, path in result { present is some(index) and index.checksums.get(path) == sum }

  var paths = Map<Text, Text>()
  if present is some(old_index) {
    for path, sum in old_index.checksums { paths[sum] = path }
  }

  paths
}

spec fn was_written(path: [u8], bytes: [u8]) -> Bool {
  any write_new(_, made, written) returned _ { made == path and written == bytes }
}

// Whether `path` has been linked to a file that has this checksum in the unit's present index.
spec fn was_linked(path: [u8], unit: Str, present: read Index?, sum: Text?) -> Bool {
  present is some(old_index) and any try_link(_, from, made) returned true {
    made == path and any old_path, old_sum in old_index.checksums {
      from == "{unit}/{old_path}" and old_sum == sum
    }
  }
}

// Writes a new tree at `draft`, below the history's top folder, and syncs it. A file that the
// unit's present tree has too is linked to, so that a merge only writes what's new.
pub fn write_draft(
  root: io.Folder,
  draft: Str,
  unit: Str,
  present: read Index?,
  pool: Pool,
  layout: Layout,
) {
  // By the time of the sync, the tree has every file of the layout, the index and its seal.
  claim before io.Folder.sync_tree(_, _) {
    every path, span in layout.files {
      (pool.has(span) and was_written("{draft}/{path}", pool.bytes(span)))
        or was_linked("{draft}/{path}", unit, present, layout.index.checksums.get(path))
    }
  }

  claim before io.Folder.sync_tree(_, _) {
    any index_text(index) returned text {
      identical(index, layout.index)
        and was_written("{draft}/{index_name}", text)
        and was_written("{draft}/{seal_name}", seal(text))
    }
  }

  // That sync comes last, and nothing is written outside the draft.
  claim if succeeds {
    any io.Folder.sync_tree(folder, synced) returned _ {
      folder.name == root.name and synced == draft
    }
  }

  claim before write_new(folder, path, _) {
    folder.name == root.name and path.starts_with("{draft}/") and io.Folder.sync_tree never called
  }

  claim before try_link(folder, _, path) {
    folder.name == root.name and path.starts_with("{draft}/") and io.Folder.sync_tree never called
  }

  claim never uses files except [write_new, try_link, io.Folder.sync_tree]

  present_paths = paths_by_checksum(present)
  for path, span in layout.files {
    invariant every done, text in layout.files {
      _rest.has(done)
        or (pool.has(text) and was_written("{draft}/{done}", pool.bytes(text)))
        or was_linked("{draft}/{done}", unit, present, layout.index.checksums.get(done))
    }

    same = present_paths.get(layout.index.checksums[path])
    if same is some(old_path) and try_link(root, "{unit}/{old_path}", "{draft}/{path}") { continue }
    write_new(root, "{draft}/{path}", pool.bytes(span))
  }

  text = index_text(layout.index)
  write_new(root, "{draft}/{index_name}", text)
  write_new(root, "{draft}/{seal_name}", seal(text))
  root.sync_tree(draft)
}
