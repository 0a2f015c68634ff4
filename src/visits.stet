// Reads the folders that the technicians bring back. No link in them is followed.
import io
import ./history { Contents }
import ./names
import ./problem { Problem }
import ./saved

// The most that a visit's files may add up to, since they're held in memory.
pub const max_visit_bytes = 4_000_000_000

// The paths below a visit folder. `others` are links, pipes and devices.
pub data Listing { folders: Set<Text> = Set(), files: List<Text> = [], others: List<Text> = [] }

// Returns the folders in `parent`. A hidden one may be a copy that isn't finished.
pub fn folder_names(parent: io.Folder, with_links: Bool = false) -> List<Text> {
  parent.list()
    .filter(entry => entry.stat.kind is :folder or (with_links and entry.stat.kind is :link))
    .map(entry => entry.name)
    .filter(name => not name.starts_with(".") and name != "lost+found")
    .sorted_by(name => names.sort_key(name))
}

// Returns the name of a log that's directly in `unit`, where only visit folders belong.
pub fn loose_log(unit: io.Folder) -> Text? {
  files = unit.list().filter(entry => entry.stat.kind is :file).map(entry => entry.name)
  var naming = names.Naming.new()
  naming.learn(files)
  files.first_where(name => naming.slot(name) is not none)
}

fn fail_if_too_large(visit: io.Folder, entries: [io.Entry]) {
  files = entries.filter(entry => entry.stat.kind is :file)
  largest = files.max_by(file => file.stat.size) else return

  // Two sparse files can add up to more than an Int holds.
  if files.sum(file => i128(file.stat.size)) > max_visit_bytes {
    limit = max_visit_bytes.with_commas()
    fail Problem {
      path: visit.name_of(largest.name),
      reason: "the largest file of a visit that's too large, at over {limit} bytes",
    }
  }
}

// Fails if the folder is too large, or has a history in it, whose pieces would pass for logs.
pub fn list(visit: io.Folder) -> Listing {
  var listing = Listing {}
  entries = visit.walk(enter: _ => true)
  for entry in entries {
    if saved.is_seal(entry.name) {
      fail Problem {
        path: visit.name_of(entry.name),
        reason: "part of a history, and not of a visit",
      }
    }

    match entry.stat.kind {
      :folder => listing.folders.add(entry.name)
      :file => listing.files.push(entry.name)
      else => listing.others.push(entry.name)
    }
  }

  fail_if_too_large(visit, entries)
  listing
}

// Fails if the visit has something that the history doesn't hold, or if some of it is on another
// disk than the unit's folder. That may be the unit's own card, which isn't ours to empty.
pub fn fail_unless_ordinary(unit: io.Folder, visit: io.Folder, listing: Listing) {
  if listing.others.first() is some(path) {
    fail Problem { path: visit.name_of(path), reason: "neither a file nor a folder" }
  }

  device = unit.stat()?.device
  for path in [Text("")] + listing.folders.keys() {
    if visit.stat(path)?.device != device {
      fail Problem { path: visit.name_of(path), reason: "another disk is mounted there" }
    }
  }
}

// The kernel says so by refusing a lease. It can't tell for another user's file.
pub fn fail_if_being_written(visit: io.Folder, path: Str) {
  if visit.is_open_for_writing(path) == true {
    fail Problem { path: visit.name_of(path), reason: "still being written" }
  }
}

pub fn read(visit: io.Folder, listing: Listing) -> Contents {
  // Whatever the folder holds by now, no more than README.md's limit is taken into memory.
  claim before io.Folder.read(_, _, max_bytes) { max_bytes <= 4_000_000_000 }
  claim if succeeds {
    result.files.values().sum(bytes => bytes.size) <= 4_000_000_000
  }

  var contents = Contents { folders: listing.folders }, room = max_visit_bytes
  for path in listing.files {
    fail_if_being_written(visit, path)
    bytes = visit.read(path, max_bytes: room)
    room -= bytes.size
    contents.files[path] = bytes
  }

  contents
}
