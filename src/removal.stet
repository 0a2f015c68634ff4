// The only code that removes anything from a visit folder.
import io
import ./history { Contents }
import ./problem { Problem }
import ./saved { Saved }
import ./visits

spec fn is_recoverable(found: Contents, recovered: Contents) -> Bool {
  every path in found.folders { recovered.folders.has(path) }
    and every path, bytes in found.files { recovered.files.get(path) == bytes }
}

fn changed(visit: io.Folder, path: Str) -> Problem {
  Problem { path: visit.name_of(path), reason: "changed since it was merged" }
}

// Removes the folder `name` from `unit`, if the history on the disk gives back all that's in it
// now. Nothing that the merge had in memory is trusted. It never removes a tree, so whatever
// arrives meanwhile stays, and so does its folder.
pub fn remove_visit(unit: io.Folder, name: Str, history: Saved, recorded_as: Str) {
  // No file goes until the whole folder has been found to be recoverable.
  claim before io.Folder.remove(folder, _, _) {
    last Saved.recover returned some(recovered)
      and last visits.read(read_in, _) returned found
      and read_in.name == folder.name
      and is_recoverable(found, recovered)
  }

  // The last thing read before a file goes is that file, and the history has exactly those bytes.
  claim before io.Folder.remove(folder, path, _) {
    last Saved.recover returned some(recovered)
      and last io.Folder.read(read_in, read_path, _) returned bytes
      and read_in.name == folder.name
      and read_path == path
      and recovered.files.get(path) == bytes
  }

  claim never uses files except [files.read, io.Folder.remove, io.Folder.remove_folder_if_empty]

  recovered = history.recover(recorded_as) else panic("it has just been saved")
  visit = unit.subfolder(name)
  listing = visits.list(visit)
  visits.fail_unless_ordinary(unit, visit, listing)

  found = visits.read(visit, listing)
  for path in found.folders {
    if not recovered.folders.has(path) { fail changed(visit, path) }
  }

  for path, bytes in found.files {
    if recovered.files.get(path) != bytes { fail changed(visit, path) }
  }

  for path, _ in found.files {
    if recovered.files.get(path) != visit.read(path, visits.max_visit_bytes) {
      fail changed(visit, path)
    }

    visits.fail_if_being_written(visit, path)
    visit.remove(path, durable: false)
  }

  for _, path in reverse found.folders.keys().sorted() {
    if not visit.remove_folder_if_empty(path, durable: false) { fail changed(visit, path) }
  }

  if not unit.remove_folder_if_empty(name) { fail changed(unit, name) }
}
