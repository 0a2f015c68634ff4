// The restore command, which makes a visit's folder again from the history.
import file_details
import io
import ./archive { Archive }
import ./problem { Problem }
import ./saved

pub fn run(history_path: Path, unit: Str, visit: Str, out_path: Path) {
  if io.is_within(out_path, history_path) {
    fail Problem { path: out_path.display(), reason: "inside the history" }
  }

  // All of it is read and checked first, so a damaged history makes no folder.
  archive = Archive.open_to_read(history_path)
  contents = archive.unit(unit)?.recover(visit)
    else fail Problem { path: "{unit}/{visit}", reason: "no such visit in the history" }

  file_details.make_folder(out_path, 0o777)
  out = io.Folder.open_to_edit(out_path)
  for path in contents.folders { out.make_folders(path, durable: false) }
  for path, bytes in contents.files { saved.write_new(out, path, bytes) }
  out.sync_tree()
}
