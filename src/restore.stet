// The restore command, which makes a visit's folder again from the history. With --move, it then
// takes the visit out of the history.
import file_details
import io
import ./archive { Archive }
import ./history { Contents }
import ./layout
import ./problem { Problem }
import ./report { Report, describe_logs, say }
import ./saved

fn fail_if_inside(out_path: Path, history_path: Path) {
  if io.is_within(out_path, history_path) {
    fail Problem { path: out_path.display(), reason: "inside the history" }
  }
}

fn no_such_visit(unit: Str, visit: Str) -> Problem {
  Problem { path: "{unit}/{visit}", reason: "no such visit in the history" }
}

// Makes a new folder with these contents, durably.
fn write_out(out_path: Path, contents: Contents) {
  file_details.make_folder(out_path, 0o777)
  out = io.Folder.open_to_edit(out_path)
  for path in contents.folders { out.make_folders(path, durable: false) }
  for path, bytes in contents.files { saved.write_new(out, path, bytes) }
  out.sync_tree()
}

pub fn run(history_path: Path, unit: Str, visit: Str, out_path: Path) {
  fail_if_inside(out_path, history_path)

  // All of it is read and checked first, so a damaged history makes no folder.
  archive = Archive.open_to_read(history_path)
  contents = archive.unit(unit)?.recover(visit) else fail no_such_visit(unit, visit)
  write_out(out_path, contents)
}

// It's false if the history can't be read.
fn surely_has(archive: Archive, unit: Str, visit: Str) -> Bool {
  present = archive.unit(unit) catch _ { return false }
  present is some(tree) and tree.index.visits.any(receipt => receipt.name == visit)
}

pub fn move_out(history_path: Path, unit: Str, visit: Str, out_path: Path, edit report: Report) {
  fail_if_inside(out_path, history_path)

  archive = Archive.open_unsettled(history_path)
  present = archive.unit(unit) else fail no_such_visit(unit, visit)
  contents = present.recover(visit) else fail no_such_visit(unit, visit)

  // A path such as h/u leads to a tree too, but not to one that this lock guards.
  if not archive.unit_names().has(unit) {
    fail Problem { path: unit, reason: "no such unit in the history" }
  }

  // The other visits are checked before OUT is made, so a damaged history makes no folder.
  var history = present.load()
  history.forget(visit)
  planned = layout.plan(edit history)
  write_out(out_path, contents)

  {
    if history.visits.is_empty() {
      archive.remove_unit(unit)
    } else {
      archive.settle()
      archive.save(unit, present.index, history.pool, planned)
    }
  } catch e {
    // The disk may have failed after the old tree went, and OUT mustn't then pass for a spare copy.
    if surely_has(archive, unit, visit) {
      fail Problem { path: "{unit}/{visit}", reason: "restored, but not moved out: {e}" }
    }

    report.trouble("{unit}/{visit} may now be only in {out_path.display()}, so keep that: {e}")
    return
  }

  say("{unit}/{visit}: moved out")
  describe_logs(unit, planned.index)
}
