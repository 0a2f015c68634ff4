// The restore command, which makes a visit's folder again from the history. With --move, it then
// takes the visit out of the history.
import file_details
import io
import ./archive { Archive }
import ./drafts { write_draft, write_new }
import ./history { Contents, History }
import ./layout
import ./problem { Problem }
import ./report { Report, describe_logs, say }
import ./saved { Saved }

fn fail_if_inside(out_path: Path, history_path: Path) {
  if io.is_within(out_path, history_path) {
    fail Problem { path: out_path.display(), reason: "inside the history" }
  }
}

fn no_such_visit(unit: Str, visit: Str) -> Problem {
  Problem { path: "{unit}/{visit}", reason: "no such visit in the history" }
}

spec fn was_made(folder: io.Folder, path: Str) -> Bool {
  any io.Folder.make_folders(within, made, _, _) returned _ {
    within.name == folder.name and made == path
  }
}

spec fn was_written(folder: io.Folder, path: Str, bytes: [u8]) -> Bool {
  any write_new(within, made, written) returned _ {
    within.name == folder.name and made == path and written == bytes
  }
}

// Makes a new folder with these contents, durably.
fn write_out(out_path: Path, contents: Contents) {
  // By the time of the sync, which comes last, it has every folder and every file.
  claim before io.Folder.sync_tree(synced, below) {
    below == ""
      and (any io.Folder.open_to_edit(path) returned opened {
        identical(path, out_path) and opened.name == synced.name
      })
      and (every path in contents.folders { was_made(synced, path) })
      and every path, bytes in contents.files { was_written(synced, path, bytes) }
  }

  claim before write_new(_, path, bytes) {
    contents.files.get(path) == bytes and io.Folder.sync_tree never called
  }

  claim if succeeds {
    io.Folder.sync_tree returned _ and any file_details.make_folder(made, _, durable) returned _ {
      identical(made, out_path) and durable
    }
  }

  file_details.make_folder(out_path, 0o777)
  out = io.Folder.open_to_edit(out_path)
  for path in contents.folders { out.make_folders(path, durable: false) }
  for path, bytes in contents.files { write_new(out, path, bytes) }
  out.sync_tree()
}

// Whether OUT has been made, durably, of what the unit's tree gave for this visit.
spec fn was_restored(unit: Str, visit: Str, out_path: Path) -> Bool {
  any Archive.unit(_, name) returned some(present) {
    name == unit
      and any Saved.recover(tree, asked) returned some(recovered) {
        identical(tree.index, present.index)
          and asked == visit
          and any write_out(path, written) returned _ {
            identical(path, out_path) and identical(written, recovered)
          }
      }
  }
}

// Whether `rest` is the unit's history as it was loaded, less this visit.
spec fn is_the_rest(rest: History, unit: Str, visit: Str) -> Bool {
  any Archive.unit(_, name) returned some(present) {
    name == unit
      and any Saved.load(loaded) returned earlier {
        identical(loaded.index, present.index) and rest.is_without(earlier, visit)
      }
  }
}

pub fn run(history_path: Path, unit: Str, visit: Str, out_path: Path) {
  claim if succeeds { was_restored(unit, visit, out_path) }
  claim never uses files except [files.read, io.Folder.lock, write_out]

  fail_if_inside(out_path, history_path)

  // All of it is read and checked first, so a damaged history makes no folder.
  archive = Archive.open_to_read(history_path)
  contents = archive.unit(unit)?.recover(visit) else fail no_such_visit(unit, visit)
  write_out(out_path, contents)
}

// It's false if the history can't be read.
fn surely_has(archive: Archive, unit: Str, visit: Str) -> Bool {
  present = archive.unit(unit) catch _ { return false }
  present is some(tree) and tree.index.visits.any(receipt => receipt.name == visit)
}

pub fn move_out(history_path: Path, unit: Str, visit: Str, out_path: Path, edit report: Report) {
  // Nothing in the history is touched until OUT is whole, so a refusal leaves it as it was.
  claim before Archive.settle(_) { was_restored(unit, visit, out_path) }
  claim before Archive.save(_, _, _, _, _) { was_restored(unit, visit, out_path) }
  claim before Archive.remove_unit(_, _) { was_restored(unit, visit, out_path) }

  // Only this unit's tree is replaced, by one that gives back all of its other visits.
  claim before Archive.save(_, name, _, pool, tree) {
    name == unit and any layout.plan(rest) returned planned {
      identical(planned, tree)
        and identical(rest.pool, pool)
        and tree.keeps_every_visit(rest)
        and is_the_rest(rest, unit, visit)
    }
  }

  // What a killed run left is cleaned up before the new tree is written.
  claim before write_draft(_, _, _, _, _, _) { Archive.settle returned _ }

  // The unit's tree is only removed if it has no other visit.
  claim before Archive.remove_unit(_, name) {
    name == unit
      and any Archive.unit(_, asked) returned some(present) {
        asked == unit and every receipt in present.index.visits { receipt.name == visit }
      }
  }

  claim never uses files except [
    files.read,
    Archive.open_unsettled,
    write_out,
    Archive.save,
    Archive.remove_unit,
  ]

  fail_if_inside(out_path, history_path)

  archive = Archive.open_unsettled(history_path)
  present = archive.unit(unit) else fail no_such_visit(unit, visit)
  contents = present.recover(visit) else fail no_such_visit(unit, visit)

  // A path such as h/u leads to a tree too, but not to one that this lock guards.
  if not archive.unit_names().has(unit) {
    fail Problem { path: unit, reason: "no such unit in the history" }
  }

  // The other visits are checked before OUT is made, so a damaged history makes no folder.
  var history = present.load()
  history.forget(visit)
  planned = layout.plan(edit history)
  write_out(out_path, contents)

  {
    if history.visits.is_empty() {
      archive.remove_unit(unit)
    } else {
      archive.save(unit, present.index, history.pool, planned)
    }
  } catch e {
    // The disk may have failed after the old tree went, and OUT mustn't then pass for a spare copy.
    if surely_has(archive, unit, visit) {
      fail Problem { path: "{unit}/{visit}", reason: "restored, but not moved out: {e}" }
    }

    report.trouble("{unit}/{visit} may now be only in {out_path.display()}, so keep that: {e}")
    return
  }

  say("{unit}/{visit}: moved out")
  describe_logs(unit, planned.index)
}
