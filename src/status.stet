// The status command, which checks every file of each unit's history, and says what it holds.
import io
import ./archive { Archive }
import ./names
import ./report { Report, describe_logs, say }

fn describe_unit(archive: Archive, unit: Str) {
  present = archive.unit(unit) else return
  _ = present.load()

  for visit in present.index.visits.sorted_by(receipt => names.sort_key(receipt.name)) {
    say("{unit}/{visit.name}: {visit.files.size.with_noun("file", "files")}")
  }

  describe_logs(unit, present.index)
}

pub fn run(history_path: Path, edit report: Report) {
  claim never uses files except [files.read, io.Folder.lock]

  archive = Archive.open_to_read(history_path)
  for unit in archive.unit_names() {
    describe_unit(archive, unit) catch e { report.trouble("{unit} didn't pass its check: {e}") }
  }
}
