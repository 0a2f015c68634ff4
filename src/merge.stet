// The merge command. Trouble with one visit or unit is reported, and the others go ahead.
import cli
import io
import ./archive { Archive }
import ./history { Admission, History }
import ./layout
import ./names
import ./nesting
import ./problem { Problem }
import ./removal
import ./report { Report, describe_logs, say }
import ./saved { Saved }
import ./visits { Listing }

// Takes the visits in a unit's folder into its history, in memory. Returns them by folder name.
fn admit_visits(
  unit: Str,
  folder: io.Folder,
  edit history: History,
  edit report: Report,
) -> Map<Text, Admission> {
  claim history.extends(old history)

  // Another folder may be what shows that a file is a log, so all of them are listed first.
  var listings = Map<Text, Listing>(), naming = history.naming()
  for name in visits.folder_names(folder) {
    listing = visits.list(folder.subfolder(name)) catch e {
      report.trouble("{unit}/{name} wasn't merged: {e}")
      continue
    }

    naming.learn(listing.files)
    listings[name] = listing
  }

  var admissions = Map<Text, Admission>()
  for name, listing in listings {
    has_log = listing.files.any(path => naming.slot(path) is not none)
    admitted = history.admit(
      name,
      has_log,
      () => visits.read(folder.subfolder(name), listing),
    ) catch e {
      report.trouble("{unit}/{name} wasn't merged: {e}")
      continue
    }

    if admitted is some(admission) {
      admissions[name] = admission
    } else {
      report.trouble("{unit}/{name} wasn't merged: it has no log in it")
    }
  }

  admissions
}

fn describe(folder_name: Str, admission: Admission) -> Text {
  verb = if admission.is_new { "merged" } else { "already merged" }
  if names.stands_for(folder_name, admission.name) { verb } else { "{verb} as {admission.name}" }
}

fn merge_unit(archive: Archive, unit: Str, folder: io.Folder, keep: Bool, edit report: Report) {
  // A tree is only replaced after it has been loaded, by one that gives back all of its visits.
  claim before Archive.save(_, name, _, pool, tree) {
    name == unit and any layout.plan(merged) returned planned {
      identical(planned, tree)
        and identical(merged.pool, pool)
        and tree.keeps_every_visit(merged)
        and (Archive.unit(name: unit) returned none
          or any Archive.unit(_, asked) returned some(present) {
            asked == unit
              and any Saved.load(loaded) returned earlier {
                identical(loaded.index, present.index) and merged.extends(earlier)
              }
          })
    }
  }

  // No visit is removed until the plan has been saved, unless it's what was there already.
  claim before removal.remove_visit(_, _, _, _) {
    Archive.save returned _
      or (Archive.save never called
        and last layout.plan returned planned
        and any Archive.unit returned some(present) { present.index == planned.index })
  }

  if saved.has_seal(folder) {
    fail Problem { path: folder.name, reason: "a history, and not a folder of visits" }
  }

  // Otherwise a command that names one unit in place of them all would do nothing, and not say why.
  if visits.loose_log(folder) is some(name) {
    report.trouble("{unit}/{name} wasn't merged: it isn't in a visit folder")
  }

  // A run that was killed may have removed a visit, and not synced that.
  if not keep { folder.sync() }
  if visits.folder_names(folder).is_empty() { return }

  present = archive.unit(unit)
  var history = present?.load() else History {}
  admissions = admit_visits(unit, folder, edit history, edit report)
  if admissions.is_empty() { return }

  planned = layout.plan(edit history)
  if present?.index != planned.index { archive.save(unit, present?.index, history.pool, planned) }

  on_disk = archive.unit(unit) else fail io.Error { path: unit, reason: :missing }
  for name, admission in admissions {
    outcome = "{unit}/{name}: {describe(name, admission)}"
    if keep {
      say("{outcome}, kept")
      continue
    }

    removal.remove_visit(folder, name, on_disk, admission.name) catch e {
      say("{outcome}, kept")
      report.trouble("{unit}/{name} wasn't removed: {e}")
      continue
    }

    say("{outcome}, removed")
  }

  describe_logs(unit, planned.index)
}

pub fn run(visits_path: Path, history: cli.File, keep: Bool, edit report: Report) {
  claim if keep { removal.remove_visit never called }
  claim never uses Archive.save except [merge_unit]
  claim never uses removal.remove_visit except [merge_unit]
  claim never uses files except [
    files.read,
    io.Folder.open_to_edit,
    io.Folder.lock,
    io.Folder.sync,
    Archive.open_to_edit,
    Archive.save,
    removal.remove_visit,
  ]

  nesting.check_history_path(history)
  history_path = history.path()
  if io.is_within(history_path, visits_path) or io.is_within(visits_path, history_path) {
    fail Problem {
      path: history_path.display(),
      reason: "the history has to be apart from the visits",
    }
  }

  nesting.check_visits_path(visits_path)

  top = if keep { io.Folder.open_to_read(visits_path) } else { io.Folder.open_to_edit(visits_path) }

  // A run that merges into another history mustn't take half of a visit.
  _lock = top.lock(shared: keep)
  archive = Archive.open_to_edit(history_path)

  // Another merge may have put a unit's history there since the first look.
  nesting.check_history_path(history)

  for unit in visits.folder_names(top) {
    merge_unit(archive, unit, top.subfolder(unit), keep, edit report) catch e {
      report.trouble("{unit} wasn't merged: {e}")
    }
  }
}
