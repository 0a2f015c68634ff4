// Refuses a VISITS or a HISTORY that's part of a unit's history, by looking above it for a seal.
//
// This is the program's one reach outside the folders on its command line. The limits in
// package.stet keep it to this module and to a merge, and the claims in src/main.stet say what it
// may look for, and where.
import cli
import file_details
import io
import system { Setting }
import ./problem { Problem }
import ./saved { seal_name }

// Whether a folder is a unit's tree, or lies anywhere below one.
fn is_in_a_history(folder: Path) -> Bool {
  found = file_details.find_upward(folder, [seal_name]) catch file_details.UntrustedOwner(_) {
    return true
  }

  found is not none
}

// Returns ".", "./a" and "./a/b" for a/b. It's public for the claim on this search in main.
pub fn folders_on_the_way(path: Setting) -> List<Path> {
  var folder: Setting = if path.starts_with("/") { "/" } else { "." }
  var folders: List<Path> = ["{folder}"]
  for name in path.split_settings("/") {
    folder = folder.join_path(name)
    folders.push("{folder}")
  }

  folders
}

// Like `is_in_a_history`, for a folder that may have to be made first.
fn would_be_in_a_history(path: Setting) -> Bool {
  for _, folder in reverse folders_on_the_way(path) {
    return is_in_a_history(folder) catch io.Error { reason: :missing | :not_folder, .. } {
      continue
    }
  }

  false
}

pub fn check_visits_path(visits: Path) {
  if is_in_a_history(visits) {
    fail Problem { path: visits.display(), reason: "part of a history, and not a folder of visits" }
  }
}

pub fn check_history_path(history: cli.File) {
  if would_be_in_a_history(history.setting()) {
    fail Problem {
      path: history.path().display(),
      reason: "part of a history, and not a folder of units",
    }
  }
}
