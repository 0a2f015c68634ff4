// Helpers for the tests that run the real main on a simulated machine. Visits are filed in in/,
// and merged into h/.
import io
import server/scenarios {
  CommandResult, main_host, read_file, read_file_bytes, run_command, write_file,
}
import system
import ./main
import ./samples { name_at }

pub fn on_machine(scene: fn()) { scenarios.run(main.main, autostart: false, scene) }

// Copies in a visit to the unit u. `logs` are the files of p.log, oldest first.
pub fn add_visit(name: Str, logs: [Text]) {
  for at, text in logs {
    write_file("in/u/{name}/{name_at(logs.size - 1 - at)}", text)
  }
}

// Merges these files, whose paths are below in/, and returns what that prints.
pub fn merge_files(files: [(Text, Text)]) -> Text {
  for (path, text) in files { write_file("in/{path}", text) }
  result = run_command("merge in h")
  expect result.exit_code == 0
  result.stdout
}

pub fn after_merging(files: [(Text, Text)], scene: fn()) {
  on_machine(() => {
    _ = merge_files(files)
    scene()
  })
}

pub fn printed(stdout: Str) -> CommandResult { CommandResult { stdout } }

pub fn failure(exit_code: Int, message: Str) -> CommandResult {
  CommandResult { exit_code, stderr: "loghistory: {message}\n" }
}

// Returns the paths of the files below a folder.
pub fn files_below(folder: Str) -> List<Text> {
  paths = main_host().edit_disk((edit disk) => disk.files.keys())
  paths.filter(path => path.starts_with("{folder}/")).sorted()
}

// The folders on the way to any file below `top`, with `top` itself.
pub fn folders_from(top: Str) -> List<Text> {
  var folders = Set<Text>()
  for path in files_below(top) {
    for at, byte in path.bytes {
      if byte == '/' { folders.add(path[..at]) }
    }
  }

  folders.keys()
}

// What `cat h/u/logs/p.log/*` prints.
pub fn whole_log() -> Text {
  files_below("h/u/logs/p.log").map(path => read_file(path) else panic("it was listed")).join("")
}

// All that's below a folder, by the paths inside it. `others` are folders and links.
pub data Snapshot { files: Map<Text, List<u8>> = Map(), others: Set<Text> = Set() }

// A folder that's missing has nothing in it.
pub fn snapshot(folder: Str) -> Snapshot {
  top = system.any_path(folder)
  entries = main_host().run_function(() => {
    io.walk(top, enter: _ => true) catch io.Error { reason: :missing, .. } { [] }
  })

  var found = Snapshot {}
  for entry in entries {
    if read_file_bytes(if folder == "." { entry.name } else { "{folder}/{entry.name}" })
        is some(bytes) {
      found.files[entry.name] = bytes
    } else {
      found.others.add(entry.name)
    }
  }

  found
}
