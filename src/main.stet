// loghistory merges repeated copies of rotating log folders into one history for each unit.
import cli
import file_details
import io
import ./merge
import ./nesting
import ./reading
import ./report { Report }
import ./restore
import ./status

// Merges copies of rotating log folders into one history for each unit.
type Command =
  // merge each VISITS/UNIT/VISIT into HISTORY/UNIT
  | merge(visits: cli.File, history: cli.File, MergeOptions)
  | status(history: cli.File)  // check the history, and list its visits, logs and gaps
  // print a log as one text, with a mark where each visit fell
  | read(history: cli.File, unit: Text, log: Text, ReadOptions)
  // make a visit's folder again, as OUT
  | restore(history: cli.File, unit: Text, visit: Text, out: cli.File, RestoreOptions)

data MergeOptions {
  keep: Bool,  // leave the visit folders where they are
}

data ReadOptions {
  after: Text?,  // print only what follows this visit's mark
  until: Text?,  // stop after this visit's mark
}

data RestoreOptions {
  move: Bool,  // also take the visit out of the unit's history
}

Command is cli.Cli
ReadOptions is cli.Cli { after as "--after VISIT", until as "--until VISIT" }

fn run(command: Command, edit report: Report) {
  match command {
    :merge(visits, history, options) => merge.run(visits.path(), history, options.keep, edit report)
    :status(history) => status.run(history.path(), edit report)
    :read(history, unit, log, ReadOptions { after, until }) =>
      reading.run(history.path(), unit, log, reading.Range { after, until })
    :restore(history, unit, visit, out, options) if options.move =>
      restore.move_out(history.path(), unit, visit, out.path(), edit report)
    :restore(history, unit, visit, out, _) => restore.run(history.path(), unit, visit, out.path())
  }
}

fn main() -> u8 {
  command = cli.read<Command>("loghistory") catch e { return cli.report(e) }
  var report = Report.new()
  run(command, edit report) catch e { return io.report(2, "loghistory: {e}") }
  report.exit_code()
}

// The limits in package.stet have to allow reading anything, for the sake of one search. So it's
// these claims that keep the program to the folders on its command line.

spec fn is_on_the_command_line(path: Path) -> Bool {
  any cli.read<Command> returned command {
    match command {
      :merge(first, second, _) | :restore(first, _, _, second, _) =>
        identical(path, first.path()) or identical(path, second.path())
      :status(history) | :read(history, _, _, _) => identical(path, history.path())
    }
  }
}

claim before io.Folder.open_to_read(path) { is_on_the_command_line(path) }
claim before io.Folder.open_to_edit(path) { is_on_the_command_line(path) }
claim before io.make_folders(path) { is_on_the_command_line(path) }
claim before file_details.make_folder(path) { is_on_the_command_line(path) }
claim before io.is_within(a, b) { is_on_the_command_line(a) and is_on_the_command_line(b) }

// The one search outside them is a merge's, for index.sha256 above VISITS and HISTORY.
claim before file_details.find_upward(origin, names) {
  names.size == 1 and names[0] == "index.sha256" and any cli.read<Command> returned command {
    command is :merge(visits, history, _)
      and (identical(origin, visits.path())
        or any nesting.folders_on_the_way(path) returned folders {
          identical(path, history.setting()) and any folder in folders { identical(origin, folder) }
        })
  }
}

claim never uses files except [
  // These take a path, so each needs a claim above.
  io.Folder.open_to_read,
  io.Folder.open_to_edit,
  io.make_folders,
  file_details.make_folder,
  io.is_within,
  file_details.find_upward,

  // These can't leave a folder or a file that's already open.
  io.Folder.subfolder,
  io.Folder.exists,
  io.Folder.stat,
  io.Folder.list,
  io.Folder.list_names,
  io.Folder.walk,
  io.Folder.read,
  io.Folder.is_open_for_writing,
  io.Folder.lock,
  io.Folder.make_folders,
  io.Folder.create_new,
  io.Folder.rename_new,
  io.Folder.swap,
  io.Folder.sync,
  io.Folder.sync_tree,
  io.Folder.remove,
  io.Folder.remove_folder_if_empty,
  io.Folder.remove_tree,
  file_details.make_hard_link_in,
  io.File.add,
  io.File.close,
]
