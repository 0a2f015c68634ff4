// loghistory merges repeated copies of rotating log folders into one history for each unit.
import cli
import io
import ./merge
import ./report { Report }
import ./restore
import ./status

// Merges copies of rotating log folders into one history for each unit.
type Command =
  // merge each VISITS/UNIT/VISIT into HISTORY/UNIT
  | merge(visits: cli.File, history: cli.File, MergeOptions)
  | status(history: cli.File)  // check the history, and list its visits, logs and gaps
  // make a visit's folder again, as OUT
  | restore(history: cli.File, unit: Text, visit: Text, out: cli.File)

data MergeOptions {
  keep: Bool,  // leave the visit folders where they are
}

Command is cli.Cli

fn run(command: Command, edit report: Report) {
  match command {
    :merge(visits, history, options) =>
      merge.run(visits.path(), history.path(), options.keep, edit report)
    :status(history) => status.run(history.path(), edit report)
    :restore(history, unit, visit, out) => restore.run(history.path(), unit, visit, out.path())
  }
}

fn main() -> u8 {
  command = cli.read<Command>("loghistory") catch e { return cli.report(e) }
  var report = Report.new()
  run(command, edit report) catch e { return io.report(2, "loghistory: {e}") }
  report.exit_code()
}
