// The read command, which prints one of a unit's logs as one text.
import io
import printf
import ./archive { Archive }
import ./history { History }
import ./index { LogSummary }
import ./logs { Unreadable }
import ./names
import ./problem { Problem }
import ./report { describe_unreadable, warn }
import ./timeline { Piece }
import ./transcript { Part }

data Unit { name: Text, logs: List<LogSummary>, history: History }

// The lock is only held in here, so that a slow reader of the output can't hold up a merge.
fn load_unit(history_path: Path, given: Str) -> Unit {
  archive = Archive.open_to_read(history_path)
  units = archive.unit_names()
  unknown = Problem { path: given, reason: "no such unit in the history" }
  name = units[names.find(units, given) else fail unknown]
  present = archive.unit(name) else fail unknown
  Unit { name, logs: present.index.logs, history: present.load() }
}

fn Unit.log(self, given: Str) -> LogSummary {
  known = @logs.map(log => log.name)
  if names.find(known, given) is some(at) { return @logs[at] }

  listed = if known.is_empty() { "none" } else { printf.replace_control_chars(known.join(", ")) }
  fail Problem { path: "{@name}/{given}", reason: "no such log; the unit has {listed}" }
}

// The pieces are worked out again from the visits, since the index doesn't say which of them a
// packed file is a copy of. An earlier version's rules may have given others.
fn is_as_saved(pieces: [Piece], saved: LogSummary) -> Bool {
  pieces.size == saved.pieces
    and pieces.sum(piece => piece.longest.text.size) == saved.bytes
    and pieces.filter_map(piece => piece.gap_before) == saved.gaps.values()
}

// The names of the visits whose marks the output is to start after, and to stop after.
pub data Range { after: Text?, until: Text? }

// Returns how many of the parts come up to and with a visit's mark.
fn end_of_mark(parts: [Part], visit_names: [Text], given: Str) -> Size {
  visit = names.find(visit_names, given)
    else fail Problem { path: given, reason: "no such visit in the unit's history" }
  at = parts.find_where(part => part is :visit(marked) and marked == visit)
    else fail Problem { path: given, reason: "that visit has no whole line of this log" }
  at + 1
}

fn Range.select(self, parts: [Part], visit_names: [Text]) -> [Part] {
  from = if @after is some(given) { end_of_mark(parts, visit_names, given) } else { 0 }
  given = @until else return parts[from..]
  to = end_of_mark(parts, visit_names, given)
  if to < from {
    fail Problem { path: given, reason: "its mark comes before that of --after" }
  }

  parts[from..to]
}

// Nothing calls this. It's here for its claim, which needs two calls of `select` to compare, and
// it's public so that the claim is proved: for any visit with a mark, --until ends with that mark,
// and --after has exactly the rest.
pub fn ranges_meet(parts: [Part], visit_names: [Text], name: Text) -> Bool {
  claim if names.find(visit_names, name) is some(visit) and transcript.marks_visit(parts, visit) {
    succeeds and result
  }

  until = Range { after: none, until: name }.select(parts, visit_names)
  after = Range { after: name, until: none }.select(parts, visit_names)
  until + after == parts
    and until.last() is some(:visit(visit))
    and names.find(visit_names, name) == visit
}

pub fn run(history_path: Path, unit_name: Str, log_name: Str, range: Range) {
  claim never uses files except [files.read, io.Folder.lock]

  var unit = load_unit(history_path, unit_name)
  saved = unit.log(log_name)
  found = logs.find(edit unit.history)

  // Today's rules may find no such log, if an earlier version saved it.
  pieces = found.by_name.get(saved.name)?.pieces(unit.history.pool) else []
  if not is_as_saved(pieces, saved) {
    fail Problem {
      path: "{unit.name}/{saved.name}",
      reason: "an earlier version saved it by other rules; merge a visit for this unit first",
    }
  }

  visit_names = unit.history.visits.map(visit => visit.name)
  whole = transcript.parts_of(pieces, visit_names)
  parts = range.select(whole, visit_names)
  for Unreadable { file, log } in found.unreadable {
    if log == saved.name { warn(describe_unreadable(unit.name, file)) }
  }

  // Output that's lost sets the exit code by itself, as it does for the other commands.
  io.with_stdout(add => for part in parts { part.print(visit_names, add) }) catch _ {}
}
