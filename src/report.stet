// What the commands print. Names come from the units, so their control characters are replaced.
import io
import printf
import ./index { Index, VisitFile }

// Remembers whether a command has met trouble and carried on.
pub type Report { has_trouble: Bool = false }

pub fn Report.new() -> Report { Report {} }

pub fn Report.trouble(edit self, message: Str) {
  @has_trouble = true
  io.print_error("loghistory: {printf.replace_control_chars(message)}")
}

pub fn Report.exit_code(self) -> u8 {
  if @has_trouble { 1 } else { 0 }
}

pub fn say(line: Str) { Console.print(printf.replace_control_chars(line)) }

// Unlike trouble, a warning doesn't change the exit code.
pub fn warn(line: Str) { io.print_error(printf.replace_control_chars(line)) }

pub fn describe_unreadable(unit: Str, file: VisitFile) -> Text {
  "{unit}: {file.visit}/{file.path} can't be unpacked, so its lines may be missing"
}

pub fn describe_logs(unit: Str, index: Index) {
  for log in index.logs {
    pieces = log.pieces.with_noun("piece", "pieces")
    bytes = log.bytes.with_noun("byte", "bytes")
    say("{unit}: {log.name} has {pieces}, {bytes} and {log.gaps.size.with_noun("gap", "gaps")}")
    for path, gap in log.gaps { say("  {path}: {gap.reason}") }
  }

  for file in index.unreadable { say(describe_unreadable(unit, file)) }
}
