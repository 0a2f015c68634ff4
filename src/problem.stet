// A failure that the system has no error for. It reads as an `io.Error` does.
import system

pub data Problem { path: Text, reason: Text }

pub Problem is Shown {
  fn text(self) -> LogLine { "{@path}: {system.unquoted_line(@reason)}" }
}
