// Made-up logs and visits for the tests, what the program makes of them, and the marks to expect.
import ./copies { LogCopy }
import ./history { Admission, Contents, History }
import ./layout
import ./timeline { Gap }

// Returns lines such as "a 0" and "a 1", which no other name gives.
pub fn lines(name: Str, count: Int) -> Text {
  var text = ""
  for number in 0..count { text.add("{name} {number}\n") }
  text
}

// The lines `from` to `to`, as seq prints them.
pub fn seq(from: Int, to: Int) -> Text {
  List.filled_by(to - from + 1, at => "{from + at}\n").join("")
}

pub const a = lines("a", 9)
pub const b = lines("b", 9)
pub const c = lines("c", 9)
pub const d = lines("d", 9)

// The name of p.log after this many rotations.
pub fn name_at(age: Int) -> Text {
  if age == 0 { "p.log" } else { "p.log.{age}" }
}

// Each visit lists its files, oldest first and the live one last. "-" stands for a missing file.
pub fn copies_of(visits: [List<Text>]) -> List<LogCopy> {
  var all = List<LogCopy>()
  for visit, files in visits {
    for at, text in files {
      if text != "-" {
        all.push(LogCopy { visit, series: visit, age: files.size - 1 - at, text: text.bytes })
      }
    }
  }

  all
}

// Returns the pieces' texts, with the name of each gap between them.
pub fn timeline_of(visits: [List<Text>]) -> List<Text> {
  all = copies_of(visits)
  var parts = List<Text>()
  for piece in timeline.arrange(all) {
    if piece.gap_before is some(gap) { parts.push(gap.name) }
    parts.push(piece.longest.text.utf8_lossy())
  }

  parts
}

// Returns a folder with these files, each a path and its text.
pub fn folder_with(files: [(Str, Str)]) -> Contents {
  var contents = Contents {}
  for (path, text) in files { contents.files[path] = copy text.bytes }
  contents
}

// Takes in a folder as a merge would, if it had a log.
pub fn admit(edit history: History, folder_name: Str, contents: Contents) -> Admission {
  history.admit(folder_name, has_log: true, () => contents) else panic("it's said to have a log")
}

pub fn history_of(visits: [(Text, Contents)]) -> History {
  var history = History {}
  for (name, contents) in visits { _ = admit(edit history, name, contents) }
  history
}

// Returns the text of each file in the tree that these visits make, by its path.
pub fn tree_of(visits: [(Text, Contents)]) -> Map<Text, Text> {
  var history = history_of(visits), tree = Map<Text, Text>()
  planned = layout.plan(edit history)
  for path, span in planned.files { tree[path] = history.pool.bytes(span).utf8_lossy() }
  tree
}

// The same, with only the logs' files.
pub fn logs_of(visits: [(Text, Contents)]) -> Map<Text, Text> {
  var tree = tree_of(visits)
  tree.retain((path, _) => path.starts_with("logs/"))
  tree
}

pub fn visit_mark(visit: Str) -> Text { "--- VISIT: {visit} ---\n" }
pub fn gap_mark(gap: Gap) -> Text { "--- GAP: {gap.reason} ---\n" }
pub fn lacks(count: Str) -> Text { "--- GAP: another copy lacks the last {count} ---\n" }
