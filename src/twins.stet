// Decides whether a name that one visit has in several folders is one log, or several.
//
// Two files are twins if they're in different folders and have the same age. A unit that moves its
// rotated files to old/ leaves none. A folder that was copied twice leaves twins that are alike.
import ./copies { agree }

// How many different lines show that twins are copies of one log, and not two quiet logs.
const lines_needed = 4

// One of a visit's files, unpacked.
pub data LogText { folder: Text, age: Int, text: [u8] }

// Of files with one age, returns the most that two twins could share: the longest text outside the
// longest file's folder. Returns none if there are no twins.
fn shorter_twin(files: [LogText]) -> [u8]? {
  longest = try files.max_by(file => file.text.size)
  var found: [u8]? = none
  for file in files {
    if file.folder != longest.folder and file.text.size >= (found?.size else 0) {
      found = file.text
    }
  }

  found
}

// `files` are one visit's files of one log name.
pub fn show_separate_logs(files: [LogText]) -> Bool {
  var has_twins = false, shared_lines = Set<List<u8>>()
  for _, same_age in files.group_by(file => file.age) {
    shared = shorter_twin(same_age) else continue
    has_twins = true
    if not same_age.all(file => agree(file.text, shared)) { return true }

    // A line that was cut short isn't one.
    var rest = shared
    while shared_lines.size < lines_needed and rest.cut('\n') is (line, some(after)) {
      shared_lines.add(line)
      rest = after
    }
  }

  has_twins and shared_lines.size < lines_needed
}
