// Made-up logs and other helpers for the tests.
import server/scenarios { main_host }
import ./copies { LogCopy }
import ./history { Contents }

// Returns lines such as "a 0" and "a 1", which no other name gives.
pub fn lines(name: Str, count: Int) -> Text {
  var text = ""
  for number in 0..count { text.add("{name} {number}\n") }
  text
}

// Each visit lists its files, oldest first and the live one last. "-" stands for a missing file.
pub fn copies_of(visits: [List<Text>]) -> List<LogCopy> {
  var all = List<LogCopy>()
  for visit, files in visits {
    for at, text in files {
      if text != "-" {
        all.push(LogCopy { visit, series: visit, age: files.size - 1 - at, text: text.bytes })
      }
    }
  }

  all
}

// Returns a folder with these files, each a path and its text.
pub fn folder_with(files: [(Str, Str)]) -> Contents {
  var contents = Contents {}
  for (path, text) in files { contents.files[path] = copy text.bytes }
  contents
}

// Returns the paths of the files below a folder of the simulated machine.
pub fn files_below(folder: Str) -> List<Text> {
  paths = main_host().edit_disk((edit disk) => disk.files.keys())
  paths.filter(path => path.starts_with("{folder}/")).sorted()
}
