// Returns the slot of each file in the last visit, as "log age". A visit that has a.log in several
// folders is taken to show separate logs.
fn slots(visits: [List<Text>]) -> List<Text> {
  var naming = Naming.new()
  for paths in visits {
    naming.learn(paths)
    folders =
      Set.of(paths.filter(path => path.ends_with("a.log")).map(path => Text(folder_of(path))))
    if folders.size > 1 { naming.tell_apart("a.log", folders) }
  }

  visits[visits.size - 1].map(path => {
    if naming.slot(path) is some(slot) { "{slot.log} {slot.age}" } else { "not a log" }
  })
}

test "the number may come last, or before the extension" {
  expect slots([["a.log", "a.log.1", "a.log.012"]]) == ["a.log 0", "a.log 1", "a.log 12"]
  expect slots([["A.TXT", "A.1.TXT", "b.2.csv"]]) == ["A.TXT 0", "A.TXT 1", "b.csv 2"]
}

test "a file is a log if it ends in .log, or any visit has a numbered copy" {
  expect slots([["messages", "POWER.LOG"]]) == ["not a log", "POWER.LOG 0"]
  expect slots([["messages.1"], ["messages"]]) == ["messages 0"]
}

test "dates, versions and dots aren't rotations" {
  path = each("a.log.20270105", "firmware-1.2.bin", ".1", "..1", "...1", "a.", "a.-1", "a.1/b")
  expect slots([[path]]) == ["not a log"]
}

type Year = Int where 0 <= it <= 9999
type TwoDigits = Int where 0 <= it <= 99

test "however a date is written, it's part of a log's name, and never a rotation's number" (
  year: Year,
  month: TwoDigits,
  day: TwoDigits,
) {
  parts: List<Text> = [year.zero_pad(4), month.zero_pad(2), day.zero_pad(2)]
  for separator in [".", "-", "_", ""] {
    for before in ["", "p-", "p.", "é", "p.log."] {
      name = "{before}{parts.join(separator)}"
      expect slots([["{name}.log"]]) == ["{name}.log 0"]
      expect slots([["{name}.log.2", "{name}.3.log.gz"]]) == ["{name}.log 2", "{name}.log 3"]
      expect slots([[name, "{name}.gz", "{name}.csv"]]).all(slot => slot == "not a log")
    }
  }
}

test "a number that only looks a little like the end of a date is still a rotation's" {
  (stem, digits) = each(
    ("p-2026.05", "4"),
    ("p-2026.05", "004"),
    ("p-2026.5", "04"),
    ("p-026.05", "04"),
    ("p-2026-05", "04"),
    ("p-2026.ab", "04"),
    ("05", "04"),
  )
  expect slots([["{stem}.{digits}.log"]]) == ["{stem}.log 4"]
}

test "only a numbered file counts as a compressed log" {
  expect slots([["a.log.2.gz", "a.3.log.gz", "a.log.gz"]]) == ["a.log 2", "a.log 3", "not a log"]
  expect slots([["a.log.2.xz", "a.3.log.bz2", "a.log.zst"]]) == ["a.log 2", "a.log 3", "not a log"]
}

test "the count may start from 0" {
  expect slots([["m", "m.0"], ["m", "m.1"]]) == ["m 0", "m 2"]
  expect slots([["m.0", "m.1"]]) == ["m 0", "m 1"]
}

test "folders only count where a visit shows separate logs" {
  expect slots([["a.log"], ["var/a.log", "var/a.log.1"]]) == ["a.log 0", "a.log 1"]
  expect slots([["x/a.log", "y/a.log.1"], ["x/a.log"]]) == ["a.log 0"]
  expect slots([["x/a.log", "y/a.log"], ["x/a.log"]]) == ["x/a.log 0"]
}

type Folder = log | modem | panel

// Returns the path of a.log in each of these folders, which lie below `top`.
fn paths_in(top: Str, folders: Set<List<Folder>>) -> List<Text> {
  folders.keys().map(names => top + names.map(folder => "{folder.name}/").join("") + "a.log")
}

test "a log's name doesn't depend on the folder that a technician copied it into" (
  visits: List<(Set<List<Folder>>, Bool)>,
  last: Set<List<Folder>>,
) {
  plain = visits.map(((folders, _)) => paths_in("", folders))
  wrapped =
    visits.map(((folders, is_wrapped)) => paths_in(if is_wrapped { "copy/" } else { "" }, folders))
  expect slots(wrapped + [paths_in(each("", "card/var/"), last)])
    == slots(plain + [paths_in("", last)])
}

test "the folders of a visit that shows separate logs are never taken for one log" (
  visits: List<Set<List<Folder>>>,
  last: Set<List<Folder>>,
) {
  expect Set.of(slots((visits + [last]).map(folders => paths_in("", folders)))).size == last.size
}

test "a name may be given as status shows it, unless that could mean another" {
  known: List<Text> = ["a\n", "b\n", "b\t", "c\n", "c\u{FFFD}"]
  expect find(known, "a\n") == 0 and find(known, "a\u{FFFD}") == 0
  expect find(known, "b\t") == 2 and find(known, "b\u{FFFD}") is none
  expect find(known, "c\u{FFFD}") == 4 and find(known, "a") is none
}

test "names sort by the value of their numbers" {
  names: List<Text> = ["2027-1-9", "2027-01-10", "v", "v01", "v1", "v2", "v10", "v~2", "v~10"]
  expect names.reversed().sorted_by(name => sort_key(name)) == names
}

test "no two names tie" (a: Text, b: Text) { expect (sort_key(a) == sort_key(b)) == (a == b) }
