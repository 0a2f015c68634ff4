import gzip
import server/scenarios { CommandResult, read_file, run_command, write_file }
import ./drawn { Few }
import ./history { Contents }
import ./machine { add_visit, files_below, on_machine }
import ./samples { a, b, c, folder_with, gap_mark, history_of, lines, name_at, tree_of }

test "each log gets its pieces, and other files are stored once" {
  tree = tree_of([
    ("v1", folder_with([("p.log", a), ("e.log", ""), ("conf", "x")])),
    ("v2", folder_with([("log/p.log.1", a + "end\n"), ("log/p.log", b), ("log/conf", "x")])),
  ])

  expect tree == Map.of_pairs([
    ("logs/p.log/000001.log", a + "end\n"),
    ("logs/p.log/000002.log", b),
    ("other/v1/conf", "x"),
  ])
}

test "logs in subfolders are recognized, whether the log folder was copied or what's in it" {
  tree = tree_of([
    ("v1", folder_with([("modem/p.log", lines("a", 5)), ("panel/p.log", lines("b", 5))])),
    ("v2", folder_with([("log/modem/p.log", a), ("log/panel/p.log", b)])),
  ])

  expect tree
    == Map.of_pairs([("logs/modem/p.log/000001.log", a), ("logs/panel/p.log/000001.log", b)])
}

test "only a log that's in the way of another's files is kept outside logs/" {
  paths = ["a.log/000001.log", "y/000001.log", "a.log/p.log", "y/p.log"]
  tree = tree_of([
    ("v1", folder_with(paths.map(path => (path, path)))),
    ("v2", folder_with([("a.log", a)])),
  ])

  expect tree.keys() == [
    "logs/a.log/000001.log",
    "logs-2/a.log/000001.log/000001.log",
    "logs/a.log/p.log/000001.log",
    "logs/y/000001.log/000001.log",
    "logs/y/p.log/000001.log",
  ]
}

test "a gap's mark stands between the pieces, on a line of its own" {
  tree =
    tree_of([("v10", folder_with([("p.log", b)])), ("v9", folder_with([("p.log", "cut sho")]))])
  expect tree == Map.of_pairs([
    ("logs/p.log/000001.log", "cut sho"),
    ("logs/p.log/000002.gap", "\n--- GAP: {Gap.unjoined.reason} ---\n"),
    ("logs/p.log/000003.log", b),
  ])
}

test "visits that were filed under one name go in the order that they arrived" {
  (first, second) = each((a, b), (b, a))
  tree = tree_of([("v", folder_with([("p.log", first)])), ("v", folder_with([("p.log", second)]))])
  expect tree.values() == [first, gap_mark(:unjoined), second]
}

test "of two copies with one age, the shorter is stored apart" {
  expect tree_of([("v", folder_with([("p.1.log", "a 0\n"), ("p.log.1", a)]))])
    == Map.of_pairs([("logs/p.log/000001.log", a), ("other/v/p.1.log", "a 0\n")])
}

test "two different files with one age are both in the log, and neither is given that place" {
  files = folder_with([("p.log.2", a), ("p.1.log", "x\n"), ("p.log.1", "y\n"), ("p.log", b)])
  (missing, unjoined) = (gap_mark(:file_missing), gap_mark(:unjoined))
  expect tree_of([("v", files)]).values() == [a, missing, b, unjoined, "x\n", unjoined, "y\n"]
}

test "a file whose number is in doubt isn't folded into another file of its visit" {
  banner = lines("boot", 4)
  files = folder_with([("p.1.log", b), ("p.log.1", banner), ("p.log", banner + a)])
  unjoined = gap_mark(:unjoined)
  expect tree_of([("v", files)]).values() == [banner + a, unjoined, b, unjoined, banner]
}

test "the check notices a lost visit, a lost file and a changed one" {
  var history = history_of([("v", folder_with([("p.log.1", a), ("p.log", b)]))])
  var layout = plan(edit history)
  match each(0..8) {
    0 => layout.index.visits.clear()
    1 => _ = layout.files.swap_remove("logs/p.log/000001.log")
    2 => layout.files["logs/p.log/000001.log"] = layout.files["logs/p.log/000002.log"]
    3 => layout.index.visits[0].files["p.log"] = none
    4 => layout.index.visits[0].name = "w"
    5 => layout.index.visits[0].folder_name = "w"
    6 => layout.index.visits[0].folders.add("extra")
    else => layout.index.visits[0].files["p.log"] = Source {
      start_of: "logs/p.log/000002.log",
      size: 1,
    }
  }

  expect not layout.keeps_every_visit(history)
}

table FileName | path: Str {
  live         | "p.log"
  zero         | "p.log.0"
  first        | "p.log.1"
  first_again  | "p.1.log"
  second       | "p.log.2"
  nested       | "old/p.log"
  other        | "conf"
}

table Wording | text: Str {
  nothing     | ""
  short       | "1\n2"
  enough      | "1\n2\n3\n4\n"
  longer      | "1\n2\n3\n4\n5\n"
  unrelated   | "a\nb\nc\nd\n"
}

fn visits_with(folders: [Map<FileName, Wording>]) -> List<(Text, Contents)> {
  var visits = List<(Text, Contents)>()
  for number, files in folders {
    var contents = Contents {}
    for name, wording in files { contents.files[name.path] = copy wording.text.bytes }
    visits.push(("v{number}", contents))
  }

  visits
}

test "whatever the visits hold, no file of a log's history stands for two files of one visit" (
  folders: List<Map<FileName, Wording>>,
) {
  var history = history_of(visits_with(folders))
  for receipt in plan(edit history).index.visits {
    sources = receipt.files.values().filter_map(source => source?.start_of)
    pieces = sources.filter(path => path.starts_with("logs/"))
    expect Set.of(pieces).size == pieces.size
  }
}

test "any visits can be laid out, and their order of arrival doesn't change the logs" (
  folders: List<Map<FileName, Wording>>,
) {
  visits = visits_with(folders)
  expect logs_of(visits) == logs_of(visits.reversed())
}

fn log_names(visits: [(Text, Contents)]) -> List<Text> {
  var history = history_of(visits)
  plan(edit history).index.logs.map(log => log.name)
}

test "files that the unit moved to old/ stay in their log" {
  tree = tree_of([
    ("v1", folder_with([("p.log", lines("b", 4)), ("old/p.log.1", a)])),
    ("v2", folder_with([("p.log", c), ("old/p.log.1", b), ("old/p.log.2", a)])),
  ])

  expect tree == Map.of_pairs([
    ("logs/p.log/000001.log", a),
    ("logs/p.log/000002.log", b),
    ("logs/p.log/000003.log", c),
  ])
}

test "a folder that was copied twice is one log, whose gap is marked" {
  tree = tree_of([
    ("v1", folder_with([("log/p.log", lines("a", 4))])),
    ("v2", folder_with([("log/p.log", lines("a", 6)), ("log (copy)/p.log", a)])),
    ("v3", folder_with([("p.log", b)])),
  ])

  expect tree == Map.of_pairs([
    ("logs/p.log/000001.log", a),
    ("logs/p.log/000002.gap", gap_mark(:unjoined)),
    ("logs/p.log/000003.log", b),
    ("other/v2/log/p.log", lines("a", 6)),
  ])
}

test "twins that differ, or share under four different whole lines, are separate logs" {
  (first, second) = each(
    (a, b),
    (a + "x\n", a + "y\n"),
    ("ok\n", "ok\nok\n"),
    ("ok\n".repeat(9), "ok\n".repeat(9)),
    (lines("a", 3), a),
    (lines("a", 3) + "a 3", a),
    ("", a),
  )

  // They're then told apart in every visit, even one that has them alike.
  shown = folder_with([("modem/e.log", first), ("panel/e.log", second)])
  alike = folder_with([("log/modem/e.log", a), ("log/panel/e.log", a)])
  expect log_names([("v1", alike)]) == ["e.log"]
  expect log_names([("v1", alike), ("v2", shown)]) == ["modem/e.log", "panel/e.log"]
}

test "twins are compared unpacked, and the lines of all of them count together" {
  var files = folder_with([("x/p.log", "1\n2\n"), ("y/p.log", "1\n2\n"), ("x/p.log.1", "3\n4\n")])
  files.files["y/p.log.1.gz"] = gzip.compress("3\n4\n5\n")
  tree = tree_of([("v", files)])
  expect tree["logs/p.log/000001.log"] == "3\n4\n5\n" and tree["logs/p.log/000002.log"] == "1\n2\n"
}

test "a file that can't be unpacked is nobody's twin" {
  files = folder_with([("p.log.1", a), (each("old/p.log.1.gz", "old/p.log.1.xz"), "cut")])
  expect log_names([("v", files)]) == ["p.log"]
}

test "a twin counts once, even if two files with its number differ" {
  files = folder_with([("x/p.log.1", a + "x\n"), ("x/p.1.log", a + "y\n"), ("y/p.log.1", a)])
  tree = tree_of([("v", files)])
  expect tree.keys() == [
    "logs/p.log/000001.log",
    "logs/p.log/000002.gap",
    "logs/p.log/000003.log",
    "other/v/y/p.log.1",
  ]
}

test "an unfinished copy of a visit doesn't split a log, whether it comes first or last" {
  part = folder_with([("x/p.log", "1\n"), ("y/p.log", "1\n")])
  whole = folder_with([("x/p.log", "1\n"), ("y/p.log", "1\n"), ("x/p.log.1", a), ("y/p.log.1", a)])
  (first, second) = each((part, whole), (whole, part))
  expect log_names([("v", first), ("v", second)]) == ["p.log"]
}

table Place | folder: Str {
  top       | ""
  log       | "log/"
  archive   | "log/old/"
  duplicate | "log (copy)/"
}

type Age = Int where 0 <= it <= 2

fn logs_of(visits: [(Text, Contents)]) -> Map<Text, Text> {
  var tree = tree_of(visits)
  tree.retain((path, _) => path.starts_with("logs/"))
  tree
}

// Each visit has a generation under each number, in some folder, and maybe part of it in another.
test "a log's history is the same, whichever folders its files were moved or copied to" (
  drawn: List<Map<Age, (Age, Place, Place?)>>,
) {
  var tidy = List<(Text, Contents)>(), scattered = List<(Text, Contents)>()
  for number, files in drawn {
    var together = Contents {}, apart = Contents {}
    for age, (generation, place, second_place) in files {
      if second_place is some(other) {
        apart.files[other.folder + name_at(age)] = lines("g{generation}", 4).into_bytes()
      }

      apart.files[place.folder + name_at(age)] = lines("g{generation}", 6).into_bytes()
      together.files[name_at(age)] = lines("g{generation}", 6).into_bytes()
    }

    tidy.push(("v{number}", together))
    scattered.push(("v{number}", apart))
  }

  expect logs_of(scattered) == logs_of(tidy)
}

table Twin   | text: Str {
  nothing    | ""
  two        | "1\n2\n"
  cut        | "1\n2\n3\n4"
  four       | "1\n2\n3\n4\n"
  five       | "1\n2\n3\n4\n5\n"
  other_five | "1\n2\n3\n4\n6\n"
  repeats    | "1\n2\n1\n2\n1\n2\n"
  other_two  | "a\nb\n"
}

type Spelling = plain | gzipped

// The rule for twins as README.md words it, tried on every pair of files.
fn shows_separate_logs(files: Map<(Place, Age, Spelling), Twin>) -> Bool {
  var has_twins = false, shared = Set<Text>()
  for (place, age, _), one in files {
    for (other_place, other_age, _), other in files {
      if place == other_place or age != other_age { continue }
      has_twins = true
      if not one.text.starts_with(other.text) and not other.text.starts_with(one.text) {
        return true
      }

      for line in one.text.lines() {
        if one.text.contains("{line}\n") and other.text.contains("{line}\n") { shared.add(line) }
      }
    }
  }

  has_twins and shared.size < 4
}

test "a visit's folders tell logs apart just when its twins show that" (
  drawn: Map<(Place, Age, Spelling), Twin>,
) {
  var files = drawn, contents = Contents {}
  files.retain(((_, age, spelling), _) => age > 0 or spelling is :plain)
  for (place, age, spelling), twin in files {
    match spelling {
      :plain => contents.files[place.folder + name_at(age)] = copy twin.text.bytes
      :gzipped => contents.files["{place.folder}{name_at(age)}.gz"] = gzip.compress(twin.text)
    }
  }

  // Each folder gets an old file with no twin, so that each of its logs has a piece.
  places = Set.of(files.map(((place, _, _), _) => place))
  for place in places {
    contents.files["{place.folder}p.log.{Int(place) + 5}"] = copy a.bytes
  }

  expected = if shows_separate_logs(files) { places.size } else { min(places.size, 1) }
  expect log_names([("v", contents)]).size == expected
}

test "each dated file is a log of its own" {
  tree = tree_of([("v", folder_with([("p-2026.05.04.log", a), ("p-2026.05.05.log", b)]))])
  expect tree == Map.of_pairs([
    ("logs/p-2026.05.04.log/000001.log", a),
    ("logs/p-2026.05.05.log/000001.log", b),
  ])
}

table Rotation | suffix: Str {
  live         | ""
  zero         | ".0"
  first        | ".1"
  second       | ".2"
}

test "a log that's told apart has the history that it would have alone" (
  drawn: List<(Map<Rotation, Wording>, Map<Rotation, Wording>)>,
) {
  // Twins that differ show that the logs are separate, and say nothing of how they're numbered.
  var alone: List<(Text, Contents)> = [("a", folder_with([("e.log.9", a)]))]
  var together: List<(Text, Contents)> = [
    ("a", folder_with([("panel/e.log.9", a), ("modem/e.log.9", b)])),
  ]

  for visit, (panel, modem) in drawn {
    var own = Contents {}, both = Contents {}
    for rotation, wording in panel {
      own.files["e.log{rotation.suffix}"] = copy wording.text.bytes
      both.files["log/panel/e.log{rotation.suffix}"] = copy wording.text.bytes
    }

    for rotation, wording in modem {
      both.files["log/modem/e.log{rotation.suffix}"] = copy wording.text.bytes
    }

    alone.push(("v{visit}", own))
    together.push(("v{visit}", both))
  }

  var panel_log = logs_of(each(together, together.reversed()))
  panel_log.retain((path, _) => path.starts_with("logs/panel/"))
  expect panel_log.values() == logs_of(alone).values()
}

test "a log whose name is that of another log's piece is merged like any other" with scenarios {
  on_machine(() => {
    write_file("in/u/v1/a.log/000001.log", "a1\na2\na3\na4\n")
    write_file("in/u/v1/y/000001.log", "b1\nb2\nb3\nb4\nb5\n")
    write_file("in/u/v2/a.log", "c1\nc2\nc3\nc4\nc5\nc6\n")
    expect run_command("merge in h") == CommandResult {
      stdout: """
        u/v1: merged, removed
        u/v2: merged, removed
        u: a.log has 1 piece, 18 bytes and 0 gaps
        u: a.log/000001.log has 1 piece, 12 bytes and 0 gaps
        u: y/000001.log has 1 piece, 15 bytes and 0 gaps

        """,
    }

    expect run_command("restore h u v1 out") == CommandResult {}
    expect read_file("out/a.log/000001.log") == "a1\na2\na3\na4\n"
  })
}

test "the longest name that a folder can have may be used again" with scenarios {
  on_machine(() => {
    name = "x".repeat(255)
    add_visit(name, ["a1\na2\na3\na4\n"])
    expect run_command("merge in h") == CommandResult {
      stdout: "u/{name}: merged, removed\nu: p.log has 1 piece, 12 bytes and 0 gaps\n",
    }

    add_visit(name, ["a1\na2\na3\na4\na5\na6\n"])
    write_file("in/u/{name}/note.txt", "new fuse\n")
    expect run_command("merge in h") == CommandResult {
      stdout: "u/{name}: merged as {name}~2, removed\nu: p.log has 1 piece, 18 bytes and 0 gaps\n",
    }

    expect run_command("restore h u {name}~2 out") == CommandResult {}
    expect read_file("out/note.txt") == "new fuse\n"
  })
}

// Names that the history gives to its own files, and one that's as long as a name can be.
table Word     | name: Text {
  piece        | "000001.log"
  later_piece  | "000003.log"
  mark         | "000002.gap"
  rotated_mark | "000002.gap.1"
  longest      | "x".repeat(251) + ".log"
}

// Their numbers, as in v~2, take two bytes or more.
table VisitName | folder: Text {
  short         | "v"
  numbered      | "v~2"
  just_fits     | "x".repeat(253)
  too_long      | "x".repeat(254)
  longest       | "é".repeat(127) + "x"
}

type Words = List<Word> where 1 <= it.size <= 3

test "whatever a visit and its files are called, it's merged, and can be restored" (
  visits: Few<(VisitName, Words)>,
) with scenarios {
  set_time_limit(120s)
  on_machine(() => {
    var merged = List<(Text, List<Text>)>()

    // Each comes twice, with other lines, which reuses its name and makes a gap in each log.
    for (visit, words) in visits + visits {
      // A twin that differs makes the folders part of the log's name.
      (odd, twin) = (words.map(word => word.name).join("/"), "y/{words[words.size - 1].name}")
      paths: List<Text> = [odd, twin, "p.log", "note"]
      for path in paths {
        write_file("in/u/{visit.folder}/{path}", "{merged.size} {path}\n")
      }

      result = run_command("merge in h")
      expect result.exit_code == 0 and files_below("in") == []
      outcome = result.stdout.cut(',').0
      merged.push((outcome.cut_text("merged as ").1 else visit.folder, paths))
    }

    for number, (name, paths) in merged {
      expect run_command("restore h u {name} out{number}").exit_code == 0
      expect files_below("out{number}").size == paths.size
      for path in paths {
        expect read_file("out{number}/{path}") == "{number} {path}\n"
      }
    }
  })
}
