// When files with one name in several folders are one log, and when they're separate logs.
import gzip
import server/scenarios { CommandResult, run_command, write_file }
import ./drawn { Wording }
import ./history { Contents }
import ./layout { plan }
import ./machine { after_merging, on_machine, printed }
import ./samples {
  a, b, c, folder_with, gap_mark, history_of, lines, logs_of, name_at, seq, tree_of, visit_mark,
}
import ./timeline { Gap }

fn log_names(visits: [(Text, Contents)]) -> List<Text> {
  var history = history_of(visits)
  plan(edit history).index.logs.map(log => log.name)
}

test "logs in subfolders are recognized, whether the log folder was copied or what's in it" {
  tree = tree_of([
    ("v1", folder_with([("modem/p.log", lines("a", 5)), ("panel/p.log", lines("b", 5))])),
    ("v2", folder_with([("log/modem/p.log", a), ("log/panel/p.log", b)])),
  ])

  expect tree
    == Map.of_pairs([("logs/modem/p.log/000001.log", a), ("logs/panel/p.log/000001.log", b)])
}

test "files that the unit moved to old/ stay in their log" {
  tree = tree_of([
    ("v1", folder_with([("p.log", lines("b", 4)), ("old/p.log.1", a)])),
    ("v2", folder_with([("p.log", c), ("old/p.log.1", b), ("old/p.log.2", a)])),
  ])

  expect tree == Map.of_pairs([
    ("logs/p.log/000001.log", a),
    ("logs/p.log/000002.log", b),
    ("logs/p.log/000003.log", c),
  ])
}

test "a folder that was copied twice is one log, whose gap is marked" {
  tree = tree_of([
    ("v1", folder_with([("log/p.log", lines("a", 4))])),
    ("v2", folder_with([("log/p.log", lines("a", 6)), ("log (copy)/p.log", a)])),
    ("v3", folder_with([("p.log", b)])),
  ])

  expect tree == Map.of_pairs([
    ("logs/p.log/000001.log", a),
    ("logs/p.log/000002.gap", gap_mark(:unjoined)),
    ("logs/p.log/000003.log", b),
    ("other/v2/log/p.log", lines("a", 6)),
  ])
}

test "twins that differ, or share under four different whole lines, are separate logs" {
  (first, second) = each(
    (a, b),
    (a + "x\n", a + "y\n"),
    ("ok\n", "ok\nok\n"),
    ("ok\n".repeat(9), "ok\n".repeat(9)),
    (lines("a", 3), a),
    (lines("a", 3) + "a 3", a),
    ("", a),
  )

  // They're then told apart in every visit, even one that has them alike.
  shown = folder_with([("modem/e.log", first), ("panel/e.log", second)])
  alike = folder_with([("log/modem/e.log", a), ("log/panel/e.log", a)])
  expect log_names([("v1", alike)]) == ["e.log"]
  expect log_names([("v1", alike), ("v2", shown)]) == ["modem/e.log", "panel/e.log"]
}

test "twins are compared unpacked, and the lines of all of them count together" {
  var files = folder_with([("x/p.log", "1\n2\n"), ("y/p.log", "1\n2\n"), ("x/p.log.1", "3\n4\n")])
  files.files["y/p.log.1.gz"] = gzip.compress("3\n4\n5\n")
  tree = tree_of([("v", files)])
  expect tree["logs/p.log/000001.log"] == "3\n4\n5\n" and tree["logs/p.log/000002.log"] == "1\n2\n"
}

test "a file that can't be unpacked is nobody's twin" {
  files = folder_with([("p.log.1", a), (each("old/p.log.1.gz", "old/p.log.1.xz"), "cut")])
  expect log_names([("v", files)]) == ["p.log"]
}

test "a twin counts once, even if two files with its number differ" {
  files = folder_with([("x/p.log.1", a + "x\n"), ("x/p.1.log", a + "y\n"), ("y/p.log.1", a)])
  tree = tree_of([("v", files)])
  expect tree.keys() == [
    "logs/p.log/000001.log",
    "logs/p.log/000002.gap",
    "logs/p.log/000003.log",
    "other/v/y/p.log.1",
  ]
}

test "an unfinished copy of a visit doesn't split a log, whether it comes first or last" {
  part = folder_with([("x/p.log", "1\n"), ("y/p.log", "1\n")])
  whole = folder_with([("x/p.log", "1\n"), ("y/p.log", "1\n"), ("x/p.log.1", a), ("y/p.log.1", a)])
  (first, second) = each((part, whole), (whole, part))
  expect log_names([("v", first), ("v", second)]) == ["p.log"]
}

test "old/ and a second copy make one log, while quiet twins and dates make several"
    with scenarios {
  (a4, b4, c4) = ("a1\na2\na3\na4\n", "b1\nb2\nb3\nb4\n", "c1\nc2\nc3\nc4\n")
  files: List<(Text, Text)> = [
    ("s/v1/p.log", b4),
    ("s/v1/old/p.log.1", a4),
    ("s/v2/p.log", c4),
    ("s/v2/old/p.log.1", "{b4}b5\nb6\n"),
    ("s/v2/old/p.log.2", a4),
    ("t/v1/log/p.log", a4),
    ("t/v2/log/p.log", "{a4}a5\na6\n"),
    ("t/v2/log (copy)/p.log", "{a4}a5\na6\na7\n"),
    ("t/v3/p.log", "z1\nz2\nz3\nz4\n"),
    ("u/v1/modem/error.log", "ok\n"),
    ("u/v1/panel/error.log", "ok\nok\n"),
    ("w/v1/p-2026.05.04.log", a4),
    ("w/v1/p-2026.05.05.log", "{b4}b5\n"),
  ]

  on_machine(() => {
    for (path, text) in files { write_file("in/{path}", text) }
    expect run_command("merge in h") == CommandResult {
      stdout: """
        s/v1: merged, removed
        s/v2: merged, removed
        s: p.log has 3 pieces, 42 bytes and 0 gaps
        t/v1: merged, removed
        t/v2: merged, removed
        t/v3: merged, removed
        t: p.log has 2 pieces, 33 bytes and 1 gap
          logs/p.log/000002.gap: {Gap.unjoined.reason}
        u/v1: merged, removed
        u: modem/error.log has 1 piece, 3 bytes and 0 gaps
        u: panel/error.log has 1 piece, 6 bytes and 0 gaps
        w/v1: merged, removed
        w: p-2026.05.04.log has 1 piece, 12 bytes and 0 gaps
        w: p-2026.05.05.log has 1 piece, 15 bytes and 0 gaps

        """,
    }
  })
}

table Place | folder: Str {
  top       | ""
  log       | "log/"
  archive   | "log/old/"
  duplicate | "log (copy)/"
}

type Age = Int where 0 <= it <= 2

// Each visit has a generation under each number, in some folder, and maybe part of it in another.
test "a log's history is the same, whichever folders its files were moved or copied to" (
  drawn: List<Map<Age, (Age, Place, Place?)>>,
) {
  var tidy = List<(Text, Contents)>(), scattered = List<(Text, Contents)>()
  for number, files in drawn {
    var together = Contents {}, apart = Contents {}
    for age, (generation, place, second_place) in files {
      if second_place is some(other) {
        apart.files[other.folder + name_at(age)] = lines("g{generation}", 4).into_bytes()
      }

      apart.files[place.folder + name_at(age)] = lines("g{generation}", 6).into_bytes()
      together.files[name_at(age)] = lines("g{generation}", 6).into_bytes()
    }

    tidy.push(("v{number}", together))
    scattered.push(("v{number}", apart))
  }

  expect logs_of(scattered) == logs_of(tidy)
}

table Twin   | text: Str {
  nothing    | ""
  two        | "1\n2\n"
  cut        | "1\n2\n3\n4"
  four       | "1\n2\n3\n4\n"
  five       | "1\n2\n3\n4\n5\n"
  other_five | "1\n2\n3\n4\n6\n"
  repeats    | "1\n2\n1\n2\n1\n2\n"
  other_two  | "a\nb\n"
}

type Spelling = plain | gzipped

// The rule for twins as README.md words it, tried on every pair of files.
fn readme_says_separate(files: Map<(Place, Age, Spelling), Twin>) -> Bool {
  var has_twins = false, shared = Set<Text>()
  for (place, age, _), one in files {
    for (other_place, other_age, _), other in files {
      if place == other_place or age != other_age { continue }
      has_twins = true
      if not one.text.starts_with(other.text) and not other.text.starts_with(one.text) {
        return true
      }

      for line in one.text.lines() {
        if one.text.contains("{line}\n") and other.text.contains("{line}\n") { shared.add(line) }
      }
    }
  }

  has_twins and shared.size < 4
}

test "a visit's folders tell logs apart just when its twins show that" (
  drawn: Map<(Place, Age, Spelling), Twin>,
) {
  var files = drawn, contents = Contents {}
  files.retain(((_, age, spelling), _) => age > 0 or spelling is :plain)
  for (place, age, spelling), twin in files {
    match spelling {
      :plain => contents.files[place.folder + name_at(age)] = copy twin.text.bytes
      :gzipped => contents.files["{place.folder}{name_at(age)}.gz"] = gzip.compress(twin.text)
    }
  }

  // Each folder gets an old file with no twin, so that each of its logs has a piece.
  places = Set.of(files.map(((place, _, _), _) => place))
  for place in places {
    contents.files["{place.folder}p.log.{Int(place) + 5}"] = copy a.bytes
  }

  expected = if readme_says_separate(files) { places.size } else { min(places.size, 1) }
  expect log_names([("v", contents)]).size == expected
}

test "another log's .0 puts no gap in a log" with scenarios {
  files: List<(Text, Text)> = [
    ("u/v1/modem/e.log.0", seq(1, 4)),
    ("u/v1/modem/e.log", seq(5, 8)),
    ("u/v1/panel/e.log.1", seq(11, 14)),
    ("u/v1/panel/e.log", seq(15, 16)),
    ("u/v2/panel/e.log.1", seq(11, 14)),
    ("u/v2/panel/e.log", seq(15, 17)),
  ]

  after_merging(files, () => {
    expect run_command("read h u panel/e.log")
      == printed([seq(11, 16), visit_mark("v1"), "17\n", visit_mark("v2")].join(""))
    expect run_command("status h") == printed(
      [
        "u/v1: 4 files\nu/v2: 2 files\n",
        "u: modem/e.log has 2 pieces, 16 bytes and 0 gaps\n",
        "u: panel/e.log has 2 pieces, 21 bytes and 0 gaps\n",
      ].join("")
    )
  })
}

table Rotation | suffix: Str {
  live         | ""
  zero         | ".0"
  first        | ".1"
  second       | ".2"
}

test "a log that's told apart has the history that it would have alone" (
  drawn: List<(Map<Rotation, Wording>, Map<Rotation, Wording>)>,
) {
  // Twins that differ show that the logs are separate, and say nothing of how they're numbered.
  var alone: List<(Text, Contents)> = [("a", folder_with([("e.log.9", a)]))]
  var together: List<(Text, Contents)> = [
    ("a", folder_with([("panel/e.log.9", a), ("modem/e.log.9", b)])),
  ]

  for visit, (panel, modem) in drawn {
    var own = Contents {}, both = Contents {}
    for rotation, wording in panel {
      own.files["e.log{rotation.suffix}"] = copy wording.text.bytes
      both.files["log/panel/e.log{rotation.suffix}"] = copy wording.text.bytes
    }

    for rotation, wording in modem {
      both.files["log/modem/e.log{rotation.suffix}"] = copy wording.text.bytes
    }

    alone.push(("v{visit}", own))
    together.push(("v{visit}", both))
  }

  var panel_log = logs_of(each(together, together.reversed()))
  panel_log.retain((path, _) => path.starts_with("logs/panel/"))
  expect panel_log.values() == logs_of(alone).values()
}
