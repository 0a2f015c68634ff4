import server/scenarios { CommandResult, read_file, run_command, write_file }
import ./drawn { Few }
import ./machine { add_visit, files_below, on_machine }
import ./samples { a, b, folder_with, history_of, tree_of }

test "each log gets its pieces, and other files are stored once" {
  tree = tree_of([
    ("v1", folder_with([("p.log", a), ("e.log", ""), ("conf", "x")])),
    ("v2", folder_with([("log/p.log.1", a + "end\n"), ("log/p.log", b), ("log/conf", "x")])),
  ])

  expect tree == Map.of_pairs([
    ("logs/p.log/000001.log", a + "end\n"),
    ("logs/p.log/000002.log", b),
    ("other/v1/conf", "x"),
  ])
}

test "only a log that's in the way of another's files is kept outside logs/" {
  paths = ["a.log/000001.log", "y/000001.log", "a.log/p.log", "y/p.log"]
  tree = tree_of([
    ("v1", folder_with(paths.map(path => (path, path)))),
    ("v2", folder_with([("a.log", a)])),
  ])

  expect tree.keys() == [
    "logs/a.log/000001.log",
    "logs-2/a.log/000001.log/000001.log",
    "logs/a.log/p.log/000001.log",
    "logs/y/000001.log/000001.log",
    "logs/y/p.log/000001.log",
  ]
}

test "a gap's mark stands between the pieces, on a line of its own" {
  tree =
    tree_of([("v10", folder_with([("p.log", b)])), ("v9", folder_with([("p.log", "cut sho")]))])
  expect tree == Map.of_pairs([
    ("logs/p.log/000001.log", "cut sho"),
    ("logs/p.log/000002.gap", "\n--- GAP: {Gap.unjoined.reason} ---\n"),
    ("logs/p.log/000003.log", b),
  ])
}

test "the check notices a lost visit, a lost file and a changed one" {
  var history = history_of([("v", folder_with([("p.log.1", a), ("p.log", b)]))])
  var layout = plan(edit history)
  match each(0..8) {
    0 => layout.index.visits.clear()
    1 => _ = layout.files.swap_remove("logs/p.log/000001.log")
    2 => layout.files["logs/p.log/000001.log"] = layout.files["logs/p.log/000002.log"]
    3 => layout.index.visits[0].files["p.log"] = none
    4 => layout.index.visits[0].name = "w"
    5 => layout.index.visits[0].folder_name = "w"
    6 => layout.index.visits[0].folders.add("extra")
    else => layout.index.visits[0].files["p.log"] = Source {
      start_of: "logs/p.log/000002.log",
      size: 1,
    }
  }

  expect not layout.keeps_every_visit(history)
}

test "a log whose name is that of another log's piece is merged like any other" with scenarios {
  on_machine(() => {
    write_file("in/u/v1/a.log/000001.log", "a1\na2\na3\na4\n")
    write_file("in/u/v1/y/000001.log", "b1\nb2\nb3\nb4\nb5\n")
    write_file("in/u/v2/a.log", "c1\nc2\nc3\nc4\nc5\nc6\n")
    expect run_command("merge in h") == CommandResult {
      stdout: """
        u/v1: merged, removed
        u/v2: merged, removed
        u: a.log has 1 piece, 18 bytes and 0 gaps
        u: a.log/000001.log has 1 piece, 12 bytes and 0 gaps
        u: y/000001.log has 1 piece, 15 bytes and 0 gaps

        """,
    }

    expect run_command("restore h u v1 out") == CommandResult {}
    expect read_file("out/a.log/000001.log") == "a1\na2\na3\na4\n"
  })
}

test "the longest name that a folder can have may be used again" with scenarios {
  on_machine(() => {
    name = "x".repeat(255)
    add_visit(name, ["a1\na2\na3\na4\n"])
    expect run_command("merge in h") == CommandResult {
      stdout: "u/{name}: merged, removed\nu: p.log has 1 piece, 12 bytes and 0 gaps\n",
    }

    add_visit(name, ["a1\na2\na3\na4\na5\na6\n"])
    write_file("in/u/{name}/note.txt", "new fuse\n")
    expect run_command("merge in h") == CommandResult {
      stdout: "u/{name}: merged as {name}~2, removed\nu: p.log has 1 piece, 18 bytes and 0 gaps\n",
    }

    expect run_command("restore h u {name}~2 out") == CommandResult {}
    expect read_file("out/note.txt") == "new fuse\n"
  })
}

// Names that the history gives to its own files, and one that's as long as a name can be.
table Word     | name: Text {
  piece        | "000001.log"
  later_piece  | "000003.log"
  mark         | "000002.gap"
  rotated_mark | "000002.gap.1"
  longest      | "x".repeat(251) + ".log"
}

// Their numbers, as in v~2, take two bytes or more.
table VisitName | folder: Text {
  short         | "v"
  numbered      | "v~2"
  just_fits     | "x".repeat(253)
  too_long      | "x".repeat(254)
  longest       | "é".repeat(127) + "x"
}

type Words = List<Word> where 1 <= it.size <= 3

test "whatever a visit and its files are called, it's merged, and can be restored" (
  visits: Few<(VisitName, Words)>,
) with scenarios {
  set_time_limit(120s)
  on_machine(() => {
    var merged = List<(Text, List<Text>)>()

    // Each comes twice, with other lines, which reuses its name and makes a gap in each log.
    for (visit, words) in visits + visits {
      // A twin that differs makes the folders part of the log's name.
      (odd, twin) = (words.map(word => word.name).join("/"), "y/{words[words.size - 1].name}")
      paths: List<Text> = [odd, twin, "p.log", "note"]
      for path in paths {
        write_file("in/u/{visit.folder}/{path}", "{merged.size} {path}\n")
      }

      result = run_command("merge in h")
      expect result.exit_code == 0 and files_below("in") == []
      outcome = result.stdout.cut(',').0
      merged.push((outcome.cut_text("merged as ").1 else visit.folder, paths))
    }

    for number, (name, paths) in merged {
      expect run_command("restore h u {name} out{number}").exit_code == 0
      expect files_below("out{number}").size == paths.size
      for path in paths {
        expect read_file("out{number}/{path}") == "{number} {path}\n"
      }
    }
  })
}
