// These tests run the real restore command, with and without --move, on a simulated machine.
import file_details
import gzip
import io
import server/scenarios { CommandResult, main_host, read_file, run_command, write_file }
import ./drawn { DrawnFile, Few, copy_in }
import ./machine {
  add_visit, after_merging, failure, files_below, merge_files, on_machine, printed, snapshot,
}
import ./samples { a, b, c, lines }
import ./timeline { Gap }

fn exists(path: Path) -> Bool { main_host().run_function(() => io.exists(path)) }

test "a visit is restored as it was, though its files have grown since" with scenarios {
  on_machine(() => {
    add_visit("v1", [a, "b 0\nb"])
    write_file("in/u/v1/etc/unit.conf", "id=7")
    add_visit("v2", [a, b, ""])
    expect run_command("merge in h").exit_code == 0

    expect run_command("restore h u v1 out") == CommandResult {}
    expect files_below("out") == ["out/etc/unit.conf", "out/p.log", "out/p.log.1"]
    expect read_file("out/p.log") == "b 0\nb" and read_file("out/p.log.1") == a
    expect read_file("out/etc/unit.conf") == "id=7"

    expect run_command("restore h u v2 out") == failure(2, "\"out\": it already exists")
    expect run_command("restore h u v2 h/u/x") == failure(2, "\"h/u/x\": inside the history")
    expect run_command("restore h u v3 x") == failure(2, "\"u/v3\": no such visit in the history")
    expect run_command("restore h w v1 x") == failure(2, "\"w/v1\": no such visit in the history")
  })
}

test "a misfiled visit is moved to its own unit, with all that it brought" with scenarios {
  files: List<(Text, Text)> = [
    ("u/v1/p.log", "a1\na2\na3\na4\n"),
    ("u/v2/p.log", "w1\nw2\nw3\nw4\nw5\nw6\n"),
    ("u/v2/modem.log", "m1\nm2\n"),
    ("u/v2/modem.log.1.xz", "packed"),
    ("u/v2/notes.txt", "roof unit\n"),
    ("u/v3/p.log.1", "a1\na2\na3\na4\na5\na6\n"),
    ("u/v3/p.log", "b1\nb2\nb3\nb4\n"),
    ("w/v1/p.log", "w1\nw2\nw3\nw4\n"),
    ("x/v1/p.log", "x1\nx2\nx3\nx4\n"),
  ]

  logs_of_u = "u: p.log has 2 pieces, 30 bytes and 0 gaps\n"
  logs_of_w = """
    w: modem.log has 1 piece, 6 bytes and 0 gaps
    w: p.log has 1 piece, 18 bytes and 0 gaps
    w: v2/modem.log.1.xz can't be unpacked, so its lines may be missing

    """

  after_merging(files, () => {
    expect run_command("status h").stdout.contains("u: p.log has 3 pieces, 48 bytes and 1 gap\n")
    expect run_command("restore h u v2 in/w --move") == failure(2, "\"in/w\": it already exists")
    expect run_command("restore h u v2 in/w/v2 --move") == printed("u/v2: moved out\n{logs_of_u}")
    expect files_below("h/u") == [
      "h/u/index.json",
      "h/u/index.sha256",
      "h/u/logs/p.log/000001.log",
      "h/u/logs/p.log/000002.log",
    ]
    expect run_command("read h u p.log")
      == printed("a1\na2\na3\na4\n--- VISIT: v1 ---\na5\na6\nb1\nb2\nb3\nb4\n--- VISIT: v3 ---\n")
    expect run_command("merge in h") == printed("w/v2: merged, removed\n{logs_of_w}")

    expect run_command("restore h x v1 out --move") == printed("x/v1: moved out\n")
    expect not exists("h/x") and read_file("out/p.log") == "x1\nx2\nx3\nx4\n"
    expect run_command("restore h u v2 again --move")
      == failure(2, "\"u/v2\": no such visit in the history")
    expect run_command("status h")
      == printed("u/v1: 1 file\nu/v3: 2 files\n{logs_of_u}w/v1: 1 file\nw/v2: 4 files\n{logs_of_w}")
  })
}

test "the lines that only it had go from a piece, and a gap that it closed opens" with scenarios {
  files: List<(Text, Text)> = [
    ("u/v1/p.log", lines("a", 5)),
    ("u/v2/p.log.1", a),
    ("u/v2/p.log", lines("b", 5)),
    ("u/v3/p.log", b),
  ]

  after_merging(files, () => {
    expect run_command("restore h u v2 out --move") == printed("""
      u/v2: moved out
      u: p.log has 2 pieces, 56 bytes and 1 gap
        logs/p.log/000002.gap: {Gap.unjoined.reason}

      """)
    expect read_file("h/u/logs/p.log/000001.log") == lines("a", 5)
  })
}

test "a file that was stored once, under the moved visit, stays for the others" with scenarios {
  on_machine(() => {
    for visit in ["v1", "v2"] {
      write_file("in/u/{visit}/p.log.1.gz", gzip.compress(a))
      write_file("in/u/{visit}/unit.conf", "id=7")
    }

    _ = merge_files([])
    expect run_command("restore h u v1 out --move").exit_code == 0
    expect files_below("h/u/other") == ["h/u/other/v2/p.log.1.gz", "h/u/other/v2/unit.conf"]
    expect run_command("restore h u v2 kept") == CommandResult {}
    expect read_file("kept/unit.conf") == "id=7"
  })
}

test "a unit stays when its last log goes, if it still has a visit" with scenarios {
  after_merging([("u/v1/messages", a), ("u/v2/messages.1", b)], () => {
    expect run_command("restore h u v2 out --move") == printed("u/v2: moved out\n")
    expect run_command("status h") == printed("u/v1: 1 file\n")
    expect read_file("h/u/other/v1/messages") == a
  })
}

test "other visits keep their names, and a moved one is new when it's filed again" with scenarios {
  after_merging([("u/v1/p.log", a)], () => {
    expect merge_files([("u/v1/p.log", b)]).starts_with("u/v1: merged as v1~2, removed\n")
    before = run_command("read h u p.log")

    expect run_command("restore h u v1 in/u/v1 --move").exit_code == 0
    expect run_command("status h")
      == printed("u/v1~2: 1 file\nu: p.log has 1 piece, 36 bytes and 0 gaps\n")
    expect merge_files([]).starts_with("u/v1: merged, removed\n")
    expect run_command("read h u p.log") == before

    expect run_command("restore h u v1~2 out --move").stdout.starts_with("u/v1~2: moved out\n")
    expect read_file("out/p.log") == b and read_file("h/u/logs/p.log/000001.log") == a
  })
}

test "what restore refuses is refused in the same words, and nothing is changed" with scenarios {
  after_merging(
    [("u/v1/p.log", a), ("u/v2/p.log", b), ("w/v1/p.log", c), ("x/v1/p.log", c)],
    () => {
      write_file("h/x/logs/p.log/000001.log", "edited")
      write_file("h/.loghistory-draft/index.json", "what a killed merge left")
      main_host().run_function(() => file_details.make_symlink("/here/h/u", "h/link"))
      before = snapshot("h")

      operands = each(
        "h u v9 out",
        "h y v1 out",
        "missing u v1 out",
        "h u v1 in",
        "h w v1 in",
        "h u v1 nowhere/out",
        "h u v1 h/w/out",
        "h x v1 out",
        "h link v1 out",
        "h ../h/u v1 out",
      )
      refused = run_command("restore {operands} --move")
      expect refused.exit_code == 2 and refused.stdout == ""
      expect snapshot("h") == before and not exists("out") and not exists("missing")
      expect run_command("restore {operands}") == refused
    },
  )
}

test "a move also needs the rest of the unit's history to be sound" with scenarios {
  after_merging([("u/v1/p.log", a), ("u/v2/p.log", b), ("w/v1/p.log", c)], () => {
    (unit, path, reason) = each(
      ("u", "logs/p.log/000003.log", "damaged or edited since it was saved"),
      ("u", "notes.txt", "not part of the history; move it out"),
      ("w", "notes.txt", "not part of the history; move it out"),
    )
    write_file("h/{unit}/{path}", "mine")
    before = snapshot("h")
    expect run_command("restore h {unit} v1 out --move")
      == failure(2, "\"h/{unit}/{path}\": {reason}")
    expect snapshot("h") == before and not exists("out")
    expect run_command("restore h {unit} v1 out") == CommandResult {}
  })
}

test "a tree that isn't one of the history's units isn't changed" with scenarios {
  after_merging([("u/v1/p.log", a), ("w/v1/p.log", b)], () => {
    main_host().run_function(() => {
      io.rename("h/w", "h/.loghistory-draft")
      io.make_folders("office")
      io.rename("h", "office/h")
    })

    before = snapshot("office")
    (history, unit) = each(("office", "h/u"), ("office/h", ".loghistory-draft"))
    expect run_command("restore {history} {unit} v1 out --move")
      == failure(2, "\"{unit}\": no such unit in the history")
    expect snapshot("office") == before and not exists("out")
  })
}

test "a visit is moved out of a tree that a killed merge left aside" with scenarios {
  after_merging([("u/v1/p.log", a), ("u/v2/p.log", b)], () => {
    for (visit, left) in [("v1", "u"), ("v2", "")] {
      main_host().run_function(() => {
        io.make_folders("h/.loghistory-aside")
        io.rename("h/u", "h/.loghistory-aside/u")
      })

      expect run_command("restore h u {visit} {visit} --move").exit_code == 0
      expect main_host().run_function(() => io.list_names("h")).join(" ") == left
    }

    expect read_file("v1/p.log") == a and read_file("v2/p.log") == b
  })
}

test "if the disk fails once OUT is whole, the move says whether OUT may be the only copy"
    with scenarios {
  after_merging([("u/v1/p.log", a), ("u/v2/p.log", b)], () => {
    before = snapshot("h")
    main_host().edit_disk((edit disk) => disk.free_bytes = a.size + 10)
    full = run_command("restore h u v1 spare --move")
    expect full.exit_code == 2 and full.stdout == ""
    expect full.stderr.starts_with("loghistory: \"u/v1\": restored, but not moved out: ")
    expect snapshot("h") == before and read_file("spare/p.log") == a

    // The new tree can take its place, but the old one can't be deleted.
    main_host().edit_disk((edit disk) => disk.free_bytes = 1_000_000)
    main_host().run_function(() => file_details.chmod("h/u/logs", 0o555))
    late = run_command("restore h u v1 out --move")
    expect late.exit_code == 1 and late.stdout == ""
    expect late.stderr.starts_with("loghistory: u/v1 may now be only in out, so keep that: ")
    expect read_file("out/p.log") == a
    expect run_command("status h").stdout.starts_with("u/v2: 1 file\n")
  })
}

test "a move leaves the history that the other visits would have made alone" (
  earlier: Few<Few<DrawnFile>>,
  misfiled: Few<DrawnFile>,
  later: Few<Few<DrawnFile>>,
) with scenarios {
  set_time_limit(120s)
  on_machine(() => {
    // A test only sees a linked file under one of its names.
    main_host().edit_disk((edit disk) => disk.supports_links = false)
    moved = "v{earlier.size}"
    for number, files in earlier + [misfiled] + later {
      copy_in("in/u/v{number}", files)
      if number != earlier.size { copy_in("rest/u/v{number}", files) }
    }

    for folder in ["in", "rest"] { copy_in("{folder}/w/{moved}", misfiled) }
    original = snapshot("in/u/{moved}")
    expect run_command("merge in h").exit_code == 0
    alone = run_command("merge rest expected")
    expect alone.exit_code == 0

    logs = alone.stdout.cut_text("w/{moved}: ").0.lines().filter(line => not line.starts_with("u/"))
    result = run_command("restore h u {moved} out --move")
    expect result.exit_code == 0 and result.stdout.lines() == ["u/{moved}: moved out"] + logs
    expect snapshot("out") == original and snapshot("h") == snapshot("expected")
  })
}
