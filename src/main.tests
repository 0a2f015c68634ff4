// These tests run the real main on a simulated machine.
import gzip
import server/scenarios { CommandResult, read_file, run_command, write_file }
import ./machine { add_visit, failure, files_below, on_machine, printed, snapshot, whole_log }
import ./samples { a, b, c, d, gap_mark, lines }
import ./timeline { Gap }

test "a late visit closes a gap" with scenarios {
  on_machine(() => {
    add_visit("v1", [a, lines("b", 5)])
    add_visit("v3", [c, d])
    expect run_command("merge in h") == CommandResult {
      stdout: """
        u/v1: merged, removed
        u/v3: merged, removed
        u: p.log has 4 pieces, 128 bytes and 1 gap
          logs/p.log/000003.gap: {Gap.unjoined.reason}

        """,
    }

    expect whole_log() == a + lines("b", 5) + gap_mark(:unjoined) + c + d

    add_visit("v2", [b, lines("c", 4)])
    expect run_command("merge in h").stdout.ends_with("4 pieces, 144 bytes and 0 gaps\n")
    expect whole_log() == a + b + c + d
    expect files_below("in") == []
  })
}

test "a late visit undoes a join that rested on a banner" with scenarios {
  on_machine(() => {
    banner = lines("boot", 6)
    mark = gap_mark(:unjoined)
    add_visit("v1", [banner])
    add_visit("v2", [banner + a])
    expect run_command("merge in h").exit_code == 0
    expect whole_log() == banner + a

    add_visit("v3", [banner + a, banner + b])
    expect run_command("merge in h").exit_code == 0
    expect whole_log() == banner + mark + banner + a + banner + b
  })
}

test "units are kept apart, and one's damaged history doesn't stop the next" with scenarios {
  on_machine(() => {
    write_file("in/t/v1/p.log", a)
    expect run_command("merge in h").exit_code == 0
    write_file("h/t/logs/p.log/000001.log", b)

    write_file("in/t/v2/p.log", a + c)
    add_visit("v1", [a + d])
    result = run_command("merge in h")
    expect result.exit_code == 1
    expect result.stderr
      == "loghistory: t wasn't merged: \"h/t/logs/p.log/000001.log\": damaged or edited since it was saved\n"
    expect read_file("in/t/v2/p.log") == a + c
    expect whole_log() == a + d
  })
}

test "hidden folders, and folders with no log, aren't visits" with scenarios {
  on_machine(() => {
    write_file("in/u/.copying/p.log", a)
    write_file("in/u/photos/roof.jpg", "jpeg")
    expect run_command("merge in h") == failure(1, "u/photos wasn't merged: it has no log in it")
    expect files_below("in").size == 2 and files_below("h") == []
  })
}

test "mistaken folders are refused" with scenarios {
  on_machine(() => {
    add_visit("v1", [a])
    expect run_command("merge in/u h")
      == failure(1, "v1/p.log wasn't merged: it isn't in a visit folder")
    expect run_command("merge x h") == failure(2, "\"x\": no such file or folder")
    expect run_command("merge in in/h")
      == failure(2, "\"in/h\": the history has to be apart from the visits")
    expect run_command("merge in/u in")
      == failure(2, "\"in\": the history has to be apart from the visits")

    expect run_command("merge in h").exit_code == 0
    expect run_command("merge h in")
      == failure(1, "u wasn't merged: \"h/u\": a history, and not a folder of visits")
    expect whole_log() == a
  })
}

test "a folder that's copied in again is known, and a reused name gets a number" with scenarios {
  on_machine(() => {
    add_visit("logs", [a, b])
    expect run_command("merge in h").stdout.starts_with("u/logs: merged, removed\n")
    add_visit("logs", [a, b])
    expect run_command("merge in h").stdout.starts_with("u/logs: already merged, removed\n")
    add_visit("logs", [b, c])
    expect run_command("merge in h").stdout.starts_with("u/logs: merged as logs~2, removed\n")
    expect whole_log() == a + b + c
  })
}

test "a visit with a number in its name is known when it's restored and filed again"
    with scenarios {
  on_machine(() => {
    for text in ["1\n2\n3\n4\n", "8\n9\n"] {
      add_visit("v1", [text])
      expect run_command("merge in h").exit_code == 0
    }

    before = snapshot(".")
    expect run_command("restore h u v1~2 in/u/v1~2") == CommandResult {}
    expect run_command("merge in h") == CommandResult {
      stdout: """
        u/v1~2: already merged, removed
        u: p.log has 2 pieces, 12 bytes and 1 gap
          logs/p.log/000002.gap: {Gap.unjoined.reason}

        """,
    }

    expect snapshot(".") == before
  })
}

test "under such a name, a folder with something new is another visit, if it has a log"
    with scenarios {
  on_machine(() => {
    for text in [a, b] {
      add_visit("v1", [text])
      expect run_command("merge in h").exit_code == 0
    }

    write_file("in/u/v1~2/roof.jpg", "jpeg")
    expect run_command("merge in h") == failure(1, "u/v1~2 wasn't merged: it has no log in it")
    add_visit("v1~2", [b])
    expect run_command("merge in h").stdout.starts_with("u/v1~2: merged as v1~2~2, removed\n")
  })
}

test "--keep leaves the folders, and a later merge removes them" with scenarios {
  on_machine(() => {
    add_visit("v1", [a, b])
    expect run_command("merge in h --keep").stdout.starts_with("u/v1: merged, kept\n")
    expect files_below("in") == ["in/u/v1/p.log", "in/u/v1/p.log.1"]
    expect run_command("merge in h").stdout.starts_with("u/v1: already merged, removed\n")
    expect files_below("in") == [] and whole_log() == a + b
  })
}

test "a rotated file that can't be unpacked is named, by merge and by status" with scenarios {
  on_machine(() => {
    add_visit("v1", ["a1\na2\na3\na4\n", "b1\nb2\nb3\nb4\n"])
    write_file("in/u/v1/p.log.2.gz", "cut short")
    write_file("in/u/v1/p.log.3.xz", "packed")
    write_file("in/u/v1/notes.txt.gz", "not a log")
    logs = """
      u: p.log has 2 pieces, 24 bytes and 0 gaps
      u: v1/p.log.2.gz can't be unpacked, so its lines may be missing
      u: v1/p.log.3.xz can't be unpacked, so its lines may be missing

      """
    expect run_command("merge in h") == printed("u/v1: merged, removed\n{logs}")
    expect run_command("status h") == printed("u/v1: 5 files\n{logs}")
  })
}

test "such files are listed by visit and then by path, though another visit has a good copy"
    with scenarios {
  on_machine(() => {
    packed = gzip.compress(a)
    write_file("in/u/v10/p.log.1.gz", packed[..packed.size - 1])
    expect run_command("merge in h").exit_code == 0

    write_file("in/u/v10/p.log.1.gz", "")
    write_file("in/u/v2/p.log.1.gz", packed)
    for path in ["old/p.log.3.zst", "p.2.log.bz2", "old.log.1.xz"] {
      write_file("in/u/v2/{path}", "packed")
    }

    expect run_command("merge in h") == CommandResult {
      stdout: """
        u/v2: merged, removed
        u/v10: merged as v10~2, removed
        u: p.log has 1 piece, 36 bytes and 0 gaps
        u: v2/old.log.1.xz can't be unpacked, so its lines may be missing
        u: v2/old/p.log.3.zst can't be unpacked, so its lines may be missing
        u: v2/p.2.log.bz2 can't be unpacked, so its lines may be missing
        u: v10/p.log.1.gz can't be unpacked, so its lines may be missing
        u: v10~2/p.log.1.gz can't be unpacked, so its lines may be missing

        """,
    }
  })
}

test "a log whose name is that of another log's piece is merged like any other" with scenarios {
  on_machine(() => {
    write_file("in/u/v1/a.log/000001.log", "a1\na2\na3\na4\n")
    write_file("in/u/v1/y/000001.log", "b1\nb2\nb3\nb4\nb5\n")
    write_file("in/u/v2/a.log", "c1\nc2\nc3\nc4\nc5\nc6\n")
    expect run_command("merge in h") == CommandResult {
      stdout: """
        u/v1: merged, removed
        u/v2: merged, removed
        u: a.log has 1 piece, 18 bytes and 0 gaps
        u: a.log/000001.log has 1 piece, 12 bytes and 0 gaps
        u: y/000001.log has 1 piece, 15 bytes and 0 gaps

        """,
    }

    expect run_command("restore h u v1 out") == CommandResult {}
    expect read_file("out/a.log/000001.log") == "a1\na2\na3\na4\n"
  })
}

test "the longest name that a folder can have may be used again" with scenarios {
  on_machine(() => {
    name = "x".repeat(255)
    add_visit(name, ["a1\na2\na3\na4\n"])
    expect run_command("merge in h") == CommandResult {
      stdout: "u/{name}: merged, removed\nu: p.log has 1 piece, 12 bytes and 0 gaps\n",
    }

    add_visit(name, ["a1\na2\na3\na4\na5\na6\n"])
    write_file("in/u/{name}/note.txt", "new fuse\n")
    expect run_command("merge in h") == CommandResult {
      stdout: "u/{name}: merged as {name}~2, removed\nu: p.log has 1 piece, 18 bytes and 0 gaps\n",
    }

    expect run_command("restore h u {name}~2 out") == CommandResult {}
    expect read_file("out/note.txt") == "new fuse\n"
  })
}

test "old/ and a second copy make one log, while quiet twins and dates make several"
    with scenarios {
  (a4, b4, c4) = ("a1\na2\na3\na4\n", "b1\nb2\nb3\nb4\n", "c1\nc2\nc3\nc4\n")
  files: List<(Text, Text)> = [
    ("s/v1/p.log", b4),
    ("s/v1/old/p.log.1", a4),
    ("s/v2/p.log", c4),
    ("s/v2/old/p.log.1", "{b4}b5\nb6\n"),
    ("s/v2/old/p.log.2", a4),
    ("t/v1/log/p.log", a4),
    ("t/v2/log/p.log", "{a4}a5\na6\n"),
    ("t/v2/log (copy)/p.log", "{a4}a5\na6\na7\n"),
    ("t/v3/p.log", "z1\nz2\nz3\nz4\n"),
    ("u/v1/modem/error.log", "ok\n"),
    ("u/v1/panel/error.log", "ok\nok\n"),
    ("w/v1/p-2026.05.04.log", a4),
    ("w/v1/p-2026.05.05.log", "{b4}b5\n"),
  ]

  on_machine(() => {
    for (path, text) in files { write_file("in/{path}", text) }
    expect run_command("merge in h") == CommandResult {
      stdout: """
        s/v1: merged, removed
        s/v2: merged, removed
        s: p.log has 3 pieces, 42 bytes and 0 gaps
        t/v1: merged, removed
        t/v2: merged, removed
        t/v3: merged, removed
        t: p.log has 2 pieces, 33 bytes and 1 gap
          logs/p.log/000002.gap: {Gap.unjoined.reason}
        u/v1: merged, removed
        u: modem/error.log has 1 piece, 3 bytes and 0 gaps
        u: panel/error.log has 1 piece, 6 bytes and 0 gaps
        w/v1: merged, removed
        w: p-2026.05.04.log has 1 piece, 12 bytes and 0 gaps
        w: p-2026.05.05.log has 1 piece, 15 bytes and 0 gaps

        """,
    }
  })
}
