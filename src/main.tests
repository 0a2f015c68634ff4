// These tests run the real main on a simulated machine.
import server/scenarios { CommandResult, read_file, run_command, write_file }
import ./machine { add_visit, failure, files_below, on_machine, whole_log }
import ./samples { a, b, c, d, gap_mark, lines }
import ./timeline { Gap }

test "a late visit closes a gap" with scenarios {
  on_machine(() => {
    add_visit("v1", [a, lines("b", 5)])
    add_visit("v3", [c, d])
    expect run_command("merge in h") == CommandResult {
      stdout: """
        u/v1: merged, removed
        u/v3: merged, removed
        u: p.log has 4 pieces, 128 bytes and 1 gap
          logs/p.log/000003.gap: {Gap.unjoined.reason}

        """,
    }

    expect whole_log() == a + lines("b", 5) + gap_mark(:unjoined) + c + d

    add_visit("v2", [b, lines("c", 4)])
    expect run_command("merge in h").stdout.ends_with("4 pieces, 144 bytes and 0 gaps\n")
    expect whole_log() == a + b + c + d
    expect files_below("in") == []
  })
}

test "a late visit undoes a join that rested on a banner" with scenarios {
  on_machine(() => {
    banner = lines("boot", 6)
    mark = gap_mark(:unjoined)
    add_visit("v1", [banner])
    add_visit("v2", [banner + a])
    expect run_command("merge in h").exit_code == 0
    expect whole_log() == banner + a

    add_visit("v3", [banner + a, banner + b])
    expect run_command("merge in h").exit_code == 0
    expect whole_log() == banner + mark + banner + a + banner + b
  })
}

test "units are kept apart, and one's damaged history doesn't stop the next" with scenarios {
  on_machine(() => {
    write_file("in/t/v1/p.log", a)
    expect run_command("merge in h").exit_code == 0
    write_file("h/t/logs/p.log/000001.log", b)

    write_file("in/t/v2/p.log", a + c)
    add_visit("v1", [a + d])
    result = run_command("merge in h")
    expect result.exit_code == 1
    expect result.stderr
      == "loghistory: t wasn't merged: \"h/t/logs/p.log/000001.log\": damaged or edited since it was saved\n"
    expect read_file("in/t/v2/p.log") == a + c
    expect whole_log() == a + d
  })
}

test "mistaken folders are refused" with scenarios {
  on_machine(() => {
    add_visit("v1", [a])
    expect run_command("merge in/u h")
      == failure(1, "v1/p.log wasn't merged: it isn't in a visit folder")
    expect run_command("merge x h") == failure(2, "\"x\": no such file or folder")
    expect run_command("merge in in/h")
      == failure(2, "\"in/h\": the history has to be apart from the visits")
    expect run_command("merge in/u in")
      == failure(2, "\"in\": the history has to be apart from the visits")

    expect run_command("merge in h").exit_code == 0
    expect run_command("merge h in")
      == failure(1, "u wasn't merged: \"h/u\": a history, and not a folder of visits")
    expect whole_log() == a
  })
}

test "--keep leaves the folders, and a later merge removes them" with scenarios {
  on_machine(() => {
    add_visit("v1", [a, b])
    expect run_command("merge in h --keep").stdout.starts_with("u/v1: merged, kept\n")
    expect files_below("in") == ["in/u/v1/p.log", "in/u/v1/p.log.1"]
    expect run_command("merge in h").stdout.starts_with("u/v1: already merged, removed\n")
    expect files_below("in") == [] and whole_log() == a + b
  })
}

test "old/ and a second copy make one log, while quiet twins and dates make several"
    with scenarios {
  (a4, b4, c4) = ("a1\na2\na3\na4\n", "b1\nb2\nb3\nb4\n", "c1\nc2\nc3\nc4\n")
  files: List<(Text, Text)> = [
    ("s/v1/p.log", b4),
    ("s/v1/old/p.log.1", a4),
    ("s/v2/p.log", c4),
    ("s/v2/old/p.log.1", "{b4}b5\nb6\n"),
    ("s/v2/old/p.log.2", a4),
    ("t/v1/log/p.log", a4),
    ("t/v2/log/p.log", "{a4}a5\na6\n"),
    ("t/v2/log (copy)/p.log", "{a4}a5\na6\na7\n"),
    ("t/v3/p.log", "z1\nz2\nz3\nz4\n"),
    ("u/v1/modem/error.log", "ok\n"),
    ("u/v1/panel/error.log", "ok\nok\n"),
    ("w/v1/p-2026.05.04.log", a4),
    ("w/v1/p-2026.05.05.log", "{b4}b5\n"),
  ]

  on_machine(() => {
    for (path, text) in files { write_file("in/{path}", text) }
    expect run_command("merge in h") == CommandResult {
      stdout: """
        s/v1: merged, removed
        s/v2: merged, removed
        s: p.log has 3 pieces, 42 bytes and 0 gaps
        t/v1: merged, removed
        t/v2: merged, removed
        t/v3: merged, removed
        t: p.log has 2 pieces, 33 bytes and 1 gap
          logs/p.log/000002.gap: {Gap.unjoined.reason}
        u/v1: merged, removed
        u: modem/error.log has 1 piece, 3 bytes and 0 gaps
        u: panel/error.log has 1 piece, 6 bytes and 0 gaps
        w/v1: merged, removed
        w: p-2026.05.04.log has 1 piece, 12 bytes and 0 gaps
        w: p-2026.05.05.log has 1 piece, 15 bytes and 0 gaps

        """,
    }
  })
}
