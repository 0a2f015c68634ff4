// These tests run the real merge command on a simulated machine.
import server/scenarios { CommandResult, read_file, run_command, write_file }
import ./machine { add_visit, failure, files_below, on_machine, whole_log }
import ./samples { a, b, c, d, gap_mark, lines }
import ./timeline { Gap }

test "a late visit closes a gap" with scenarios {
  on_machine(() => {
    add_visit("v1", [a, lines("b", 5)])
    add_visit("v3", [c, d])
    expect run_command("merge in h") == CommandResult {
      stdout: """
        u/v1: merged, removed
        u/v3: merged, removed
        u: p.log has 4 pieces, 128 bytes and 1 gap
          logs/p.log/000003.gap: {Gap.unjoined.reason}

        """,
    }

    expect whole_log() == a + lines("b", 5) + gap_mark(:unjoined) + c + d

    add_visit("v2", [b, lines("c", 4)])
    expect run_command("merge in h").stdout.ends_with("4 pieces, 144 bytes and 0 gaps\n")
    expect whole_log() == a + b + c + d
    expect files_below("in") == []
  })
}

test "a late visit undoes a join that rested on a banner" with scenarios {
  on_machine(() => {
    banner = lines("boot", 6)
    mark = gap_mark(:unjoined)
    add_visit("v1", [banner])
    add_visit("v2", [banner + a])
    expect run_command("merge in h").exit_code == 0
    expect whole_log() == banner + a

    add_visit("v3", [banner + a, banner + b])
    expect run_command("merge in h").exit_code == 0
    expect whole_log() == banner + mark + banner + a + banner + b
  })
}

test "units are kept apart, and one's damaged history doesn't stop the next" with scenarios {
  on_machine(() => {
    write_file("in/t/v1/p.log", a)
    expect run_command("merge in h").exit_code == 0
    write_file("h/t/logs/p.log/000001.log", b)

    write_file("in/t/v2/p.log", a + c)
    add_visit("v1", [a + d])
    result = run_command("merge in h")
    expect result.exit_code == 1
    expect result.stderr
      == "loghistory: t wasn't merged: \"h/t/logs/p.log/000001.log\": damaged or edited since it was saved\n"
    expect read_file("in/t/v2/p.log") == a + c
    expect whole_log() == a + d
  })
}

test "mistaken folders are refused" with scenarios {
  on_machine(() => {
    add_visit("v1", [a])
    expect run_command("merge in/u h")
      == failure(1, "v1/p.log wasn't merged: it isn't in a visit folder")
    expect run_command("merge x h") == failure(2, "\"x\": no such file or folder")
    expect run_command("merge in in/h")
      == failure(2, "\"in/h\": the history has to be apart from the visits")
    expect run_command("merge in/u in")
      == failure(2, "\"in\": the history has to be apart from the visits")

    expect run_command("merge in h").exit_code == 0
    expect run_command("merge h in")
      == failure(1, "u wasn't merged: \"h/u\": a history, and not a folder of visits")
    expect whole_log() == a
  })
}

test "--keep leaves the folders, and a later merge removes them" with scenarios {
  on_machine(() => {
    add_visit("v1", [a, b])
    expect run_command("merge in h --keep").stdout.starts_with("u/v1: merged, kept\n")
    expect files_below("in") == ["in/u/v1/p.log", "in/u/v1/p.log.1"]
    expect run_command("merge in h").stdout.starts_with("u/v1: already merged, removed\n")
    expect files_below("in") == [] and whole_log() == a + b
  })
}
