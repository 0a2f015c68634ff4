// No merge takes a history for visits, or puts one history inside another.
import gzip
import system
import server/scenarios { CommandResult, main_host, read_file, run_command, write_file }
import ./machine { add_visit, failure, files_below, folders_from, on_machine, snapshot }
import ./samples { a, b }
import ./timeline { Gap }

test "a history isn't taken for visits when the command names a unit in it, or its parent"
    with scenarios {
  on_machine(() => {
    add_visit("v1", [a, b])
    expect run_command("merge in office/h").exit_code == 0
    expect run_command("merge office/h/u elsewhere")
      == failure(2, "\"office/h/u\": part of a history, and not a folder of visits")
    expect run_command("merge office elsewhere") == failure(
      1,
      "h/u wasn't merged: \"office/h/u/index.sha256\": part of a history, and not of a visit",
    )
    expect run_command("restore office/h u v1 out") == CommandResult {}
  })
}

test "whichever folder is named as the visits, a history in it or around it is left as it was"
    with scenarios {
  on_machine(() => {
    for folder in ["log/inverter", "log/modem"] {
      write_file("in/u/v1/{folder}/p.log", a)
      write_file("in/u/v1/{folder}/p.log.1.gz", gzip.compress(b))
    }

    expect run_command("merge in disk/backups/office/h").exit_code == 0
    before = snapshot("disk")

    named = each(folders_from("disk"))
    exit_code = run_command("merge {named} elsewhere").exit_code
    expect snapshot("disk") == before
    expect files_below("elsewhere") == []
    expect exit_code == if named.starts_with("disk/backups/office/h/u") { 2 } else { 1 }
  })
}

fn inside_a_history(path: Str) -> CommandResult {
  failure(2, "\"{path}\": part of a history, and not a folder of units")
}

test "a unit's history isn't taken for HISTORY" with scenarios {
  on_machine(() => {
    write_file("in/x/v1/p.log", "1\n2\n3\n4\n")
    expect run_command("merge in h").exit_code == 0

    write_file("in/x/v1/p.log", "8\n9\n")
    expect run_command("merge in h/x") == inside_a_history("h/x")
    expect run_command("merge in h") == CommandResult {
      stdout: """
        x/v1: merged as v1~2, removed
        x: p.log has 2 pieces, 12 bytes and 1 gap
          logs/p.log/000002.gap: {Gap.unjoined.reason}

        """,
    }
  })
}

test "however HISTORY leads into a unit's history, the merge is refused and changes nothing"
    with scenarios {
  on_machine(() => {
    add_visit("v1", [a])
    write_file("in/u/v1/etc/conf", "id=7")
    expect run_command("merge in h").exit_code == 0
    add_visit("v2", [a, b])

    part = each(folders_from("h")[1..] + files_below("h"))
    main_host().run_function(() => file_details.make_symlink(system.any_path(part), "link"))
    before = snapshot(".")
    for start in [part, "/here/{part}", "./in/../{part}", "link"] {
      for end in ["", "/", "/new", "/new/.", "//new/./deeper/"] {
        result = run_command("merge in {start}{end}")
        expect result.exit_code == 2 and result.stdout == ""

        // A link is only followed to a folder, and no HISTORY can be made at any other.
        is_dead_end = start == "link" and read_file(part) is not none
        expect result.stderr.ends_with(
          if is_dead_end {
            ": it isn't a folder\n"
          } else {
            ": part of a history, and not a folder of units\n"
          }
        )
      }
    }

    expect run_command("merge in {part} --keep") == inside_a_history(part)
    expect run_command("merge h {part}") == inside_a_history(part)
    expect snapshot(".") == before
  })
}

test "a HISTORY that's only beside a unit's history, or is named by way of one, is used"
    with scenarios {
  on_machine(() => {
    add_visit("v1", [a])
    expect run_command("merge in h --keep").exit_code == 0
    history = each("h/u/..", "h/u/logs/../../../new", "h/u2/deeper", "/here/new/deeper/")
    expect run_command("merge in {history}").exit_code == 0
    expect run_command("restore {history} u v1 out") == CommandResult {}
  })
}
