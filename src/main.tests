// These tests run the real main on a simulated machine.
import file_details
import gzip
import io
import system
import server/scenarios { CommandResult, main_host, read_file, run_command, write_file }
import ./index { checksum }
import ./machine { failure, files_below, on_machine, printed, snapshot }
import ./samples { a, b, c, d, gap_mark, lines, name_at }
import ./timeline { Gap }

// Copies in a visit to the unit u. `logs` are the files of p.log, oldest first.
fn add_visit(name: Str, logs: [Text]) {
  for at, text in logs {
    write_file("in/u/{name}/{name_at(logs.size - 1 - at)}", text)
  }
}

// What `cat h/u/logs/p.log/*` prints.
fn whole_log() -> Text {
  files_below("h/u/logs/p.log").map(path => read_file(path) else panic("it was listed")).join("")
}

test "a late visit closes a gap" with scenarios {
  on_machine(() => {
    add_visit("v1", [a, lines("b", 5)])
    add_visit("v3", [c, d])
    expect run_command("merge in h") == CommandResult {
      stdout: """
        u/v1: merged, removed
        u/v3: merged, removed
        u: p.log has 4 pieces, 128 bytes and 1 gap
          logs/p.log/000003.gap: {Gap.unjoined.reason}

        """,
    }

    expect whole_log() == a + lines("b", 5) + gap_mark(:unjoined) + c + d

    add_visit("v2", [b, lines("c", 4)])
    expect run_command("merge in h").stdout.ends_with("4 pieces, 144 bytes and 0 gaps\n")
    expect whole_log() == a + b + c + d
    expect files_below("in") == []
  })
}

test "a late visit undoes a join that rested on a banner" with scenarios {
  on_machine(() => {
    banner = lines("boot", 6)
    mark = gap_mark(:unjoined)
    add_visit("v1", [banner])
    add_visit("v2", [banner + a])
    expect run_command("merge in h").exit_code == 0
    expect whole_log() == banner + a

    add_visit("v3", [banner + a, banner + b])
    expect run_command("merge in h").exit_code == 0
    expect whole_log() == banner + mark + banner + a + banner + b
  })
}

test "units are kept apart, and one's damaged history doesn't stop the next" with scenarios {
  on_machine(() => {
    write_file("in/t/v1/p.log", a)
    expect run_command("merge in h").exit_code == 0
    write_file("h/t/logs/p.log/000001.log", b)

    write_file("in/t/v2/p.log", a + c)
    add_visit("v1", [a + d])
    result = run_command("merge in h")
    expect result.exit_code == 1
    expect result.stderr
      == "loghistory: t wasn't merged: \"h/t/logs/p.log/000001.log\": damaged or edited since it was saved\n"
    expect read_file("in/t/v2/p.log") == a + c
    expect whole_log() == a + d
  })
}

test "hidden folders, and folders with no log, aren't visits" with scenarios {
  on_machine(() => {
    write_file("in/u/.copying/p.log", a)
    write_file("in/u/photos/roof.jpg", "jpeg")
    expect run_command("merge in h") == failure(1, "u/photos wasn't merged: it has no log in it")
    expect files_below("in").size == 2 and files_below("h") == []
  })
}

test "mistaken folders are refused" with scenarios {
  on_machine(() => {
    add_visit("v1", [a])
    expect run_command("merge in/u h")
      == failure(1, "v1/p.log wasn't merged: it isn't in a visit folder")
    expect run_command("merge x h") == failure(2, "\"x\": no such file or folder")
    expect run_command("merge in in/h")
      == failure(2, "\"in/h\": the history has to be apart from the visits")
    expect run_command("merge in/u in")
      == failure(2, "\"in\": the history has to be apart from the visits")

    expect run_command("merge in h").exit_code == 0
    expect run_command("merge h in")
      == failure(1, "u wasn't merged: \"h/u\": a history, and not a folder of visits")
    expect whole_log() == a
  })
}

test "a history isn't taken for visits when the command names a unit in it, or its parent"
    with scenarios {
  on_machine(() => {
    add_visit("v1", [a, b])
    expect run_command("merge in office/h").exit_code == 0
    expect run_command("merge office/h/u elsewhere")
      == failure(2, "\"office/h/u\": part of a history, and not a folder of visits")
    expect run_command("merge office elsewhere") == failure(
      1,
      "h/u wasn't merged: \"office/h/u/index.sha256\": part of a history, and not of a visit",
    )
    expect run_command("restore office/h u v1 out") == CommandResult {}
  })
}

fn inside_a_history(path: Str) -> CommandResult {
  failure(2, "\"{path}\": part of a history, and not a folder of units")
}

test "a unit's history isn't taken for HISTORY" with scenarios {
  on_machine(() => {
    write_file("in/x/v1/p.log", "1\n2\n3\n4\n")
    expect run_command("merge in h").exit_code == 0

    write_file("in/x/v1/p.log", "8\n9\n")
    expect run_command("merge in h/x") == inside_a_history("h/x")
    expect run_command("merge in h") == CommandResult {
      stdout: """
        x/v1: merged as v1~2, removed
        x: p.log has 2 pieces, 12 bytes and 1 gap
          logs/p.log/000002.gap: {Gap.unjoined.reason}

        """,
    }
  })
}

// The folders on the way to any file below `top`, with `top` itself.
fn folders_from(top: Str) -> List<Text> {
  var folders = Set<Text>()
  for path in files_below(top) {
    for at, byte in path.bytes {
      if byte == '/' { folders.add(path[..at]) }
    }
  }

  folders.keys()
}

test "whichever folder is named as the visits, a history in it or around it is left as it was"
    with scenarios {
  on_machine(() => {
    for folder in ["log/inverter", "log/modem"] {
      write_file("in/u/v1/{folder}/p.log", a)
      write_file("in/u/v1/{folder}/p.log.1.gz", gzip.compress(b))
    }

    expect run_command("merge in disk/backups/office/h").exit_code == 0
    before = snapshot("disk")

    named = each(folders_from("disk"))
    exit_code = run_command("merge {named} elsewhere").exit_code
    expect snapshot("disk") == before
    expect files_below("elsewhere") == []
    expect exit_code == if named.starts_with("disk/backups/office/h/u") { 2 } else { 1 }
  })
}

test "however HISTORY leads into a unit's history, the merge is refused and changes nothing"
    with scenarios {
  on_machine(() => {
    add_visit("v1", [a])
    write_file("in/u/v1/etc/conf", "id=7")
    expect run_command("merge in h").exit_code == 0
    add_visit("v2", [a, b])

    part = each(folders_from("h")[1..] + files_below("h"))
    main_host().run_function(() => file_details.make_symlink(system.any_path(part), "link"))
    before = snapshot(".")
    for start in [part, "/here/{part}", "./in/../{part}", "link"] {
      for end in ["", "/", "/new", "/new/.", "//new/./deeper/"] {
        result = run_command("merge in {start}{end}")
        expect result.exit_code == 2 and result.stdout == ""

        // A link is only followed to a folder, and no HISTORY can be made at any other.
        is_dead_end = start == "link" and read_file(part) is not none
        expect result.stderr.ends_with(
          if is_dead_end {
            ": it isn't a folder\n"
          } else {
            ": part of a history, and not a folder of units\n"
          }
        )
      }
    }

    expect run_command("merge in {part} --keep") == inside_a_history(part)
    expect run_command("merge h {part}") == inside_a_history(part)
    expect snapshot(".") == before
  })
}

test "a HISTORY that's only beside a unit's history, or is named by way of one, is used"
    with scenarios {
  on_machine(() => {
    add_visit("v1", [a])
    expect run_command("merge in h --keep").exit_code == 0
    history = each("h/u/..", "h/u/logs/../../../new", "h/u2/deeper", "/here/new/deeper/")
    expect run_command("merge in {history}").exit_code == 0
    expect run_command("restore {history} u v1 out") == CommandResult {}
  })
}

test "a visit is restored as it was, though its files have grown since" with scenarios {
  on_machine(() => {
    add_visit("v1", [a, "b 0\nb"])
    write_file("in/u/v1/etc/unit.conf", "id=7")
    add_visit("v2", [a, b, ""])
    expect run_command("merge in h").exit_code == 0

    expect run_command("restore h u v1 out") == CommandResult {}
    expect files_below("out") == ["out/etc/unit.conf", "out/p.log", "out/p.log.1"]
    expect read_file("out/p.log") == "b 0\nb" and read_file("out/p.log.1") == a
    expect read_file("out/etc/unit.conf") == "id=7"

    expect run_command("restore h u v2 out") == failure(2, "\"out\": it already exists")
    expect run_command("restore h u v2 h/u/x") == failure(2, "\"h/u/x\": inside the history")
    expect run_command("restore h u v3 x") == failure(2, "\"u/v3\": no such visit in the history")
    expect run_command("restore h w v1 x") == failure(2, "\"w/v1\": no such visit in the history")
  })
}

test "status finds damage, which only costs the visits that needed that file" with scenarios {
  on_machine(() => {
    add_visit("v1", [a, b])
    add_visit("v2", [b, c])
    expect run_command("merge in h").exit_code == 0
    expect run_command("status h") == CommandResult {
      stdout: "u/v1: 2 files\nu/v2: 2 files\nu: p.log has 3 pieces, 108 bytes and 0 gaps\n",
    }

    write_file("h/u/logs/p.log/000001.log", d)
    damage = "\"h/u/logs/p.log/000001.log\": damaged or edited since it was saved"
    expect run_command("status h") == failure(1, "u didn't pass its check: {damage}")
    expect run_command("restore h u v1 out") == failure(2, damage)
    expect run_command("restore h u v2 out") == CommandResult {}
  })
}

test "a folder that's copied in again is known, and a reused name gets a number" with scenarios {
  on_machine(() => {
    add_visit("logs", [a, b])
    expect run_command("merge in h").stdout.starts_with("u/logs: merged, removed\n")
    add_visit("logs", [a, b])
    expect run_command("merge in h").stdout.starts_with("u/logs: already merged, removed\n")
    add_visit("logs", [b, c])
    expect run_command("merge in h").stdout.starts_with("u/logs: merged as logs~2, removed\n")
    expect whole_log() == a + b + c
  })
}

test "a visit with a number in its name is known when it's restored and filed again"
    with scenarios {
  on_machine(() => {
    for text in ["1\n2\n3\n4\n", "8\n9\n"] {
      add_visit("v1", [text])
      expect run_command("merge in h").exit_code == 0
    }

    before = snapshot(".")
    expect run_command("restore h u v1~2 in/u/v1~2") == CommandResult {}
    expect run_command("merge in h") == CommandResult {
      stdout: """
        u/v1~2: already merged, removed
        u: p.log has 2 pieces, 12 bytes and 1 gap
          logs/p.log/000002.gap: {Gap.unjoined.reason}

        """,
    }

    expect snapshot(".") == before
  })
}

test "under such a name, a folder with something new is another visit, if it has a log"
    with scenarios {
  on_machine(() => {
    for text in [a, b] {
      add_visit("v1", [text])
      expect run_command("merge in h").exit_code == 0
    }

    write_file("in/u/v1~2/roof.jpg", "jpeg")
    expect run_command("merge in h") == failure(1, "u/v1~2 wasn't merged: it has no log in it")
    add_visit("v1~2", [b])
    expect run_command("merge in h").stdout.starts_with("u/v1~2: merged as v1~2~2, removed\n")
  })
}

test "--keep leaves the folders, and a later merge removes them" with scenarios {
  on_machine(() => {
    add_visit("v1", [a, b])
    expect run_command("merge in h --keep").stdout.starts_with("u/v1: merged, kept\n")
    expect files_below("in") == ["in/u/v1/p.log", "in/u/v1/p.log.1"]
    expect run_command("merge in h").stdout.starts_with("u/v1: already merged, removed\n")
    expect files_below("in") == [] and whole_log() == a + b
  })
}

test "a rotated file that can't be unpacked is named, by merge and by status" with scenarios {
  on_machine(() => {
    add_visit("v1", ["a1\na2\na3\na4\n", "b1\nb2\nb3\nb4\n"])
    write_file("in/u/v1/p.log.2.gz", "cut short")
    write_file("in/u/v1/p.log.3.xz", "packed")
    write_file("in/u/v1/notes.txt.gz", "not a log")
    logs = """
      u: p.log has 2 pieces, 24 bytes and 0 gaps
      u: v1/p.log.2.gz can't be unpacked, so its lines may be missing
      u: v1/p.log.3.xz can't be unpacked, so its lines may be missing

      """
    expect run_command("merge in h") == printed("u/v1: merged, removed\n{logs}")
    expect run_command("status h") == printed("u/v1: 5 files\n{logs}")
  })
}

test "such files are listed by visit and then by path, though another visit has a good copy"
    with scenarios {
  on_machine(() => {
    packed = gzip.compress(a)
    write_file("in/u/v10/p.log.1.gz", packed[..packed.size - 1])
    expect run_command("merge in h").exit_code == 0

    write_file("in/u/v10/p.log.1.gz", "")
    write_file("in/u/v2/p.log.1.gz", packed)
    for path in ["old/p.log.3.zst", "p.2.log.bz2", "old.log.1.xz"] {
      write_file("in/u/v2/{path}", "packed")
    }

    expect run_command("merge in h") == CommandResult {
      stdout: """
        u/v2: merged, removed
        u/v10: merged as v10~2, removed
        u: p.log has 1 piece, 36 bytes and 0 gaps
        u: v2/old.log.1.xz can't be unpacked, so its lines may be missing
        u: v2/old/p.log.3.zst can't be unpacked, so its lines may be missing
        u: v2/p.2.log.bz2 can't be unpacked, so its lines may be missing
        u: v10/p.log.1.gz can't be unpacked, so its lines may be missing
        u: v10~2/p.log.1.gz can't be unpacked, so its lines may be missing

        """,
    }
  })
}

// Moves a file or a folder to /here/moved, and leaves a link to `target` in its place.
fn move_and_link(path: Path, target: Path) {
  main_host().run_function(() => {
    io.rename(path, "moved")
    file_details.make_symlink(target, path)
  })
}

test "status names a unit that's a link, and goes on with the rest" with scenarios {
  on_machine(() => {
    for unit in ["u", "w"] { write_file("in/{unit}/v1/p.log", a) }
    expect run_command("merge in h").exit_code == 0
    move_and_link("h/u", "/here/moved")
    expect run_command("status h") == CommandResult {
      ..failure(1, "u didn't pass its check: \"h/u\": it's a symbolic link, which isn't followed"),
      stdout: "w/v1: 1 file\nw: p.log has 1 piece, 36 bytes and 0 gaps\n",
    }
  })
}

test "whatever part of a history becomes a link, and wherever that leads, status and read say so"
    with scenarios {
  on_machine(() => {
    add_visit("v1", [a])
    write_file("in/u/v1/conf", "id=7")
    expect run_command("merge in h").exit_code == 0

    part = each(folders_from("h")[1..] + files_below("h"))
    target: Path = match each(0..3) {
      0 => "/here/moved"
      1 => "/here/nowhere"
      else => "/dev/null"
    }

    move_and_link(system.any_path(part), target)
    checked = run_command("status h")
    expect checked.exit_code == 1 and checked.stdout == ""
    expect checked.stderr.starts_with("loghistory: u didn't pass its check: ")

    reason = checked.stderr.trim_prefix("loghistory: u didn't pass its check: ").trim_end()
    expect run_command("read h u p.log") == failure(2, reason)
  })
}

test "a log whose name is that of another log's piece is merged like any other" with scenarios {
  on_machine(() => {
    write_file("in/u/v1/a.log/000001.log", "a1\na2\na3\na4\n")
    write_file("in/u/v1/y/000001.log", "b1\nb2\nb3\nb4\nb5\n")
    write_file("in/u/v2/a.log", "c1\nc2\nc3\nc4\nc5\nc6\n")
    expect run_command("merge in h") == CommandResult {
      stdout: """
        u/v1: merged, removed
        u/v2: merged, removed
        u: a.log has 1 piece, 18 bytes and 0 gaps
        u: a.log/000001.log has 1 piece, 12 bytes and 0 gaps
        u: y/000001.log has 1 piece, 15 bytes and 0 gaps

        """,
    }

    expect run_command("restore h u v1 out") == CommandResult {}
    expect read_file("out/a.log/000001.log") == "a1\na2\na3\na4\n"
  })
}

test "the longest name that a folder can have may be used again" with scenarios {
  on_machine(() => {
    name = "x".repeat(255)
    add_visit(name, ["a1\na2\na3\na4\n"])
    expect run_command("merge in h") == CommandResult {
      stdout: "u/{name}: merged, removed\nu: p.log has 1 piece, 12 bytes and 0 gaps\n",
    }

    add_visit(name, ["a1\na2\na3\na4\na5\na6\n"])
    write_file("in/u/{name}/note.txt", "new fuse\n")
    expect run_command("merge in h") == CommandResult {
      stdout: "u/{name}: merged as {name}~2, removed\nu: p.log has 1 piece, 18 bytes and 0 gaps\n",
    }

    expect run_command("restore h u {name}~2 out") == CommandResult {}
    expect read_file("out/note.txt") == "new fuse\n"
  })
}

test "old/ and a second copy make one log, while quiet twins and dates make several"
    with scenarios {
  (a4, b4, c4) = ("a1\na2\na3\na4\n", "b1\nb2\nb3\nb4\n", "c1\nc2\nc3\nc4\n")
  files: List<(Text, Text)> = [
    ("s/v1/p.log", b4),
    ("s/v1/old/p.log.1", a4),
    ("s/v2/p.log", c4),
    ("s/v2/old/p.log.1", "{b4}b5\nb6\n"),
    ("s/v2/old/p.log.2", a4),
    ("t/v1/log/p.log", a4),
    ("t/v2/log/p.log", "{a4}a5\na6\n"),
    ("t/v2/log (copy)/p.log", "{a4}a5\na6\na7\n"),
    ("t/v3/p.log", "z1\nz2\nz3\nz4\n"),
    ("u/v1/modem/error.log", "ok\n"),
    ("u/v1/panel/error.log", "ok\nok\n"),
    ("w/v1/p-2026.05.04.log", a4),
    ("w/v1/p-2026.05.05.log", "{b4}b5\n"),
  ]

  on_machine(() => {
    for (path, text) in files { write_file("in/{path}", text) }
    expect run_command("merge in h") == CommandResult {
      stdout: """
        s/v1: merged, removed
        s/v2: merged, removed
        s: p.log has 3 pieces, 42 bytes and 0 gaps
        t/v1: merged, removed
        t/v2: merged, removed
        t/v3: merged, removed
        t: p.log has 2 pieces, 33 bytes and 1 gap
          logs/p.log/000002.gap: {Gap.unjoined.reason}
        u/v1: merged, removed
        u: modem/error.log has 1 piece, 3 bytes and 0 gaps
        u: panel/error.log has 1 piece, 6 bytes and 0 gaps
        w/v1: merged, removed
        w: p-2026.05.04.log has 1 piece, 12 bytes and 0 gaps
        w: p-2026.05.05.log has 1 piece, 15 bytes and 0 gaps

        """,
    }
  })
}

// What the program wrote for one visit when it split logs by folder, and named no packed files.
fn write_older_history() {
  files: List<(Text, Text)> = [
    ("logs/old/p.log/000001.log", "a\n"),
    ("logs/p-2026.05.log/000001.log", "c\n"),
    ("logs/p.log/000001.log", "b\n"),
    ("other/v1/p.log.2.xz", "packed"),
  ]

  for (path, text) in files { write_file("h/u/{path}", text) }
  checksums = files.map(((path, text)) => "\"{path}\": \"{checksum(text)}\"").join(", ")
  text = [
    `{"logs": [{"name": "old/p.log", "pieces": 1, "bytes": 2, "gaps": {}},`,
    `{"name": "p-2026.05.log", "pieces": 1, "bytes": 2, "gaps": {}},`,
    `{"name": "p.log", "pieces": 1, "bytes": 2, "gaps": {}}],`,
    "\"checksums\": \{{checksums}},",
    `"visits": [{"name": "v1", "folder_name": "v1", "folders": ["old"], "files": {`,
    `"old/p.log.1": {"start_of": "logs/old/p.log/000001.log", "size": 2},`,
    `"p-2026.05.04.log": {"start_of": "logs/p-2026.05.log/000001.log", "size": 2},`,
    `"p.log": {"start_of": "logs/p.log/000001.log", "size": 2},`,
    `"p.log.2.xz": {"start_of": "other/v1/p.log.2.xz", "size": 6}}}]}`,
  ].join("\n")

  write_file("h/u/index.json", text)
  write_file("h/u/index.sha256", "{checksum(text)}  index.json\n")
}

test "read refuses a log of an older history that today's rules would change" with scenarios {
  on_machine(() => {
    write_older_history()
    reason = "an earlier version saved it by other rules; merge a visit for this unit first"
    log = each("p.log", "old/p.log")
    expect run_command("read h u {log}") == failure(2, "\"u/{log}\": {reason}")
  })
}

test "an older history opens, and takes on today's rules at its next merge" with scenarios {
  on_machine(() => {
    write_older_history()
    write_file("in/u/.keep", "")
    expect run_command("status h").exit_code == 0
    expect run_command("restore h u v1 in/u/v1").exit_code == 0
    before = files_below("in/u/v1").map(path => read_file(path))
    expect before == ["a\n", "c\n", "b\n", "packed"]

    expect run_command("merge in h") == CommandResult {
      stdout: """
        u/v1: already merged, removed
        u: p-2026.05.04.log has 1 piece, 2 bytes and 0 gaps
        u: p.log has 2 pieces, 4 bytes and 0 gaps
        u: v1/p.log.2.xz can't be unpacked, so its lines may be missing

        """,
    }

    expect whole_log() == "a\nb\n"
    expect run_command("restore h u v1 out").exit_code == 0
    expect files_below("out").map(path => read_file(path)) == before
  })
}
