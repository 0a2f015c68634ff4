// These tests run the real status command on a simulated machine.
import file_details
import system
import server/scenarios { CommandResult, main_host, run_command, write_file }
import ./machine { add_visit, failure, files_below, folders_from, merge_files, on_machine }
import ./samples { a, b, c, d }

test "merge and status give each gap's reason, and status goes on past damaged units"
    with scenarios {
  files: List<(Text, Text)> = [
    ("a/v1/messages.2", "1\n2\n3\n4\n"),
    ("a/v1/messages", "9\n"),
    ("b/v1/p.log", "1\n2\n3\n4\n5\n"),
    ("b/v2/p.log.1", "1\n2\n3\n4\n"),
    ("b/v2/p.log", "6\n"),
    ("c/v1/p.log.1", "1\n2"),
    ("c/v1/p.log", "3\n"),
    ("d/v1/p.log.1", "1\n2\n3\n4\n"),
    ("d/v1/p.log", "5\n6\n7\n8\n"),
    ("d/v2/p.log.1", "5\n6\n7\n8\n"),
    ("d/v2/p.log", "1\n2\n3\n4\n"),
  ]

  logs_of_b = """
    b: p.log has 2 pieces, 12 bytes and 1 gap
      logs/p.log/000002.gap: the piece before was copied in use, and nobody collected its end
    """
  logs_of_d = """
    d: p.log has 2 pieces, 16 bytes and 1 gap
      logs/p.log/000002.gap: the visits contradict each other about where the next piece belongs
    """

  on_machine(() => {
    expect merge_files(files) == """
      a/v1: merged, removed
      a: messages has 2 pieces, 10 bytes and 1 gap
        logs/messages/000002.gap: a visit's numbers skip here, and no visit has the files between
      b/v1: merged, removed
      b/v2: merged, removed
      {logs_of_b}
      c/v1: merged, removed
      c: p.log has 2 pieces, 5 bytes and 1 gap
        logs/p.log/000002.gap: the piece before stops in the middle of a line, so its end may be missing
      d/v1: merged, removed
      d/v2: merged, removed
      {logs_of_d}

      """

    write_file("h/a/notes.txt", "mine\n")
    added = "\"h/a/notes.txt\": not part of the history; move it out"
    expect run_command("restore h a v1 out --move") == failure(2, added)

    write_file("h/c/logs/p.log/000001.log", "edited\n")
    edited = "\"h/c/logs/p.log/000001.log\": damaged or edited since it was saved"
    expect run_command("status h") == CommandResult {
      exit_code: 1,
      stdout: "b/v1: 1 file\nb/v2: 2 files\n{logs_of_b}\nd/v1: 2 files\nd/v2: 2 files\n{logs_of_d}\n",
      stderr: """
        loghistory: a didn't pass its check: {added}
        loghistory: c didn't pass its check: {edited}

        """,
    }
  })
}

test "status finds damage, which only costs the visits that needed that file" with scenarios {
  on_machine(() => {
    add_visit("v1", [a, b])
    add_visit("v2", [b, c])
    expect run_command("merge in h").exit_code == 0
    expect run_command("status h") == CommandResult {
      stdout: "u/v1: 2 files\nu/v2: 2 files\nu: p.log has 3 pieces, 108 bytes and 0 gaps\n",
    }

    write_file("h/u/logs/p.log/000001.log", d)
    damage = "\"h/u/logs/p.log/000001.log\": damaged or edited since it was saved"
    expect run_command("status h") == failure(1, "u didn't pass its check: {damage}")
    expect run_command("restore h u v1 out") == failure(2, damage)
    expect run_command("restore h u v2 out") == CommandResult {}
  })
}

// Moves a file or a folder to /here/moved, and leaves a link to `target` in its place.
fn move_and_link(path: Path, target: Path) {
  main_host().run_function(() => {
    io.rename(path, "moved")
    file_details.make_symlink(target, path)
  })
}

test "status names a unit that's a link, and goes on with the rest" with scenarios {
  on_machine(() => {
    for unit in ["u", "w"] { write_file("in/{unit}/v1/p.log", a) }
    expect run_command("merge in h").exit_code == 0
    move_and_link("h/u", "/here/moved")
    expect run_command("status h") == CommandResult {
      ..failure(1, "u didn't pass its check: \"h/u\": it's a symbolic link, which isn't followed"),
      stdout: "w/v1: 1 file\nw: p.log has 1 piece, 36 bytes and 0 gaps\n",
    }
  })
}

test "whatever part of a history becomes a link, and wherever that leads, status and read say so"
    with scenarios {
  on_machine(() => {
    add_visit("v1", [a])
    write_file("in/u/v1/conf", "id=7")
    expect run_command("merge in h").exit_code == 0

    part = each(folders_from("h")[1..] + files_below("h"))
    target: Path = match each(0..3) {
      0 => "/here/moved"
      1 => "/here/nowhere"
      else => "/dev/null"
    }

    move_and_link(system.any_path(part), target)
    checked = run_command("status h")
    expect checked.exit_code == 1 and checked.stdout == ""
    expect checked.stderr.starts_with("loghistory: u didn't pass its check: ")

    reason = checked.stderr.trim_prefix("loghistory: u didn't pass its check: ").trim_end()
    expect run_command("read h u p.log") == failure(2, reason)
  })
}
