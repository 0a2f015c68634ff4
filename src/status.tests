import server/scenarios { CommandResult, run_command, write_file }
import ./machine { failure, merge_files, on_machine }

test "merge and status give each gap's reason, and status goes on past damaged units"
    with scenarios {
  files: List<(Text, Text)> = [
    ("a/v1/messages.2", "1\n2\n3\n4\n"),
    ("a/v1/messages", "9\n"),
    ("b/v1/p.log", "1\n2\n3\n4\n5\n"),
    ("b/v2/p.log.1", "1\n2\n3\n4\n"),
    ("b/v2/p.log", "6\n"),
    ("c/v1/p.log.1", "1\n2"),
    ("c/v1/p.log", "3\n"),
    ("d/v1/p.log.1", "1\n2\n3\n4\n"),
    ("d/v1/p.log", "5\n6\n7\n8\n"),
    ("d/v2/p.log.1", "5\n6\n7\n8\n"),
    ("d/v2/p.log", "1\n2\n3\n4\n"),
  ]

  logs_of_b = """
    b: p.log has 2 pieces, 12 bytes and 1 gap
      logs/p.log/000002.gap: the piece before was copied in use, and nobody collected its end
    """
  logs_of_d = """
    d: p.log has 2 pieces, 16 bytes and 1 gap
      logs/p.log/000002.gap: the visits contradict each other about where the next piece belongs
    """

  on_machine(() => {
    expect merge_files(files) == """
      a/v1: merged, removed
      a: messages has 2 pieces, 10 bytes and 1 gap
        logs/messages/000002.gap: a visit's numbers skip here, and no visit has the files between
      b/v1: merged, removed
      b/v2: merged, removed
      {logs_of_b}
      c/v1: merged, removed
      c: p.log has 2 pieces, 5 bytes and 1 gap
        logs/p.log/000002.gap: the piece before stops in the middle of a line, so its end may be missing
      d/v1: merged, removed
      d/v2: merged, removed
      {logs_of_d}

      """

    write_file("h/a/notes.txt", "mine\n")
    added = "\"h/a/notes.txt\": not part of the history; move it out"
    expect run_command("restore h a v1 out --move") == failure(2, added)

    write_file("h/c/logs/p.log/000001.log", "edited\n")
    edited = "\"h/c/logs/p.log/000001.log\": damaged or edited since it was saved"
    expect run_command("status h") == CommandResult {
      exit_code: 1,
      stdout: "b/v1: 1 file\nb/v2: 2 files\n{logs_of_b}\nd/v1: 2 files\nd/v2: 2 files\n{logs_of_d}\n",
      stderr: """
        loghistory: a didn't pass its check: {added}
        loghistory: c didn't pass its check: {edited}

        """,
    }
  })
}
