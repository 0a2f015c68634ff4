// What today's program does with a history that an earlier version wrote.
import server/scenarios { CommandResult, read_file, run_command, write_file }
import ./index { checksum }
import ./machine { failure, files_below, on_machine, whole_log }

// What the program wrote for one visit when it split logs by folder, and named no packed files.
fn write_older_history() {
  files: List<(Text, Text)> = [
    ("logs/old/p.log/000001.log", "a\n"),
    ("logs/p-2026.05.log/000001.log", "c\n"),
    ("logs/p.log/000001.log", "b\n"),
    ("other/v1/p.log.2.xz", "packed"),
  ]

  for (path, text) in files { write_file("h/u/{path}", text) }
  checksums = files.map(((path, text)) => "\"{path}\": \"{checksum(text)}\"").join(", ")
  text = [
    `{"logs": [{"name": "old/p.log", "pieces": 1, "bytes": 2, "gaps": {}},`,
    `{"name": "p-2026.05.log", "pieces": 1, "bytes": 2, "gaps": {}},`,
    `{"name": "p.log", "pieces": 1, "bytes": 2, "gaps": {}}],`,
    "\"checksums\": \{{checksums}},",
    `"visits": [{"name": "v1", "folder_name": "v1", "folders": ["old"], "files": {`,
    `"old/p.log.1": {"start_of": "logs/old/p.log/000001.log", "size": 2},`,
    `"p-2026.05.04.log": {"start_of": "logs/p-2026.05.log/000001.log", "size": 2},`,
    `"p.log": {"start_of": "logs/p.log/000001.log", "size": 2},`,
    `"p.log.2.xz": {"start_of": "other/v1/p.log.2.xz", "size": 6}}}]}`,
  ].join("\n")

  write_file("h/u/index.json", text)
  write_file("h/u/index.sha256", "{checksum(text)}  index.json\n")
}

test "read refuses a log of an older history that today's rules would change" with scenarios {
  on_machine(() => {
    write_older_history()
    reason = "an earlier version saved it by other rules; merge a visit for this unit first"
    log = each("p.log", "old/p.log")
    expect run_command("read h u {log}") == failure(2, "\"u/{log}\": {reason}")
  })
}

test "an older history opens, and takes on today's rules at its next merge" with scenarios {
  on_machine(() => {
    write_older_history()
    write_file("in/u/.keep", "")
    expect run_command("status h").exit_code == 0
    expect run_command("restore h u v1 in/u/v1").exit_code == 0
    before = files_below("in/u/v1").map(path => read_file(path))
    expect before == ["a\n", "c\n", "b\n", "packed"]

    expect run_command("merge in h") == CommandResult {
      stdout: """
        u/v1: already merged, removed
        u: p-2026.05.04.log has 1 piece, 2 bytes and 0 gaps
        u: p.log has 2 pieces, 4 bytes and 0 gaps
        u: v1/p.log.2.xz can't be unpacked, so its lines may be missing

        """,
    }

    expect whole_log() == "a\nb\n"
    expect run_command("restore h u v1 out").exit_code == 0
    expect files_below("out").map(path => read_file(path)) == before
  })
}
