// Rotated files that are packed, and those of them that can't be unpacked.
import gzip
import server/scenarios { CommandResult, read_file, run_command, write_file }
import ./drawn { Few, Packer, pack }
import ./machine { add_visit, files_below, on_machine, printed }
import ./samples { a, b, folder_with, gap_mark, lines, tree_of }

test "a compressed generation is joined, and its own bytes are stored once" {
  packed = gzip.compress(a)
  var second = folder_with([("p.log.1", b)]), third = folder_with([("p.log.2", b)])
  second.files["p.log.2.gz"] = packed
  third.files["p.log.3.gz"] = packed

  expect tree_of([("v1", folder_with([("p.log", lines("a", 5))])), ("v2", second), ("v3", third)])
    == Map.of_pairs([
      ("logs/p.log/000001.log", a),
      ("logs/p.log/000002.log", b),
      ("other/v2/p.log.2.gz", packed.utf8_lossy()),
    ])
}

test "a compressed file that can't be unpacked is stored, and leaves a gap" {
  expect tree_of([("v", folder_with([("p.log.2", a), ("p.log.1.gz", "cut"), ("p.log", b)]))])
    == Map.of_pairs([
      ("logs/p.log/000001.log", a),
      ("logs/p.log/000002.gap", gap_mark(:file_missing)),
      ("logs/p.log/000003.log", b),
      ("other/v/p.log.1.gz", "cut"),
    ])
}

test "a rotated file that can't be unpacked is named, by merge and by status" with scenarios {
  on_machine(() => {
    add_visit("v1", ["a1\na2\na3\na4\n", "b1\nb2\nb3\nb4\n"])
    write_file("in/u/v1/p.log.2.gz", "cut short")
    write_file("in/u/v1/p.log.3.xz", "packed")
    write_file("in/u/v1/notes.txt.gz", "not a log")
    logs = """
      u: p.log has 2 pieces, 24 bytes and 0 gaps
      u: v1/p.log.2.gz can't be unpacked, so its lines may be missing
      u: v1/p.log.3.xz can't be unpacked, so its lines may be missing

      """
    expect run_command("merge in h") == printed("u/v1: merged, removed\n{logs}")
    expect run_command("status h") == printed("u/v1: 5 files\n{logs}")
  })
}

test "such files are listed by visit and then by path, though another visit has a good copy"
    with scenarios {
  on_machine(() => {
    packed = gzip.compress(a)
    write_file("in/u/v10/p.log.1.gz", packed[..packed.size - 1])
    expect run_command("merge in h").exit_code == 0

    write_file("in/u/v10/p.log.1.gz", "")
    write_file("in/u/v2/p.log.1.gz", packed)
    for path in ["old/p.log.3.zst", "p.2.log.bz2", "old.log.1.xz"] {
      write_file("in/u/v2/{path}", "packed")
    }

    expect run_command("merge in h") == CommandResult {
      stdout: """
        u/v2: merged, removed
        u/v10: merged as v10~2, removed
        u: p.log has 1 piece, 36 bytes and 0 gaps
        u: v2/old.log.1.xz can't be unpacked, so its lines may be missing
        u: v2/old/p.log.3.zst can't be unpacked, so its lines may be missing
        u: v2/p.2.log.bz2 can't be unpacked, so its lines may be missing
        u: v10/p.log.1.gz can't be unpacked, so its lines may be missing
        u: v10~2/p.log.1.gz can't be unpacked, so its lines may be missing

        """,
    }
  })
}

// Each file's lines are its own, and start with its path.
fn text_of(path: Str) -> Text { lines(path, 4) }

table Rotated  | path: Str {
  zero         | "p.log.0"
  first        | "p.log.1"
  first_again  | "p.1.log"
  moved_first  | "old/p.log.1"
  moved_second | "old/p.log.2"
  bare         | "messages.1"
}

test "a rotated file's lines are in its log, or it's named as one that can't be unpacked" (
  visits: Few<Few<(Rotated, Packer)>>,
) with scenarios {
  set_time_limit(120s)
  on_machine(() => {
    write_file("in/u/first/p.log", "live\n")
    var packers = Map<Text, Packer>()
    for number, files in visits {
      write_file("in/u/v{number}/p.log", "live\n")
      for (rotated, packer) in files { packers["v{number}/{rotated.path}{packer.suffix}"] = packer }
    }

    for path, packer in packers { write_file("in/u/{path}", pack(text_of(path), packer)) }
    merged = run_command("merge in h")
    expect merged.exit_code == 0 and files_below("in") == []

    pieces = files_below("h/u/logs").map(path => read_file(path))
    var warnings = List<Text>()
    for path in packers.keys().sorted() {
      expect pieces.has(text_of(path)) == packers[path].can_be_unpacked
      if not packers[path].can_be_unpacked {
        warnings.push("u: {path} can't be unpacked, so its lines may be missing\n")
      }
    }

    for printed in [merged.stdout, run_command("status h").stdout] {
      expect printed.ends_with(warnings.join("")) and printed.count("unpacked") == warnings.size
    }

    // Twins that differ split p.log, so a file may be in any of the logs.
    var text = "", named = List<Text>()
    logs = merged.stdout.lines()
      .filter(line => line.starts_with("u: ") and line.contains(" has "))
      .map(line => line[3..].cut(' ').0)
    for log in logs {
      result = run_command("read h u {log}")
      expect result.exit_code == 0
      text.add(result.stdout)
      for line in result.stderr.lines() { named.push("{line}\n") }
    }

    for path, packer in packers {
      rest = text.cut_text(text_of(path)).1
      expect rest?.contains("--- VISIT: {path.cut('/').0} ---")
        == if packer.can_be_unpacked { true } else { none }
    }

    // A log with no piece can't be read.
    expect named.sorted()
      == warnings.filter(line => logs.has("messages") or not line.contains("messages"))
  })
}
