// Takes drawn visits, with files of every kind of name, through the real main.
import gzip
import io
import json
import server/scenarios { main_host, read_file, run_command, write_file }
import ./index { Index }
import ./machine { files_below, on_machine, snapshot }
import ./samples { lines }

type Few<T> = List<T> where it.size <= 4

// Each file's lines are its own, and start with its path.
fn text_of(path: Str) -> Text { lines(path, 4) }

table Rotated  | path: Str {
  zero         | "p.log.0"
  first        | "p.log.1"
  first_again  | "p.1.log"
  moved_first  | "old/p.log.1"
  moved_second | "old/p.log.2"
  bare         | "messages.1"
}

table Packer | suffix: Str | can_be_unpacked: Bool {
  nothing    | ""          | true
  whole_gzip | ".gz"       | true
  cut_gzip   | ".gz"       | false
  not_gzip   | ".gz"       | false
  xz         | ".xz"       | false
  bzip2      | ".bz2"      | false
  zstd       | ".zst"      | false
}

fn pack(text: Str, packer: Packer) -> List<u8> {
  packed = gzip.compress(text)
  match packer {
    :nothing | :not_gzip => copy text.bytes
    :cut_gzip => copy packed[..packed.size / 2]
    :whole_gzip | :xz | :bzip2 | :zstd => packed
  }
}

test "a rotated file's lines are in its log, or it's named as one that can't be unpacked" (
  visits: Few<Few<(Rotated, Packer)>>,
) with scenarios {
  set_time_limit(120s)
  on_machine(() => {
    write_file("in/u/first/p.log", "live\n")
    var packers = Map<Text, Packer>()
    for number, files in visits {
      write_file("in/u/v{number}/p.log", "live\n")
      for (rotated, packer) in files { packers["v{number}/{rotated.path}{packer.suffix}"] = packer }
    }

    for path, packer in packers { write_file("in/u/{path}", pack(text_of(path), packer)) }
    merged = run_command("merge in h")
    expect merged.exit_code == 0 and files_below("in") == []

    pieces = files_below("h/u/logs").map(path => read_file(path))
    var warnings = List<Text>()
    for path in packers.keys().sorted() {
      expect pieces.has(text_of(path)) == packers[path].can_be_unpacked
      if not packers[path].can_be_unpacked {
        warnings.push("u: {path} can't be unpacked, so its lines may be missing\n")
      }
    }

    for printed in [merged.stdout, run_command("status h").stdout] {
      expect printed.ends_with(warnings.join("")) and printed.count("unpacked") == warnings.size
    }

    // Twins that differ split p.log, so a file may be in any of the logs.
    var text = "", named = List<Text>()
    logs = merged.stdout.lines()
      .filter(line => line.starts_with("u: ") and line.contains(" has "))
      .map(line => line[3..].cut(' ').0)
    for log in logs {
      result = run_command("read h u {log}")
      expect result.exit_code == 0
      text.add(result.stdout)
      for line in result.stderr.lines() { named.push("{line}\n") }
    }

    for path, packer in packers {
      rest = text.cut_text(text_of(path)).1
      expect rest?.contains("--- VISIT: {path.cut('/').0} ---")
        == if packer.can_be_unpacked { true } else { none }
    }

    // A log with no piece can't be read.
    expect named.sorted()
      == warnings.filter(line => logs.has("messages") or not line.contains("messages"))
  })
}

// Names that the history gives to its own files, and one that's as long as a name can be.
table Word     | name: Text {
  piece        | "000001.log"
  later_piece  | "000003.log"
  mark         | "000002.gap"
  rotated_mark | "000002.gap.1"
  longest      | "x".repeat(251) + ".log"
}

// Their numbers, as in v~2, take two bytes or more.
table VisitName | folder: Text {
  short         | "v"
  numbered      | "v~2"
  just_fits     | "x".repeat(253)
  too_long      | "x".repeat(254)
  longest       | "é".repeat(127) + "x"
}

type Words = List<Word> where 1 <= it.size <= 3

test "whatever a visit and its files are called, it's merged, and can be restored" (
  visits: Few<(VisitName, Words)>,
) with scenarios {
  set_time_limit(120s)
  on_machine(() => {
    var merged = List<(Text, List<Text>)>()

    // Each comes twice, with other lines, which reuses its name and makes a gap in each log.
    for (visit, words) in visits + visits {
      // A twin that differs makes the folders part of the log's name.
      (odd, twin) = (words.map(word => word.name).join("/"), "y/{words[words.size - 1].name}")
      paths: List<Text> = [odd, twin, "p.log", "note"]
      for path in paths {
        write_file("in/u/{visit.folder}/{path}", "{merged.size} {path}\n")
      }

      result = run_command("merge in h")
      expect result.exit_code == 0 and files_below("in") == []
      outcome = result.stdout.cut(',').0
      merged.push((outcome.cut_text("merged as ").1 else visit.folder, paths))
    }

    for number, (name, paths) in merged {
      expect run_command("restore h u {name} out{number}").exit_code == 0
      expect files_below("out{number}").size == paths.size
      for path in paths {
        expect read_file("out{number}/{path}") == "{number} {path}\n"
      }
    }
  })
}

// A file that's the start of one of a few generations, so that visits overlap.
data DrawnFile { path: DrawnPath, packer: Packer, generation: Small, line_count: Small }
type Small = Int where 0 <= it <= 3

table DrawnPath | name: Str {
  live          | "p.log"
  zero          | "p.log.0"
  first         | "p.log.1"
  second        | "p.log.2"
  twin          | "modem/p.log"
  bare          | "messages"
  bare_rotated  | "messages.1"
  note          | "etc/note"
}

fn copy_in(folder: Str, files: [DrawnFile]) {
  // Each visit has a log that doesn't depend on the others, or it might not be merged.
  write_file("{folder}/boot.log", "")
  for file in files {
    text = lines("generation {file.generation}", file.line_count * 4)
    write_file("{folder}/{file.path.name}{file.packer.suffix}", pack(text, file.packer))
  }
}

test "a move leaves the history that the other visits would have made alone" (
  earlier: Few<Few<DrawnFile>>,
  misfiled: Few<DrawnFile>,
  later: Few<Few<DrawnFile>>,
) with scenarios {
  set_time_limit(120s)
  on_machine(() => {
    // A test only sees a linked file under one of its names.
    main_host().edit_disk((edit disk) => disk.supports_links = false)
    moved = "v{earlier.size}"
    for number, files in earlier + [misfiled] + later {
      copy_in("in/u/v{number}", files)
      if number != earlier.size { copy_in("rest/u/v{number}", files) }
    }

    for folder in ["in", "rest"] { copy_in("{folder}/w/{moved}", misfiled) }
    original = snapshot("in/u/{moved}")
    expect run_command("merge in h").exit_code == 0
    alone = run_command("merge rest expected")
    expect alone.exit_code == 0

    logs = alone.stdout.cut_text("w/{moved}: ").0.lines().filter(line => not line.starts_with("u/"))
    result = run_command("restore h u {moved} out --move")
    expect result.exit_code == 0 and result.stdout.lines() == ["u/{moved}: moved out"] + logs
    expect snapshot("out") == original and snapshot("h") == snapshot("expected")
  })
}

// Names that take a number when they're used again, that look as if they had, and that `status`
// doesn't show as they are.
table FiledName | folder: Str {
  plain         | "v"
  second        | "v~2"
  third         | "v~3"
  with_bell     | "v\u{7}"
  as_shown      | "v\u{FFFD}"
}

test "a visit that's restored under its name in status, whole or in part, is already merged" (
  visits: Few<(FiledName, Few<DrawnFile>)>,
  lost: DrawnPath,
) with scenarios {
  set_time_limit(120s)
  on_machine(() => {
    main_host().edit_disk((edit disk) => disk.supports_links = false)
    for number, (filed, files) in visits {
      copy_in("in/u/{filed.folder}", files)
      write_file("in/u/{filed.folder}/number", "{number}")
      expect run_command("merge in h").exit_code == 0

      // The name comes again with only a photo, which makes a visit that has no log.
      write_file("in/u/{filed.folder}/roof.jpg", "{number}")
      expect run_command("merge in h").exit_code == 0
    }

    text = read_file("h/u/index.json") else return
    names = json.decode_saved<Index>(text).visits.map(visit => visit.name)
    before = snapshot("h")
    for name in names {
      shown = name.replace("\u{7}", "\u{FFFD}")
      for folder in Set.of([name, shown]) {
        expect run_command("restore h u {name} in/u/{folder}").exit_code == 0
        main_host()
          .run_function(() => io.Folder.open_to_edit("in/u").remove("{folder}/{lost.name}"))

        result = run_command("merge in h")
        expect result.exit_code == 0
          and result.stdout.starts_with("u/{shown}: already merged, removed\n")
        expect files_below("in") == [] and snapshot("h") == before
      }
    }
  })
}
