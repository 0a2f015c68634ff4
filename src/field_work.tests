// Takes the simulated unit's visits through the real main, as named files on a disk.
import gzip
import random
import server/scenarios { main_host, run_command, write_file }
import ./copies { LogCopy }
import ./machine { files_below, on_machine, printed, snapshot }
import ./plain_text { expected_text, whole_lines_of }
import ./timeline
import ./unit_model { expect_true_history, long_life, unit_after }

// How a unit names its rotated files.
type Style = number_last | number_inside | from_zero | compressed

// Returns a copy's path in its visit, and the bytes of that file.
fn file_of(found: LogCopy, style: Style) -> (Text, List<u8>) {
  LogCopy { visit, age, text, .. } = found

  // Some technicians copy the log folder, and others what's in it.
  folder = if visit % 2 == 0 { "" } else { "log/" }
  match style {
    _ if age == 0 => ("{folder}p.log", copy text)
    :number_inside => ("{folder}p.{age}.log", copy text)
    :from_zero => ("{folder}p.log.{age - 1}", copy text)
    :compressed if age > 1 => ("{folder}p.log.{age}.gz", gzip.compress(text))
    :compressed | :number_last => ("{folder}p.log.{age}", copy text)
  }
}

// The visits reach the office in any order and in several batches, and their files have any times.
fn deliver_and_merge(all: [LogCopy], style: Style, edit rng: random.Rng) {
  var visits = all.group_by(found => found.visit).values()
  rng.shuffle(edit visits)
  for at, files in visits {
    for found in files {
      nanoseconds = rng.below(4_000_000_000) * 1_000_000_000
      main_host().edit_disk((edit disk) => disk.time = nanoseconds)
      (path, bytes) = file_of(found, style)
      write_file("in/u/v{found.visit}/{path}", bytes)
    }

    if at == visits.size - 1 or rng.below(3) == 0 {
      expect run_command("merge in h").exit_code == 0
    }
  }
}

// Returns the name and the bytes of each file that the log's history should have.
fn expected_files(all: [LogCopy]) -> List<(Text, List<u8>)> {
  var files = List<(Text, List<u8>)>(), is_in_a_line = false
  for piece in timeline.arrange(all.filter(found => found.age > 0 or not found.text.is_empty())) {
    if piece.gap_before is some(gap) {
      mark = concat([if is_in_a_line { "\n" } else { "" }, "--- GAP: {gap.reason} ---\n"])
      files.push(("{(files.size + 1).zero_pad(6)}.gap", mark))
    }

    files.push(("{(files.size + 1).zero_pad(6)}.log", copy piece.longest.text))
    is_in_a_line = not piece.longest.text.ends_with("\n")
  }

  files
}

test "the saved history is the true one, and gives every visit back" (seed: u64) with scenarios {
  set_time_limit(120s)
  var rng = random.new(seed)
  style = Style.all[rng.below(Style.all.size)]

  // The first visit has p.log.0, if the unit makes one. Nothing else would show that it does.
  life = [unit_model.Step.rotation, :visit] + long_life(rng.next(), 30)
  unit = unit_after(life, rng.below(5), 24h * rng.between(-1, 1))
  if not unit.has_lookalikes() { expect_true_history(unit) }

  all = unit.copies()
  on_machine(() => {
    // A test only sees a linked file under one of its names, so test/run.sh tries equal pieces.
    main_host().edit_disk((edit disk) => disk.supports_links = false)
    deliver_and_merge(all, style, edit rng)
    expect snapshot("h/u/logs/p.log").files == Map.of_pairs(expected_files(all))
    expect files_below("in") == []

    for visit, files in all.group_by(found => found.visit) {
      expect run_command("restore h u v{visit} out{visit}").exit_code == 0
      expect snapshot("out{visit}").files == Map.of(files, found => file_of(found, style))
    }
  })
}

test "the saved history reads as the rules say, and divides at any visit" (seed: u64)
    with scenarios {
  set_time_limit(120s)
  var rng = random.new(seed)
  style = Style.all[rng.below(Style.all.size)]

  // The first visit finds only empty files, so it has no mark.
  emptied = List.filled(3, unit_model.Step.power_cut)
  start = emptied + [:rotation] + emptied + [:visit, :rotation, :visit]
  life = start + long_life(rng.next(), 15) + [:visit, :power_cut]
  unit = unit_after(life + long_life(rng.next(), 10), 4)
  all = unit.copies()
  whole = expected_text(timeline.arrange(all.filter(one => one.age > 0 or not one.text.is_empty())))

  on_machine(() => {
    deliver_and_merge(all, style, edit rng)
    before = snapshot("h")
    expect run_command("read h u p.log") == printed(whole)

    for visit, files in all.group_by(found => found.visit) {
      (until, after) = (
        run_command("read h u p.log --until v{visit}"),
        run_command("read h u p.log --after v{visit}"),
      )
      had = files.flat_map(found => whole_lines_of(found.text))
      if had.is_empty() {
        expect until.exit_code == 2 and after.exit_code == 2
        continue
      }

      expect until.stdout + after.stdout == whole
      expect until.stdout.ends_with("--- VISIT: v{visit} ---\n")

      // Each line is there at least as often as one of the visit's files had it.
      shown = whole_lines_of(until.stdout)
      for lines in files.map(found => whole_lines_of(found.text)) {
        for line in Set.of(lines) {
          expect shown.count(one => one == line) >= lines.count(one => one == line)
        }
      }
    }

    expect snapshot("h") == before
  })
}
