import random
import server/scenarios { CommandResult, run_command }
import ./history { Contents, History }
import ./logs
import ./machine { after_merging, printed }
import ./samples { a, admit, b, c, d, gap_mark, lines, name_at, seq, timeline_of, visit_mark }
import ./timeline { Gap }

test "overlaps order the generations, whatever the visits are called" {
  visits: List<List<Text>> = [[a, lines("b", 5)], [b, lines("c", 5)], [c, d]]
  expect timeline_of(visits) == [a, b, c, d]
  expect timeline_of(visits.reversed()) == [a, b, c, d]
}

test "stretches that don't overlap go by the visits' names, and each stays in one part" {
  expect timeline_of([[a, b], [c, d]]) == [a, b, "unjoined", c, d]
  expect timeline_of([[a, b], [d], [b, c]]) == [a, b, c, "unjoined", d]
}

test "last files after a skip stay together, where the first one's number puts them" {
  expect timeline_of([[a, "-", "x\n", "-", "y\n"], [a, b], [b, c, d]])
    == [a, b, "unjoined", "x\n", "file_missing", "y\n", "unjoined", c, d]
  expect timeline_of([[a, "-", "-", "x\n"], [a, "-", "y\n"]])
    == [a, "file_missing", "y\n", "unjoined", "x\n"]
}

// README.md gives this as a limit of `read --after`.
test "a later visit's last files all come first, if they start sooner" {
  expect timeline_of([[a, "-", "-", "x\n"], [a, "-", "y\n", "z\n", "w\n"]])
    == [a, "file_missing", "y\n", "z\n", "w\n", "unjoined", "x\n"]
}

test "at the same count they go before a rotated file, and otherwise by the visits' names" {
  skips: List<Text> = [a, "-", "x\n"]
  expect timeline_of([[a, b, c, d], skips]) == [a, b, "unjoined", "x\n", "unjoined", c, d]
  expect timeline_of([[a, b, c], skips]) == [a, b, c, "unjoined", "x\n"]
  expect timeline_of([skips, [a, b, c]]) == [a, b, "unjoined", "x\n", "unjoined", c]
  expect timeline_of([[a, b, c], skips, [a, b, c]]) == [a, b, "unjoined", "x\n", "unjoined", c]
}

test "a live file after a damaged or missing one doesn't hide a later visit's lines"
    with scenarios {
  files: List<(Text, Text)> = [
    ("u/v1/p.log.2", seq(1, 4)),
    ("u/v1/p.log.1.gz", "cut\n"),
    ("u/v1/p.log", seq(9, 10)),
    ("u/v2/p.log.3", seq(1, 4)),
    ("u/v2/p.log.2", seq(5, 8)),
    ("u/v2/p.log.1", seq(9, 12)),
    ("u/v2/p.log", seq(13, 16)),
    ("w/v1/p.log.2", seq(1, 4)),
    ("w/v1/p.log", seq(9, 10)),
    ("w/v2/p.log.2", seq(1, 4)),
    ("w/v2/p.log.1", seq(5, 8)),
    ("w/v2/p.log", seq(9, 11)),
  ]

  after_merging(files, () => {
    unjoined = gap_mark(:unjoined)
    until = seq(1, 8) + unjoined + seq(9, 10) + visit_mark("v1")
    after = unjoined + seq(9, 16) + visit_mark("v2")
    stderr = "u: v1/p.log.1.gz can't be unpacked, so its lines may be missing\n"
    expect run_command("read h u p.log --after v1") == CommandResult { stdout: after, stderr }
    expect run_command("read h u p.log") == CommandResult { stdout: until + after, stderr }
    expect run_command("read h w p.log")
      == printed(until + unjoined + seq(9, 11) + visit_mark("v2"))

    expect run_command("status h").stdout == """
      u/v1: 3 files
      u/v2: 4 files
      u: p.log has 5 pieces, 44 bytes and 2 gaps
        logs/p.log/000003.gap: {Gap.unjoined.reason}
        logs/p.log/000005.gap: {Gap.unjoined.reason}
      {stderr}w/v1: 2 files
      w/v2: 3 files
      w: p.log has 4 pieces, 29 bytes and 2 gaps
        logs/p.log/000003.gap: {Gap.unjoined.reason}
        logs/p.log/000005.gap: {Gap.unjoined.reason}

      """
  })
}

// The rest of these tests draw visits that miss files and have spoiled ones, and check the order
// against README.md's rule. The counts come from the generations that the files were drawn from.

// A file of the visit v0, v1 and so on. If it's spoiled, no other file has its lines.
data DrawnFile { visit: Int, age: Int, generation: Int, is_spoiled: Bool }

// A visit's name says nothing about when it was made. With `has_holes`, the unit may leave a number
// unused, so that visits disagree about how far apart two files are.
fn draw_files(edit rng: random.Rng, has_holes: Bool) -> List<DrawnFile> {
  var files = List<DrawnFile>()
  for visit in 0..rng.between(2, 6) {
    var age = 0
    live = rng.between(2, 7)
    for generation in reverse max(live - 5, 0)..=live {
      if rng.below(4) > 0 {
        is_spoiled = rng.below(if age < 2 { 2 } else { 8 }) == 0
        files.push(DrawnFile { visit, age, generation, is_spoiled })
      }

      age += if has_holes and rng.below(4) == 0 { rng.between(2, 4) } else { 1 }
    }
  }

  files
}

// Returns the files in each of the log's pieces, once the visits have arrived in some order.
fn pieces_of(files: [DrawnFile], edit rng: random.Rng) -> List<List<DrawnFile>> {
  var visits = files.group_by(file => file.visit).values(), history = History {}
  rng.shuffle(edit visits)
  for own in visits {
    var contents = Contents {}
    for DrawnFile { visit, age, generation, is_spoiled } in own {
      text = lines(if is_spoiled { "v{visit} {age}" } else { "g{generation}" }, 4)
      contents.files[name_at(age)] = text.into_bytes()
    }

    _ = admit(edit history, "v{own[0].visit}", contents)
  }

  found = logs.find(edit history)
  log = found.by_name.get("p.log") else return []
  log.pieces(history.pool).map(piece => {
    piece.members.flat_map(one => visits[one.visit].filter(file => file.age == one.age))
  })
}

fn position(pieces: [List<DrawnFile>], file: DrawnFile) -> Int {
  pieces.find_where(piece => piece.has(file)) else panic("every file is in a piece")
}

// Returns a visit's last files that follow a skipped number and join nothing, oldest first.
fn last_files_of(pieces: [List<DrawnFile>], visit: Int) -> List<DrawnFile> {
  own = pieces
    .flat_map(piece => piece)
    .filter(file => file.visit == visit)
    .sorted_by(file => -file.age)
  for at in 1..own.size {
    if own[at - 1].age > own[at].age + 1 and own[at..].all(file => pieces.has([file])) {
      return copy own[at..]
    }
  }

  []
}

// Returns the visits that joins tie to this one. Only their files can be counted from its own.
fn visits_tied_to(pieces: [List<DrawnFile>], visit: Int) -> Set<Int> {
  var tied = Set.of([visit])
  for _ in pieces {
    for piece in pieces {
      if piece.any(file => tied.has(file.visit)) { tied.extend(piece.map(file => file.visit)) }
    }
  }

  tied
}

// Whether the last files that start with `first` go before a piece that isn't among any visit's.
// `firsts` has the first of each visit's last files.
fn should_come_first(first: DrawnFile, piece: [DrawnFile], firsts: [DrawnFile]) -> Bool {
  if first.generation != piece[0].generation { return first.generation < piece[0].generation }
  if piece.any(file => file.age > 0) { return true }

  // Those that start with a rotated file follow those that start with a live one, and so whatever
  // those follow.
  follows = firsts.filter(other => {
    other == first or (other.generation == first.generation and other.age == 0 and first.age > 0)
  })

  piece.any(file => follows.all(other => other.visit < file.visit))
}

test "last files that follow a skip and join nothing go by their count, however the visits arrive" (
  seed: u64,
) {
  var rng = random.new(seed)
  for _ in 0..20 {
    files = draw_files(edit rng, has_holes: false)
    pieces = pieces_of(files, edit rng)
    expect pieces_of(files, edit rng) == pieces

    for visit, _ in files.group_by(file => file.visit) {
      run = last_files_of(pieces, visit)
      first = run.first() else continue
      start = position(pieces, first)
      expect pieces[start..].first_items(run.size) == run.map(file => List.filled(1, file))

      tied = visits_tied_to(pieces, visit)
      runs = tied.keys().map(other => last_files_of(pieces, other))
      firsts = runs.filter_map(other => other.first())
      for other in firsts {
        expect (start < position(pieces, other))
          == ((first.generation, first.age > 0, visit)
            < (other.generation, other.age > 0, other.visit))
      }

      for at, piece in pieces {
        if tied.has(piece[0].visit) and not runs.any(other => other.has(piece[0])) {
          expect (start < at) == should_come_first(first, piece, firsts)
        }
      }
    }
  }
}

test "a visit's own files stay in order, even if the visits disagree about the counts" (seed: u64) {
  var rng = random.new(seed)
  for _ in 0..20 {
    files = draw_files(edit rng, has_holes: true)
    pieces = pieces_of(files, edit rng)
    expect pieces_of(files, edit rng) == pieces
    for _, own in files.group_by(file => file.visit) {
      expect own.reversed().map(file => position(pieces, file)).is_sorted()
    }
  }
}
