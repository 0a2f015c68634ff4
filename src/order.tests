// Draws visits that miss files and have spoiled ones, and checks the order of the pieces against
// README.md's rule. The counts come from the generations that the files were drawn from.
import random
import ./history { Contents, History }
import ./logs
import ./samples { admit, lines, name_at }

// A file of the visit v0, v1 and so on. If it's spoiled, no other file has its lines.
data DrawnFile { visit: Int, age: Int, generation: Int, is_spoiled: Bool }

// A visit's name says nothing about when it was made. With `has_holes`, the unit may leave a number
// unused, so that visits disagree about how far apart two files are.
fn draw_files(edit rng: random.Rng, has_holes: Bool) -> List<DrawnFile> {
  var files = List<DrawnFile>()
  for visit in 0..rng.between(2, 6) {
    var age = 0
    live = rng.between(2, 7)
    for generation in reverse max(live - 5, 0)..=live {
      if rng.below(4) > 0 {
        is_spoiled = rng.below(if age < 2 { 2 } else { 8 }) == 0
        files.push(DrawnFile { visit, age, generation, is_spoiled })
      }

      age += if has_holes and rng.below(4) == 0 { rng.between(2, 4) } else { 1 }
    }
  }

  files
}

// Returns the files in each of the log's pieces, once the visits have arrived in some order.
fn pieces_of(files: [DrawnFile], edit rng: random.Rng) -> List<List<DrawnFile>> {
  var visits = files.group_by(file => file.visit).values(), history = History {}
  rng.shuffle(edit visits)
  for own in visits {
    var contents = Contents {}
    for DrawnFile { visit, age, generation, is_spoiled } in own {
      text = lines(if is_spoiled { "v{visit} {age}" } else { "g{generation}" }, 4)
      contents.files[name_at(age)] = text.into_bytes()
    }

    _ = admit(edit history, "v{own[0].visit}", contents)
  }

  found = logs.find(edit history)
  log = found.by_name.get("p.log") else return []
  log.pieces(history.pool).map(piece => {
    piece.members.flat_map(one => visits[one.visit].filter(file => file.age == one.age))
  })
}

fn position(pieces: [List<DrawnFile>], file: DrawnFile) -> Int {
  pieces.find_where(piece => piece.has(file)) else panic("every file is in a piece")
}

// Returns a visit's last files that follow a skipped number and join nothing, oldest first.
fn last_files_of(pieces: [List<DrawnFile>], visit: Int) -> List<DrawnFile> {
  own = pieces
    .flat_map(piece => piece)
    .filter(file => file.visit == visit)
    .sorted_by(file => -file.age)
  for at in 1..own.size {
    if own[at - 1].age > own[at].age + 1 and own[at..].all(file => pieces.has([file])) {
      return copy own[at..]
    }
  }

  []
}

// Returns the visits that joins tie to this one. Only their files can be counted from its own.
fn visits_tied_to(pieces: [List<DrawnFile>], visit: Int) -> Set<Int> {
  var tied = Set.of([visit])
  for _ in pieces {
    for piece in pieces {
      if piece.any(file => tied.has(file.visit)) { tied.extend(piece.map(file => file.visit)) }
    }
  }

  tied
}

// Whether the last files that start with `first` go before a piece that isn't among any visit's.
// `firsts` has the first of each visit's last files.
fn should_come_first(first: DrawnFile, piece: [DrawnFile], firsts: [DrawnFile]) -> Bool {
  if first.generation != piece[0].generation { return first.generation < piece[0].generation }
  if piece.any(file => file.age > 0) { return true }

  // Those that start with a rotated file follow those that start with a live one, and so whatever
  // those follow.
  follows = firsts.filter(other => {
    other == first or (other.generation == first.generation and other.age == 0 and first.age > 0)
  })

  piece.any(file => follows.all(other => other.visit < file.visit))
}

test "last files that follow a skip and join nothing go by their count, however the visits arrive" (
  seed: u64,
) {
  var rng = random.new(seed)
  for _ in 0..20 {
    files = draw_files(edit rng, has_holes: false)
    pieces = pieces_of(files, edit rng)
    expect pieces_of(files, edit rng) == pieces

    for visit, _ in files.group_by(file => file.visit) {
      run = last_files_of(pieces, visit)
      first = run.first() else continue
      start = position(pieces, first)
      expect pieces[start..].first_items(run.size) == run.map(file => List.filled(1, file))

      tied = visits_tied_to(pieces, visit)
      runs = tied.keys().map(other => last_files_of(pieces, other))
      firsts = runs.filter_map(other => other.first())
      for other in firsts {
        expect (start < position(pieces, other))
          == ((first.generation, first.age > 0, visit)
            < (other.generation, other.age > 0, other.visit))
      }

      for at, piece in pieces {
        if tied.has(piece[0].visit) and not runs.any(other => other.has(piece[0])) {
          expect (start < at) == should_come_first(first, piece, firsts)
        }
      }
    }
  }
}

test "a visit's own files stay in order, even if the visits disagree about the counts" (seed: u64) {
  var rng = random.new(seed)
  for _ in 0..20 {
    files = draw_files(edit rng, has_holes: true)
    pieces = pieces_of(files, edit rng)
    expect pieces_of(files, edit rng) == pieces
    for _, own in files.group_by(file => file.visit) {
      expect own.reversed().map(file => position(pieces, file)).is_sorted()
    }
  }
}
