// Puts a log's generations in order, oldest first. Each goes by its number, which is its position
// in the list of them all.
import graph
import ./generations { Generation, Link }

// Returns the sets of generations that links hold together, as the visits first saw them.
fn stretches(all: [Generation]) -> List<List<Int>> {
  claim every number in 0..all.size {
    any stretch in result { stretch.has(number) }
  }

  var sets = graph.UnionFind.new()
  for number, generation in all {
    for link in generation.newer { _ = sets.union(number, link.to) }
  }

  labels = sets.labels(all.size)
  List.filled_by(all.size, number => number).group_by(number => labels[number]).values()
}

// Chooses what follows `last` where the links leave a choice: a file that was seen right after it,
// and of those a dead end, so that the history ends with its newest part. Of two that come before
// the same file, the one that's further from it goes first.
fn preference(all: [Generation], last: Int?, number: Int) -> (Int, Int, Int) {
  follows = last is some(to) and all[number].older.has(Link { to, distance: 1 })
  rank = if not follows { 2 } else if all[number].newer.is_empty() { 0 } else { 1 }
  distance_to_next = all[number].newer.map(link => link.distance).min() else 1
  (rank, -distance_to_next, number)
}

// Orders a stretch so that every link points forward, as far as the links allow it.
fn follow_links(all: [Generation], stretch: [Int]) -> List<Int> {
  claim every number in stretch { result.has(number) }

  var placed = Set<Int>(), last: Int? = none
  var ready = stretch.filter(number => all[number].older.is_empty())
  for earliest in stretch {
    while not placed.has(earliest) {
      // If nothing is ready, the links form a circle, which is cut at its earliest generation.
      next = ready.min_by(number => preference(all, last, number)) else earliest
      placed.add(next)
      last = next

      ready.retain(number => number != next)
      for link in all[next].newer {
        if not placed.has(link.to) and all[link.to].older.all(older => placed.has(older.to)) {
          ready.push_unique(link.to)
        }
      }
    }
  }

  placed.keys()
}

// A visit's last files, if they follow a skipped number and join nothing. Only that visit saw them,
// so they're the generations `first` to `last`.
data LastFiles { first: Int, last: Int }

fn LastFiles.has(self, number: Int) -> Bool { @first <= number <= @last }

fn LastFiles.numbers(self) -> List<Int> {
  claim every number in @first..=@last { result.has(number) }

  List.filled_by(@last - @first + 1, at => @first + at)
}

// Returns the longest run of such files that ends with this generation.
fn last_files_ending_at(all: [Generation], last: Int) -> LastFiles? {
  if not all[last].newer.is_empty() { return none }

  var run: LastFiles? = none, number = last
  while all[number].members.size == 1 and all[number].older.first() is some(link) {
    if link.distance > 1 { run = LastFiles { first: number, last } }
    number = link.to
  }

  run
}

// Returns how many rotations each generation of a stretch comes after `start`. A skipped number may
// stand for no file, so it's only counted where consecutive numbers don't lead.
fn counts_from(all: [Generation], start: Int) -> Map<Int, Int> {
  var counts = Map<Int, Int>(), pending = Deque.of([(start, 0)])
  while pending.pop_front() is some((number, count)) {
    if counts.has(number) { continue }

    counts[number] = count
    steps =
      all[number].newer + all[number].older.map(link => Link { ..link, distance: -link.distance })
    for Link { to, distance } in steps {
      next = (Int(to), count + distance)
      if distance.abs() == 1 { pending.push_front(next) } else { pending.push_back(next) }
    }
  }

  counts
}

// Whether some other generation goes before the last files that start with `first`. A live file
// that several visits have goes by the last of them, so that those files don't follow later lines.
fn goes_before(all: [Generation], counts: Map<Int, Int>, number: Int, first: Int) -> Bool {
  if counts[number] != counts[first] { return counts[number] < counts[first] }

  not all[number].was_rotated()
    and all[number].members.all(found => found.series < all[first].members[0].series)
}

// Returns those of `rest` that come before the last files that start with `first`, newest first.
// Where visits disagree about the counts, what one of them has before a file stays before it.
fn all_before(all: [Generation], counts: Map<Int, Int>, rest: [Int], first: Int) -> Set<Int> {
  var before = Set<Int>()
  for _, number in reverse rest {
    if goes_before(all, counts, number, first)
        or all[number].newer.any(link => before.has(link.to)) {
      before.add(number)
    }
  }

  before
}

// No link leads on from a visit's last files, so `order` may have them anywhere up to the end.
// Returns the whole stretch, with those where their count says, and the rest as `order` has them.
fn place_last_files(all: [Generation], take order: List<Int>) -> List<Int> {
  claim every number in old order { result.has(number) }

  var runs = order.filter_map(number => last_files_ending_at(all, number))
  if runs.is_empty() { return order }

  counts = counts_from(all, order[0])
  runs.sort_by(run => (counts[run.first], all[run.first].was_rotated(), run.first))

  var placed = List<Int>()
  var rest = order.filter(number => not runs.any(run => run.has(number)))
  spec others = rest

  for at, run in runs {
    invariant every number in others { placed.has(number) or rest.has(number) }
    invariant every i in 0..at {
      every number in runs[i].first..=runs[i].last { placed.has(number) }
    }

    before = all_before(all, counts, rest, run.first)
    placed.append(before.keys().reversed())
    placed.append(run.numbers())
    rest.retain(number => not before.has(number))
  }

  prove every number in order { placed.has(number) or rest.has(number) }
  placed + rest
}

// Returns the generations' numbers, oldest first.
pub fn put_in_order(all: [Generation]) -> List<Int> {
  claim every number in 0..all.size { result.has(number) }
  claim every j in 0..result.size {
    every i in 0..j { result[i] != result[j] }
  }

  // No number comes twice, so the set drops nothing. It just makes the second claim easy to prove.
  var placed = Set<Int>()
  for stretch in stretches(all) {
    placed.extend(place_last_files(all, follow_links(all, stretch)))
  }

  placed.keys()
}
