// Puts a log's generations in order, oldest first. Each goes by its number, which is its position
// in the list of them all.
import graph
import ./generations { Generation, Link }

// Returns the sets of generations that links hold together, as the visits first saw them.
fn stretches(all: [Generation]) -> List<List<Int>> {
  claim every number in 0..all.size {
    any stretch in result { stretch.has(number) }
  }

  var sets = graph.UnionFind.new()
  for number, generation in all {
    for link in generation.newer { _ = sets.union(number, link.to) }
  }

  labels = sets.labels(all.size)
  List.filled_by(all.size, number => number).group_by(number => labels[number]).values()
}

// Chooses what follows `last` where the links leave a choice: a file that was seen right after it,
// and of those a dead end, so that the history ends with its newest part. Of two that come before
// the same file, the one that's further from it goes first.
fn preference(all: [Generation], last: Int?, number: Int) -> (Int, Int, Int) {
  follows = last is some(to) and all[number].older.has(Link { to, distance: 1 })
  rank = if not follows { 2 } else if all[number].newer.is_empty() { 0 } else { 1 }
  distance_to_next = all[number].newer.map(link => link.distance).min() else 1
  (rank, -distance_to_next, number)
}

// Orders a stretch so that every link points forward, as far as the links allow it.
fn follow_links(all: [Generation], stretch: [Int]) -> List<Int> {
  claim every number in stretch { result.has(number) }

  var placed = Set<Int>(), last: Int? = none
  var ready = stretch.filter(number => all[number].older.is_empty())
  for earliest in stretch {
    while not placed.has(earliest) {
      // If nothing is ready, the links form a circle, which is cut at its earliest generation.
      next = ready.min_by(number => preference(all, last, number)) else earliest
      placed.add(next)
      last = next

      ready.retain(number => number != next)
      for link in all[next].newer {
        if not placed.has(link.to) and all[link.to].older.all(older => placed.has(older.to)) {
          ready.push_unique(link.to)
        }
      }
    }
  }

  placed.keys()
}

// A visit's last files, if they follow a skipped number and join nothing. Only that visit saw them,
// so they're the generations `first` to `last`.
data Tail { first: Int, last: Int }

// Returns the longest tail that ends with this generation.
fn tail_ending_at(all: [Generation], last: Int) -> Tail? {
  if not all[last].newer.is_empty() { return none }

  var tail: Tail? = none, number = last
  while all[number].members.size == 1 and all[number].older.first() is some(link) {
    if link.distance > 1 { tail = Tail { first: number, last } }
    number = link.to
  }

  tail
}

// Returns how many rotations each generation of a stretch comes after `start`. A skipped number may
// stand for no file, so it's only counted where consecutive numbers don't lead.
fn counts_from(all: [Generation], start: Int) -> Map<Int, Int> {
  var counts = Map<Int, Int>(), pending = Deque.of([(start, 0)])
  while pending.pop_front() is some((number, count)) {
    if counts.has(number) { continue }

    counts[number] = count
    steps =
      all[number].newer + all[number].older.map(link => Link { ..link, distance: -link.distance })
    for Link { to, distance } in steps {
      next = (Int(to), count + distance)
      if distance.abs() == 1 { pending.push_front(next) } else { pending.push_back(next) }
    }
  }

  counts
}

// Whether a generation that's in no tail goes before the tail that starts with `first`. A live file
// that several visits have goes by the last of them, so that the tail doesn't follow later lines.
fn goes_before_tail(all: [Generation], counts: Map<Int, Int>, number: Int, first: Int) -> Bool {
  if counts[number] != counts[first] { return counts[number] < counts[first] }

  not all[number].was_rotated()
    and all[number].members.all(found => found.series < all[first].members[0].series)
}

// No link leads on from a tail, so `order` may have it anywhere up to the end. Returns the stretch
// as far as its last tail, with each tail where its count says, and the rest as `order` has them.
fn up_to_last_tail(all: [Generation], order: [Int]) -> List<Int> {
  var tails = order.filter_map(number => tail_ending_at(all, number))
  if tails.is_empty() { return [] }

  counts = counts_from(all, order[0])
  tails.sort_by(tail => (counts[tail.first], all[tail.first].was_rotated(), tail.first))

  var placed = List<Int>()
  var rest = order.filter(number => not tails.any(tail => tail.first <= number <= tail.last))
  for Tail { first, last } in tails {
    // Where visits disagree about the counts, what one of them has before a file stays before it.
    var before = Set<Int>()
    for _, number in reverse rest {
      if goes_before_tail(all, counts, number, first)
          or all[number].newer.any(link => before.has(link.to)) {
        before.add(number)
      }
    }

    placed.append(before.keys().reversed())
    for number in first..=last { placed.push(number) }
    rest.retain(number => not before.has(number))
  }

  placed
}

// Returns the generations' numbers, oldest first.
pub fn put_in_order(all: [Generation]) -> List<Int> {
  claim every number in 0..all.size { result.has(number) }
  claim every j in 0..result.size {
    every i in 0..j { result[i] != result[j] }
  }

  var placed = Set<Int>()
  for stretch in stretches(all) {
    order = follow_links(all, stretch)
    placed.extend(up_to_last_tail(all, order))
    placed.extend(order)
  }

  placed.keys()
}
