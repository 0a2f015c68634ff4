// Puts a log's generations in order, and finds the gaps between them.
part proofs/timeline

import graph
import ./copies { LogCopy, copies_differ, is_in_order }
import ./generations

// Why one piece can't be shown to run straight into the next.
pub table Gap  | reason: Str {
  unjoined     | "no visit has both pieces, so lines may be missing or doubled, and the order is a guess"
  file_missing | "a visit's numbers skip here, and no visit has the files between"
  end_missing  | "the piece before was copied in use, and nobody collected its end"
  disagreement | "two visits have different contents for one file, so both are kept"
  disputed     | "the visits contradict each other about where the next piece belongs"
  cut_short    | "the piece before stops in the middle of a line, so its end may be missing"
}

// The line that stands for a gap, in a unit's tree and in what `read` prints.
pub fn gap_line(reason: Str) -> Text { "--- GAP: {reason} ---\n" }

// One generation. `members` are its copies, and `longest` is one of them.
pub data Piece { longest: LogCopy, members: List<LogCopy>, gap_before: Gap? }

// Some visit has the generation `to` as the next file, `distance` numbers away.
data Link { to: Size, distance: Int }

type Generation { longest: Size, members: List<LogCopy>, older: List<Link>, newer: List<Link> }

// Lists the generations as the visits first saw them.
fn linked_generations(copies: [LogCopy], grouping: [Size]) -> List<Generation> {
  require grouping.size == copies.size
  claim follows_grouping(result, copies, grouping, copies.size)

  var all = List<Generation>(), numbers = Map<Int, Size>(), previous: Size = 0
  for at, longest in grouping {
    invariant follows_grouping(all, copies, grouping, at)
    invariant every number, generation in all { numbers.get(generation.longest) == number }
    invariant every key, number in numbers { number < all.size and all[number].longest == key }

    number = numbers.get_or_insert(longest, all.size)
    if number == all.size {
      all.push(Generation { longest, members: [], older: [], newer: [] })
    }

    all[number].members.push(copies[at])

    if at > 0 and copies[at - 1].series == copies[at].series {
      distance = copies[at - 1].age - copies[at].age
      all[previous].newer.push_unique(Link { to: number, distance })
      all[number].older.push_unique(Link { to: previous, distance })
    }

    previous = number
  }

  all
}

// Returns the sets of generations that links hold together, as the visits first saw them.
fn stretches(all: [Generation]) -> List<List<Int>> {
  claim every number in 0..all.size {
    any stretch in result { stretch.has(number) }
  }

  var sets = graph.UnionFind.new()
  for number, generation in all {
    for link in generation.newer { _ = sets.union(number, link.to) }
  }

  labels = sets.labels(all.size)
  List.filled_by(all.size, number => number).group_by(number => labels[number]).values()
}

// Chooses what follows `last` where the links leave a choice: a file that was seen right after it,
// and of those a dead end, so that the history ends with its newest part. Of two that come before
// the same file, the one that's further from it goes first.
fn preference(all: [Generation], last: Int?, number: Int) -> (Int, Int, Int) {
  follows = last is some(to) and all[number].older.has(Link { to, distance: 1 })
  rank = if not follows { 2 } else if all[number].newer.is_empty() { 0 } else { 1 }
  distance_to_next = all[number].newer.map(link => link.distance).min() else 1
  (rank, -distance_to_next, number)
}

// Orders a stretch so that every link points forward, as far as the links allow it.
fn follow_links(all: [Generation], stretch: [Int]) -> List<Int> {
  claim every number in stretch { result.has(number) }

  var placed = Set<Int>(), last: Int? = none
  var ready = stretch.filter(number => all[number].older.is_empty())
  for earliest in stretch {
    while not placed.has(earliest) {
      // If nothing is ready, the links form a circle, which is cut at its earliest generation.
      next = ready.min_by(number => preference(all, last, number)) else earliest
      placed.add(next)
      last = next

      ready.retain(number => number != next)
      for link in all[next].newer {
        if not placed.has(link.to) and all[link.to].older.all(older => placed.has(older.to)) {
          ready.push_unique(link.to)
        }
      }
    }
  }

  placed.keys()
}

// A visit's last files, if they follow a skipped number and join nothing. Only that visit saw them,
// so they're the generations `first` to `last`.
data Tail { first: Int, last: Int }

// Returns the longest tail that ends with this generation.
fn tail_ending_at(all: [Generation], last: Int) -> Tail? {
  if not all[last].newer.is_empty() { return none }

  var tail: Tail? = none, number = last
  while all[number].members.size == 1 and all[number].older.first() is some(link) {
    if link.distance > 1 { tail = Tail { first: number, last } }
    number = link.to
  }

  tail
}

// Returns how many rotations each generation of a stretch comes after `start`. A skipped number may
// stand for no file, so it's only counted where consecutive numbers don't lead.
fn counts_from(all: [Generation], start: Int) -> Map<Int, Int> {
  var counts = Map<Int, Int>(), pending = Deque.of([(start, 0)])
  while pending.pop_front() is some((number, count)) {
    if counts.has(number) { continue }

    counts[number] = count
    steps =
      all[number].newer + all[number].older.map(link => Link { ..link, distance: -link.distance })
    for Link { to, distance } in steps {
      next = (Int(to), count + distance)
      if distance.abs() == 1 { pending.push_front(next) } else { pending.push_back(next) }
    }
  }

  counts
}

fn Generation.was_rotated(self) -> Bool { @members.any(found => found.age > 0) }

// Whether a generation that's in no tail goes before the tail that starts with `first`. A live file
// that several visits have goes by the last of them, so that the tail doesn't follow later lines.
fn goes_before_tail(all: [Generation], counts: Map<Int, Int>, number: Int, first: Int) -> Bool {
  if counts[number] != counts[first] { return counts[number] < counts[first] }

  not all[number].was_rotated()
    and all[number].members.all(found => found.series < all[first].members[0].series)
}

// No link leads on from a tail, so `order` may have it anywhere up to the end. Returns the stretch
// as far as its last tail, with each tail where its count says, and the rest as `order` has them.
fn up_to_last_tail(all: [Generation], order: [Int]) -> List<Int> {
  var tails = order.filter_map(number => tail_ending_at(all, number))
  if tails.is_empty() { return [] }

  counts = counts_from(all, order[0])
  tails.sort_by(tail => (counts[tail.first], all[tail.first].was_rotated(), tail.first))

  var placed = List<Int>()
  var rest = order.filter(number => not tails.any(tail => tail.first <= number <= tail.last))
  for Tail { first, last } in tails {
    // Where visits disagree about the counts, what one of them has before a file stays before it.
    var before = Set<Int>()
    for _, number in reverse rest {
      if goes_before_tail(all, counts, number, first)
          or all[number].newer.any(link => before.has(link.to)) {
        before.add(number)
      }
    }

    placed.append(before.keys().reversed())
    for number in first..=last { placed.push(number) }
    rest.retain(number => not before.has(number))
  }

  placed
}

// Returns the generations' numbers, oldest first.
fn put_in_order(all: [Generation]) -> List<Int> {
  claim every number in 0..all.size { result.has(number) }
  claim every j in 0..result.size {
    every i in 0..j { result[i] != result[j] }
  }

  var placed = Set<Int>()
  for stretch in stretches(all) {
    order = follow_links(all, stretch)
    placed.extend(up_to_last_tail(all, order))
    placed.extend(order)
  }

  placed.keys()
}

// Nothing is missing between two generations if one visit has them under consecutive numbers, and
// the older has a copy that was made after the unit had finished with it, which doesn't stop in the
// middle of a line, and which no other copy is longer than.
spec fn runs_into(older: [LogCopy], newer: [LogCopy]) -> Bool {
  (any a in older {
    any b in newer { a.series == b.series and a.age == b.age + 1 }
  })
    and any a in older {
      a.age > 0
        and (a.text.size == 0 or a.text[a.text.size - 1] == '\n')
        and every b in older { b.text.size <= a.text.size }
    }
}

fn were_seen_apart(older: [LogCopy], newer: [LogCopy], by: fn(Int) -> Bool) -> Bool {
  older.any(a => newer.any(b => a.series == b.series and by(a.age - b.age)))
}

// Returns why the end of a generation may be missing, or none if some visit copied all of it.
fn gap_at_end(members: [LogCopy]) -> Gap? {
  finished = members.filter(a => a.age > 0 and members.all(b => b.text.size <= a.text.size))
  if finished.is_empty() { return :end_missing }
  if finished.any(a => a.text.is_empty() or a.text.ends_with("\n")) { none } else { :cut_short }
}

fn share_a_neighbor(first: [Link], second: [Link]) -> Bool {
  first.any(link => link.distance == 1 and second.has(link))
}

fn gap_between(first: Generation, second: Generation) -> Gap? {
  claim (result is none) == runs_into(first.members, second.members)

  if were_seen_apart(first.members, second.members, distance => distance == 1) {
    gap_at_end(first.members)
  } else if were_seen_apart(first.members, second.members, distance => distance > 1) {
    :file_missing
  } else if share_a_neighbor(first.older, second.older)
      or share_a_neighbor(first.newer, second.newer) {
    :disagreement
  } else {
    :unjoined
  }
}

// A piece is one of its copies, and starts with each of the others.
spec fn keeps_its_copies(copies: [LogCopy], longest: LogCopy, members: [LogCopy]) -> Bool {
  members.has(longest)
    and every found in members { copies.has(found) and longest.text.starts_with(found.text) }
}

// A piece never has two files of one visit, or copies that the evidence doesn't join.
spec fn is_one_generation(copies: [LogCopy], members: [LogCopy]) -> Bool {
  every j in 0..copies.size {
    every i in 0..j {
      if members.has(copies[i]) and members.has(copies[j]) {
        copies[i].visit != copies[j].visit and every truth: List<Int> {
          if generations.bears_out_evidence(copies, truth) { truth[i] == truth[j] }
        }
      }
    }
  }
}

// Returns the log's history, oldest piece first.
pub fn arrange(copies: [LogCopy]) -> List<Piece> {
  require is_in_order(copies)

  // Each copy is in exactly one piece.
  claim every found in copies {
    any piece in result { piece.members.has(found) }
  }

  claim every j in 0..result.size {
    every i in 0..j {
      every found in result[i].members { not result[j].members.has(found) }
    }
  }

  claim every piece in result { keeps_its_copies(copies, piece.longest, piece.members) }
  claim every piece in result { is_one_generation(copies, piece.members) }

  // Wherever something may be missing between two pieces, there's a gap.
  claim every i in 1..result.size {
    result[i].gap_before is not none or runs_into(result[i - 1].members, result[i].members)
  }

  grouping = generations.group(copies)
  all = linked_generations(copies, grouping)
  order = put_in_order(all)
  proof copies_differ(copies)
  prove every generation in all {
    every i in 0..copies.size {
      generation.members.has(copies[i]) == (grouping[i] == generation.longest)
    }
  }

  var pieces = List<Piece>(), placed = Set<Int>()
  for at, number in order {
    invariant pieces.size == at and every i in 0..at {
      all.get(order[i]) is some(generation)
        and pieces[i].members == generation.members
        and copies.get(generation.longest) == pieces[i].longest
    }

    Generation { longest, members, newer, .. } = all[number]
    proof makes_a_piece(all, copies, grouping, number)
    gap_before: Gap? = if at == 0 {
      none
    } else if newer.any(link => placed.has(link.to)) {
      :disputed
    } else {
      gap_between(all[order[at - 1]], all[number])
    }

    pieces.push(Piece { longest: copies[longest], members, gap_before })
    placed.add(number)
  }

  pieces
}
