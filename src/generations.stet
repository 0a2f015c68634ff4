// Groups the copies of a log by generation, and links those that a visit had side by side.
import ./copies { LogCopy, is_in_order }
import ./overlap

// A grouping gives, for each copy, the position of the copy that stands for it in the history.
spec fn is_sound(copies: [LogCopy], longest: [Size]) -> Bool {
  longest.size == copies.size
    and every i in 0..copies.size { longest[i] < copies.size }
    and every i in 0..copies.size { longest[longest[i]] == longest[i] }
    // No copy loses a byte.
    and every i in 0..copies.size { copies[longest[i]].text.starts_with(copies[i].text) }
    // Two files of one visit are never folded into one, however alike they are.
    and every i in 0..copies.size {
      every j in 0..copies.size {
        if i != j and longest[i] == longest[j] { copies[i].visit != copies[j].visit }
      }
    }
}

// Below, `truth` stands for what really happened. It gives each copy the number of the generation
// that it came from.

// Whether `a` and `b` have one generation under the very next number, on the same side. A skipped
// number may stand for a file that's missing or for none, so it says nothing about a place.
spec fn have_one_place(copies: [LogCopy], truth: [Int], a: Int, b: Int) -> Bool {
  require truth.size == copies.size, 0 <= a < copies.size, 0 <= b < copies.size

  any x in 0..copies.size {
    any y in 0..copies.size {
      (copies[a].age - copies[x].age).abs() == 1
        and truth[x] == truth[y]
        and copies[x].series == copies[a].series
        and copies[y].series == copies[b].series
        and copies[a].age - copies[x].age == copies[b].age - copies[y].age
    }
  }
}

// Whether the two kinds of evidence can be believed: enough overlap, and the same place with
// contents that agree. It says nothing about any other two copies.
pub spec fn bears_out_evidence(copies: [LogCopy], truth: [Int]) -> Bool {
  truth.size == copies.size and every a in 0..copies.size {
    every b in 0..copies.size {
      (x, y) = (copies[a].text, copies[b].text)
      if overlap.is_enough(copies, x, y)
          or ((x.starts_with(y) or y.starts_with(x)) and have_one_place(copies, truth, a, b)) {
        truth[a] == truth[b]
      }
    }
  }
}

// The grouping is sound, and no join is wrong unless the evidence is. So two copies that no
// evidence leads to stay apart, and joins by place can't just vouch for each other.
pub spec fn rests_on_evidence(copies: [LogCopy], longest: [Size]) -> Bool {
  is_sound(copies, longest) and every truth: List<Int> {
    if bears_out_evidence(copies, truth) {
      every i in 0..copies.size { truth[longest[i]] == truth[i] }
    }
  }
}

// Whether the evidence makes these two one generation, provided that their contents agree.
spec fn is_supported(copies: [LogCopy], a: Int, b: Int) -> Bool {
  0 <= a < copies.size and 0 <= b < copies.size and every truth: List<Int> {
    (x, y) = (copies[a].text, copies[b].text)
    if bears_out_evidence(copies, truth) and (x.starts_with(y) or y.starts_with(x)) {
      truth[a] == truth[b]
    }
  }
}

proof fn place_supports(copies: [LogCopy], longest: [Size], a: Int, b: Int, x: Int, y: Int) {
  require rests_on_evidence(copies, longest), [a, b, x, y].all(at => 0 <= at < copies.size)
  require (copies[a].age - copies[x].age).abs() == 1, longest[x] == longest[y]
  require copies[x].series == copies[a].series, copies[y].series == copies[b].series
  require copies[a].age - copies[x].age == copies[b].age - copies[y].age
  claim is_supported(copies, a, b)
}

// Makes one generation of those that copies `a` and `b` are in, unless they can't be the same.
// Returns whether that changed anything.
fn join(copies: [LogCopy], edit longest: List<Size>, a: Size, b: Size) -> Bool {
  proved require rests_on_evidence(copies, longest), is_supported(copies, a, b)
  claim rests_on_evidence(copies, longest)

  (first, second) = (longest[a], longest[b])
  if first == second { return false }

  is_first_longer = copies[first].text.size >= copies[second].text.size
  (long, short) = if is_first_longer { (first, second) } else { (second, first) }
  if not copies[long].text.starts_with(copies[short].text) { return false }
  if share_a_visit(copies, longest, long, short) { return false }

  longest = longest.map(at => if at == short { long } else { at })
  true
}

fn share_a_visit(copies: [LogCopy], longest: [Size], first: Size, second: Size) -> Bool {
  require longest.size == copies.size
  claim if not result {
    every i in 0..copies.size {
      every j in 0..copies.size {
        if longest[i] == first and longest[j] == second { copies[i].visit != copies[j].visit }
      }
    }
  }

  var visits = Set<Int>()
  for at, found in copies {
    invariant every i in 0..at {
      if longest[i] == first { visits.has(copies[i].visit) }
    }

    if longest[at] == first { visits.add(found.visit) }
  }

  any at in 0..copies.size { longest[at] == second and visits.has(copies[at].visit) }
}

// Whether the copy at `at + side` in the list has the very next number to the one at `at`.
fn is_beside(copies: [LogCopy], at: Int, side: Int) -> Bool {
  copies.get(at) is some(found)
    and copies.get(at + side) is some(neighbor)
    and neighbor.series == found.series
    and found.age - neighbor.age == side
}

// A rotation keeps a log's files in order. So if two visits share a generation, their files under
// the next number are the same too, even if those are too short or too repetitive to show it.
// Returns such pairs that aren't joined yet.
fn pairs_by_position(copies: [LogCopy], longest: [Size]) -> List<(Int, Int)> {
  proved require rests_on_evidence(copies, longest)
  claim every (a, b) in result { is_supported(copies, a, b) }

  var pairs = List<(Int, Int)>()
  for side in [-1, 1] {
    // For each generation, one copy of every generation that has been seen on this side of it.
    var seen = List.filled(copies.size, List<Size>())
    for at in 0..copies.size {
      invariant seen.size == copies.size and every generation, others in seen {
        every other in others {
          is_beside(copies, other, side) and longest[other + side] == generation
        }
      }

      if not is_beside(copies, at, side) { continue }
      edit others = seen[longest[at + side]]
      if others.any(other => longest[other] == longest[at]) { continue }

      for other in others {
        proof place_supports(copies, longest, other, at, other + side, at + side)
        pairs.push((other, at))
      }

      others.push(at)
    }
  }

  pairs
}

// Returns, for each copy, the position of the longest copy of its generation.
pub fn group(copies: [LogCopy]) -> List<Size> {
  require is_in_order(copies)
  claim rests_on_evidence(copies, result)

  var longest: List<Size> = List.filled_by(copies.size, at => at)
  var pairs = overlap.proved_pairs(copies)
  loop {
    var has_joined = false
    for (a, b) in pairs {
      if join(copies, edit longest, a, b) { has_joined = true }
    }

    if not has_joined { return longest }
    pairs = pairs_by_position(copies, longest)
  }
}

// Some visit has the generation `to` as the next file, `distance` numbers away.
pub data Link { to: Size, distance: Int }

// `longest` is a position in the list of copies, and each link's `to` one in that of generations.
pub data Generation { longest: Size, members: List<LogCopy>, older: List<Link>, newer: List<Link> }

pub fn Generation.was_rotated(self) -> Bool { @members.any(found => found.age > 0) }

// Whether `all` has each generation of the first `count` copies once, with just its own copies.
pub spec fn follows_grouping(
  all: [Generation],
  copies: [LogCopy],
  grouping: [Size],
  count: Int,
) -> Bool {
  require 0 <= count <= copies.size, grouping.size == copies.size

  (every i in 0..count {
    any generation in all {
      generation.longest == grouping[i] and generation.members.has(copies[i])
    }
  })
    and (every generation in all {
      generation.members.size > 0 and every member in generation.members {
        any i in 0..count { member == copies[i] and grouping[i] == generation.longest }
      }
    })
    and every j in 0..all.size {
      every i in 0..j { all[i].longest != all[j].longest }
    }
}

// Lists the generations as the visits first saw them.
pub fn linked_generations(copies: [LogCopy], grouping: [Size]) -> List<Generation> {
  require grouping.size == copies.size
  claim follows_grouping(result, copies, grouping, copies.size)

  var all = List<Generation>(), numbers = Map<Int, Size>(), previous: Size = 0
  for at, longest in grouping {
    invariant follows_grouping(all, copies, grouping, at)
    invariant every number, generation in all { numbers.get(generation.longest) == number }
    invariant every key, number in numbers { number < all.size and all[number].longest == key }

    number = numbers.get_or_insert(longest, all.size)
    if number == all.size {
      all.push(Generation { longest, members: [], older: [], newer: [] })
    }

    all[number].members.push(copies[at])

    if at > 0 and copies[at - 1].series == copies[at].series {
      distance = copies[at - 1].age - copies[at].age
      all[previous].newer.push_unique(Link { to: number, distance })
      all[number].older.push_unique(Link { to: previous, distance })
    }

    previous = number
  }

  all
}
