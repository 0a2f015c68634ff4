// Groups the copies of a log by generation.
import ./copies { LogCopy, find, is_in_order }
import ./overlap

// A grouping gives, for each copy, the position of the copy that stands for it in the history.
spec fn is_sound(copies: [LogCopy], longest: [Size]) -> Bool {
  longest.size == copies.size
    and every i in 0..copies.size { longest[i] < copies.size }
    and every i in 0..copies.size { longest[longest[i]] == longest[i] }
    // No copy loses a byte.
    and every i in 0..copies.size { copies[longest[i]].text.starts_with(copies[i].text) }
    // Two files of one visit are never folded into one, however alike they are.
    and every i in 0..copies.size {
      every j in 0..copies.size {
        if i != j and longest[i] == longest[j] { copies[i].visit != copies[j].visit }
      }
    }
}

// Makes one generation of those that copies `a` and `b` are in, unless they can't be the same.
// Returns whether that changed anything.
fn join(copies: [LogCopy], edit longest: List<Size>, a: Size, b: Size) -> Bool {
  proved require is_sound(copies, longest)
  claim is_sound(copies, longest)

  (first, second) = (longest[a], longest[b])
  if first == second { return false }

  is_first_longer = copies[first].text.size >= copies[second].text.size
  (long, short) = if is_first_longer { (first, second) } else { (second, first) }
  if not copies[long].text.starts_with(copies[short].text) { return false }
  if share_a_visit(copies, longest, long, short) { return false }

  longest = longest.map(at => if at == short { long } else { at })
  true
}

fn share_a_visit(copies: [LogCopy], longest: [Size], first: Size, second: Size) -> Bool {
  require longest.size == copies.size
  claim if not result {
    every i in 0..copies.size {
      every j in 0..copies.size {
        if longest[i] == first and longest[j] == second { copies[i].visit != copies[j].visit }
      }
    }
  }

  var visits = Set<Int>()
  for at, found in copies {
    invariant every i in 0..at {
      if longest[i] == first { visits.has(copies[i].visit) }
    }

    if longest[at] == first { visits.add(found.visit) }
  }

  any at in 0..copies.size { longest[at] == second and visits.has(copies[at].visit) }
}

// A rotation moves all of a log's files along together. So if two visits share a generation, their
// files at the same distance from it are the same too, even if those are too short or too
// repetitive to show it. Returns such pairs that aren't joined yet.
fn pairs_by_position(copies: [LogCopy], longest: [Size]) -> List<(Int, Int)> {
  generations = List.filled_by(copies.size, at => at).group_by(at => longest[at])
  var pairs = List<(Int, Int)>()
  for at, found in copies {
    for beside in [at - 1, at + 1] {
      neighbor = copies.get(beside) else continue
      if neighbor.visit != found.visit { continue }

      for twin in generations[longest[beside]] {
        age = copies[twin].age + found.age - neighbor.age
        other = find(copies, copies[twin].visit, age) else continue
        if longest[other] != longest[at] { pairs.push((at, other)) }
      }
    }
  }

  pairs
}

// Returns, for each copy, the position of the longest copy of its generation.
pub fn group(copies: [LogCopy]) -> List<Size> {
  require is_in_order(copies)
  claim is_sound(copies, result)

  var longest: List<Size> = List.filled_by(copies.size, at => at)
  var pairs = overlap.proved_pairs(copies)
  loop {
    var has_joined = false
    for (a, b) in pairs {
      if join(copies, edit longest, a, b) { has_joined = true }
    }

    if not has_joined { return longest }
    pairs = pairs_by_position(copies, longest)
  }
}
