import random
import ./samples { copies_of, lines }
import ./timeline { Gap }
import ./unit_model { long_life, unit_after, without_resets }

// Returns the lines that each version shares with the one before it.
fn shared_texts(visits: [List<Text>]) -> List<Text> {
  all = copies_of(visits)
  pieces = timeline.arrange(all)
  var texts = List<Text>()
  for at, size in shared_sizes(pieces) {
    if size > 0 { texts.push(pieces[at].longest.text[..size].utf8_lossy()) }
  }

  texts
}

const a = lines("a", 4)
const b = lines("b", 4)

// Two visits that differ on what follows `start` in the live file.
fn differing_after(start: Str) -> List<List<Text>> { [[a, start + "x\n"], [a, start + "y\n"]] }

test "four whole lines show two versions, and less doesn't" {
  expect shared_texts(differing_after(b)) == [b]
  expect shared_texts(differing_after(b + "cut")) == [b]
  expect shared_texts(differing_after(lines("b", 3) + "b 3")) == []
}

fn sizes_across(first: Text, gap: Gap, second: Text) -> List<Size> {
  all = copies_of([[first], [second]])
  shared_sizes([
    Piece { longest: all[0], members: [all[0]], gap_before: none },
    Piece { longest: all[1], members: [all[1]], gap_before: gap },
  ])
}

test "pieces aren't versions across another kind of gap, or if one is the start of the other" {
  gap = each(Gap.all)
  expect sizes_across(b + "x", gap, b + "y") == [0, if gap is :disagreement { b.size } else { 0 }]
  expect sizes_across(b + "x", gap, b + "xy\n") == [0, 0]
  expect sizes_across(b + "x\n", gap, b) == [0, 0]
}

test "a line that the log has elsewhere doesn't count" {
  expect shared_texts(differing_after(b) + [["z\nb 2\n"]]) == []
  expect shared_texts(differing_after(b) + [["c 0\nb 1\n"]]) == []
  expect shared_texts([[a, b + "x\n"], [a, b + "y\nb 0\n"]]) == []
  expect shared_texts(differing_after(b + "b 0\n")) == []
}

test "a third piece that's alike up to a line isn't elsewhere, unless one visit has it twice" {
  expect shared_texts(differing_after(b) + [[b + "z\n"]]) == [b]
  expect shared_texts(differing_after(b) + [["b 0\nz\n", "b 0\nw\n"]]) == []
  expect shared_texts(differing_after("s\n" + b) + [["s\nz\n", "s\nw\n"]]) == ["s\n" + b]
}

test "a run of 16 lines counts as one" {
  var rng = random.new(1), text = ""
  for _ in 0..64 {
    text.add(if rng.below(2) == 0 { "up\n" } else { "dn\n" })
  }

  expect shared_texts(differing_after(text)) == [text]
  expect shared_texts(differing_after(text[3..])) == []
}

// Some of these counts put the four lines across the end of `first_try_bytes`.
test "the four lines may come after any number that don't count" {
  complaints = "battery low\n".repeat(each(339, 340, 341, 2000))
  expect shared_texts(differing_after(complaints + b)) == [complaints + b]
  expect shared_texts(differing_after(complaints + lines("b", 3))) == []
}

test "two files that a simulated unit wrote are never taken for versions of one" (seed: u64) {
  unit = unit_after(without_resets(long_life(seed, 40)), each(0, 4))
  pieces = timeline.arrange(unit.copies())
  for at, size in shared_sizes(pieces) {
    if size == 0 { continue }
    expect unit.generation_of(pieces[at].longest) == unit.generation_of(pieces[at - 1].longest)
  }
}
