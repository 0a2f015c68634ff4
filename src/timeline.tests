import ./samples { a, b, c, copies_of, d, lines }

// Returns the pieces' texts, with the name of each gap between them.
fn history(visits: [List<Text>]) -> List<Text> {
  all = copies_of(visits)
  var parts = List<Text>()
  for piece in arrange(all) {
    if piece.gap_before is some(gap) { parts.push(gap.name) }
    parts.push(piece.longest.text.utf8_lossy())
  }

  parts
}

test "overlaps order the generations, whatever the visits are called" {
  visits: List<List<Text>> = [[a, lines("b", 5)], [b, lines("c", 5)], [c, d]]
  expect history(visits) == [a, b, c, d]
  expect history(visits.reversed()) == [a, b, c, d]
}

test "stretches that don't overlap go by the visits' names, and each stays in one part" {
  expect history([[a, b], [c, d]]) == [a, b, "unjoined", c, d]
  expect history([[a, b], [d], [b, c]]) == [a, b, c, "unjoined", d]
}

test "too little overlap leaves both pieces, with a gap" {
  expect history([[a, "b 0\n"], [b, c]]) == [a, "b 0\n", "unjoined", b, c]
}

test "a skipped number is a gap until some visit has that file" {
  expect history([[a, "-", c]]) == [a, "file_missing", c]
  expect history([[a, "-", c], [a, b, c, d]]) == [a, b, c, d]
}

test "a skipped number may be a file that's missing, or one that never was" {
  expect history([[b, c, d], [a, "-", c]]) == [a, "unjoined", b, c, d]
  expect history([[a, b], [a, "-", b, c]]) == [a, b, c]
}

test "last files after a skip stay together, where the first one's number puts them" {
  expect history([[a, "-", "x\n", "-", "y\n"], [a, b], [b, c, d]])
    == [a, b, "unjoined", "x\n", "file_missing", "y\n", "unjoined", c, d]
  expect history([[a, "-", "-", "x\n"], [a, "-", "y\n"]])
    == [a, "file_missing", "y\n", "unjoined", "x\n"]
}

// README.md gives this as a limit of `read --after`.
test "a later visit's last files all come first, if they start sooner" {
  expect history([[a, "-", "-", "x\n"], [a, "-", "y\n", "z\n", "w\n"]])
    == [a, "file_missing", "y\n", "z\n", "w\n", "unjoined", "x\n"]
}

test "at the same count they go before a rotated file, and otherwise by the visits' names" {
  skips: List<Text> = [a, "-", "x\n"]
  expect history([[a, b, c, d], skips]) == [a, b, "unjoined", "x\n", "unjoined", c, d]
  expect history([[a, b, c], skips]) == [a, b, c, "unjoined", "x\n"]
  expect history([skips, [a, b, c]]) == [a, b, "unjoined", "x\n", "unjoined", c]
  expect history([[a, b, c], skips, [a, b, c]]) == [a, b, "unjoined", "x\n", "unjoined", c]
}

// The power failed after `a` had been renamed, and before the other two were.
test "short files aren't matched by their distance across a skipped number" {
  (full, live, later) = ("no sun\n".repeat(5), "no sun\n".repeat(2), "no sun\n".repeat(3))
  expect history([[a, full, live], [a, "-", full, later]])
    == [a, full, live, "unjoined", full, later]
}

// Nobody collected what lay between these visits, and `a` is a file that the unit no longer moves.
test "a file that was left behind doesn't vouch for the others" {
  full = "no sun\n".repeat(5)
  expect history([[a, "-", full, "no sun\n"], [a, "-", full, full]])
    == [a, "file_missing", full, "no sun\n", "unjoined", full, full]
}

test "a file that's longer in use than once rotated may have lost its end" {
  expect history([[a], [lines("a", 5), b]]) == [a, "end_missing", b]
}

test "a rotated file that stops in the middle of a line is a gap until some visit has the rest" {
  cut = lines("a", 5) + "a"
  expect history([[cut, b]]) == [cut, "cut_short", b]
  expect history([[cut, b], [a, b, c]]) == [a, b, c]
  expect history([["", b]]) == ["", b]
}

test "a live file that lost its last line in a power cut is kept both ways" {
  lost = lines("b", 5) + "lost\n"
  expect history([[a, lost], [a, b, c]]) == [a, lost, "disagreement", b, c]
  expect history([[a, b, c], [a, lost]]) == [a, lost, "disagreement", b, c]
}

test "readings that came again after a reset are kept twice, if the next files show that" {
  again = lines("a", 6)
  expect history([[a, b, "-"], [again, c, d]]) == [a, b, "unjoined", again, c, d]
}

test "visits that contradict each other about the order" {
  expect history([[a, b], [b, a]]) == [a, "disputed", b]
}

test "no copies make no pieces" { expect history([]) == [] }
