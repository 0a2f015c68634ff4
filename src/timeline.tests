import ./samples { a, b, c, d, lines, timeline_of }

test "too little overlap leaves both pieces, with a gap" {
  expect timeline_of([[a, "b 0\n"], [b, c]]) == [a, "b 0\n", "unjoined", b, c]
}

test "a skipped number is a gap until some visit has that file" {
  expect timeline_of([[a, "-", c]]) == [a, "file_missing", c]
  expect timeline_of([[a, "-", c], [a, b, c, d]]) == [a, b, c, d]
}

test "a skipped number may be a file that's missing, or one that never was" {
  expect timeline_of([[b, c, d], [a, "-", c]]) == [a, "unjoined", b, c, d]
  expect timeline_of([[a, b], [a, "-", b, c]]) == [a, b, c]
}

// The power failed after `a` had been renamed, and before the other two were.
test "short files aren't matched by their distance across a skipped number" {
  (full, live, later) = ("no sun\n".repeat(5), "no sun\n".repeat(2), "no sun\n".repeat(3))
  expect timeline_of([[a, full, live], [a, "-", full, later]])
    == [a, full, live, "unjoined", full, later]
}

// Nobody collected what lay between these visits, and `a` is a file that the unit no longer moves.
test "a file that was left behind doesn't vouch for the others" {
  full = "no sun\n".repeat(5)
  expect timeline_of([[a, "-", full, "no sun\n"], [a, "-", full, full]])
    == [a, "file_missing", full, "no sun\n", "unjoined", full, full]
}

test "a file that's longer in use than once rotated may have lost its end" {
  expect timeline_of([[a], [lines("a", 5), b]]) == [a, "end_missing", b]
}

test "a rotated file that stops in the middle of a line is a gap until some visit has the rest" {
  cut = lines("a", 5) + "a"
  expect timeline_of([[cut, b]]) == [cut, "cut_short", b]
  expect timeline_of([[cut, b], [a, b, c]]) == [a, b, c]
  expect timeline_of([["", b]]) == ["", b]
}

test "a live file that lost its last line in a power cut is kept both ways" {
  lost = lines("b", 5) + "lost\n"
  expect timeline_of([[a, lost], [a, b, c]]) == [a, lost, "disagreement", b, c]
  expect timeline_of([[a, b, c], [a, lost]]) == [a, lost, "disagreement", b, c]
}

test "readings that came again after a reset are kept twice, if the next files show that" {
  again = lines("a", 6)
  expect timeline_of([[a, b, "-"], [again, c, d]]) == [a, b, "unjoined", again, c, d]
}

test "visits that contradict each other about the order" {
  expect timeline_of([[a, b], [b, a]]) == [a, "disputed", b]
}

test "no copies make no pieces" { expect timeline_of([]) == [] }
