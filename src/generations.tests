import ./samples { copies_of, lines }

// Numbers the generations as they first appear, and returns each copy's number.
fn numbers(visits: [List<Text>]) -> List<Int> {
  longest = group(copies_of(visits))
  order = Set.of(longest).keys()
  longest.map(at => order.find(at) else panic("it came from this list"))
}

test "a log is recognized under a new number and at a new length" {
  first = [lines("a", 9), lines("b", 5)]
  second = [lines("a", 9), lines("b", 9), lines("c", 2)]
  expect numbers([first, second]) == [0, 1, 0, 1, 2]
  expect group(copies_of([first, second]))[1] == 3
}

test "a short file is joined if its neighbor proves its place, and not otherwise" {
  later = [lines("a", 9), lines("b", 9), lines("c", 9)]
  expect numbers([[lines("a", 9), "b 0\n"], later]) == [0, 1, 0, 1, 2]
  expect numbers([[lines("a", 9), "-", "c 0\n"], later]) == [0, 1, 0, 2, 3]
  expect numbers([["b 0\n"], later]) == [0, 1, 2, 3]
}

test "identical generations are told apart by their places" {
  same = "no sun\n".repeat(50)
  first = [lines("a", 9), same, same, "no sun\n"]
  second = [lines("a", 9), same, same, same, same]
  expect numbers([first, second]) == [0, 1, 2, 3, 0, 1, 2, 3, 4]
}

test "copies that differ stay apart, even in the same place" {
  expect numbers([[lines("a", 9), "x\n"], [lines("a", 9), "y\n"]]) == [0, 1, 0, 2]
}

test "contents win over numbers when a power cut interrupted a rotation" {
  (a, b) = (lines("a", 9), lines("b", 9))
  expect numbers([[a, b], [a, "-", b, "c\n"]]) == [0, 1, 0, 1, 2]
}
