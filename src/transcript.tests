import ./samples { copies_of, lines }

// Each visit lists its files, oldest first. The visits are called v1, v2 and so on.
fn text_of(visits: [List<Text>]) -> Text {
  visit_names = List.filled_by(visits.size, at => "v{at + 1}")
  all = copies_of(visits)
  var printed = List<u8>()
  for part in parts_of(timeline.arrange(all), visit_names) {
    part.print(visit_names, bytes => printed.extend(bytes))
  }

  printed.utf8_lossy()
}

fn visit(number: Int) -> Text { "--- VISIT: v{number} ---\n" }
fn gap(kind: Gap) -> Text { "--- GAP: {kind.reason} ---\n" }

const a = lines("a", 4)
const b = lines("b", 4)

test "a visit's mark follows its last whole line, whatever the visit is called" {
  expect text_of([[a + "x"], [a + "xy\nz"]]) == "{a}{visit(1)}xy\n{visit(2)}z\n"
  expect text_of([[a + "x\n"], [a]]) == "{a}{visit(2)}x\n{visit(1)}"
}

test "if a visit's newest file has no whole line, its mark is in an older one" {
  expect text_of([[a, "", "x"]]) == "{a}{visit(1)}x\n"
}

test "a visit with no whole line has no mark, and the others' come before a gap's" {
  expect text_of([[a], [a], ["x"]]) == "{a}{visit(1)}{visit(2)}{gap(:unjoined)}x\n"
}

test "where visits contradict each other, it's the printed order that counts" {
  expect text_of([[a, b], [b, a]]) == "{a}{gap(:disputed)}{b}{visit(1)}{visit(2)}"
}

fn lacks(count: Str) -> Text { "--- GAP: another copy lacks the last {count} ---\n" }

test "a version leaves out the lines that it shares with the whole piece before it" {
  first = "{a}{b}x\n{visit(1)}{lacks("1 line")}"
  expect text_of([[a, b + "x\n"], [a, b + "y\nz"], [a, b + "w\n"]])
    == "{first}y\n{visit(2)}z\n{lacks("2 lines")}w\n{visit(3)}"
  expect text_of([[a, b + "x\n"], [a, b + "y\nz\n"], [a, b + "y\nw\n"]])
    == "{first}y\nz\n{visit(2)}{lacks("1 line")}w\n{visit(3)}"
  expect text_of([[a, b + "y\nz\n"], [a, b + "y\nw\n"], [a, b + "x\n"]])
    == "{a}{b}y\nz\n{visit(1)}{lacks("1 line")}w\n{visit(2)}{lacks("2 lines")}x\n{visit(3)}"
}

test "a mark whose line is a shared one follows it where it's printed" {
  expect text_of([[a, b + "x\n"], [a, b + "y\n"], [a, b + "z"]])
    == "{a}{b}{visit(3)}x\n{visit(1)}{lacks("1 line")}y\n{visit(2)}{lacks("1 line")}z\n"
}

test "the count of lines has no commas" {
  expect text_of([[a, b + lines("x", 1000)], [a, b + "y\n"]]).contains(lacks("1000 lines"))
}
