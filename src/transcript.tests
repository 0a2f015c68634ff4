import random
import ./plain_text { expected_text }
import ./samples { copies_of, gap_mark, lacks, lines, visit_mark }
import ./unit_model { long_life, unit_after }

fn printed(pieces: [Piece], visit_names: [Text]) -> Text {
  var text = List<u8>()
  for part in parts_of(pieces, visit_names) { part.print(visit_names, bytes => text.extend(bytes)) }
  text.utf8_lossy()
}

// Each visit lists its files, oldest first. The visits are called v1, v2 and so on.
fn text_of(visits: [List<Text>]) -> Text {
  all = copies_of(visits)
  printed(timeline.arrange(all), List.filled_by(visits.size, at => "v{at + 1}"))
}

fn visit(number: Int) -> Text { visit_mark("v{number}") }

const a = lines("a", 4)
const b = lines("b", 4)

test "a visit's mark follows its last whole line, whatever the visit is called" {
  expect text_of([[a + "x"], [a + "xy\nz"]]) == "{a}{visit(1)}xy\n{visit(2)}z\n"
  expect text_of([[a + "x\n"], [a]]) == "{a}{visit(2)}x\n{visit(1)}"
}

test "if a visit's newest file has no whole line, its mark is in an older one" {
  expect text_of([[a, "", "x"]]) == "{a}{visit(1)}x\n"
}

test "a visit with no whole line has no mark, and the others' come before a gap's" {
  expect text_of([[a], [a], ["x"]]) == "{a}{visit(1)}{visit(2)}{gap_mark(:unjoined)}x\n"
}

test "where visits contradict each other, it's the printed order that counts" {
  expect text_of([[a, b], [b, a]]) == "{a}{gap_mark(:disputed)}{b}{visit(1)}{visit(2)}"
}

test "a version leaves out the lines that it shares with the whole piece before it" {
  first = "{a}{b}x\n{visit(1)}{lacks("1 line")}"
  expect text_of([[a, b + "x\n"], [a, b + "y\nz"], [a, b + "w\n"]])
    == "{first}y\n{visit(2)}z\n{lacks("2 lines")}w\n{visit(3)}"
  expect text_of([[a, b + "x\n"], [a, b + "y\nz\n"], [a, b + "y\nw\n"]])
    == "{first}y\nz\n{visit(2)}{lacks("1 line")}w\n{visit(3)}"
  expect text_of([[a, b + "y\nz\n"], [a, b + "y\nw\n"], [a, b + "x\n"]])
    == "{a}{b}y\nz\n{visit(1)}{lacks("1 line")}w\n{visit(2)}{lacks("2 lines")}x\n{visit(3)}"
}

test "a mark whose line is a shared one follows it where it's printed" {
  expect text_of([[a, b + "x\n"], [a, b + "y\n"], [a, b + "z"]])
    == "{a}{b}{visit(3)}x\n{visit(1)}{lacks("1 line")}y\n{visit(2)}{lacks("1 line")}z\n"
}

test "a visit's copy in a later version doesn't pull its mark back to a shared line" {
  all = copies_of([[a + b + "x\n", "a 0\n"], [a + b + "y\n"]])
  pieces = [
    Piece { longest: all[0], members: [all[0]], gap_before: none },
    Piece { longest: all[2], members: [all[1], all[2]], gap_before: :disagreement },
  ]

  expect printed(pieces, ["v1", "v2"]) == "{a}{b}x\n{visit(1)}{lacks("1 line")}y\n{visit(2)}"
}

test "the count of lines has no commas" {
  expect text_of([[a, b + lines("x", 1000)], [a, b + "y\n"]]).contains(lacks("1000 lines"))
}

fn expect_plain_reading(pieces: [Piece]) {
  visit_names = List.filled_by(100, at => "v{at}")
  expect printed(pieces, visit_names) == expected_text(pieces)
}

test "a simulated unit's text is what a plain reading of the rules gives" (seed: u64) {
  unit = unit_after(long_life(seed, 25), each(0, 4))
  expect_plain_reading(timeline.arrange(unit.copies()))
}

// Returns some of `text`, cut anywhere, and then a few lines. Those may be new, or ones that recur.
fn varied(text: Str, edit rng: random.Rng) -> Text {
  var varied: Text = text[..text.size - rng.below(min(text.size, [1, 12, 999][rng.below(3)]) + 1)]
  for _ in 0..rng.below(4) {
    match rng.below(6) {
      0 => for _ in 0..rng.below(50) { varied.add(["u\n", "d\n"][rng.below(2)]) }
      1 => varied.add("{rng.below(3)}\n")
      else => varied.add(lines("{rng.below(200)}", rng.below(4)))
    }
  }

  varied
}

// Versions are rare in a simulated life. Here most visits have one, beside a file that they share.
test "so is the text of visits whose files are all variations on each other" (seed: u64) {
  var rng = random.new(seed)
  for _ in 0..10 {
    var texts = [varied(lines("s", rng.below(5)), edit rng)].list(), visits = List<List<Text>>()
    for _ in 0..2 + rng.below(5) {
      var files: List<Text> = if rng.below(6) == 0 { [] } else { [a] }
      for _ in 0..1 + rng.below(5) / 4 {
        text = varied(texts[rng.below(texts.size)], edit rng)
        texts.push(text)
        files.push(text)
      }

      visits.push(files)
    }

    all = copies_of(visits)
    expect_plain_reading(timeline.arrange(all))
  }
}
