// A slow and plain reading of README.md's rule for an overlap. It shares no code with the program.
import ./copies { LogCopy }

fn are_alike(a: LogCopy, b: LogCopy) -> Bool {
  a.text.starts_with(b.text) or b.text.starts_with(a.text)
}

// Whether one visit has both, or the rotated files beside them differ. A live file beside them may
// differ because of a power cut.
fn are_known_apart(all: [LogCopy], a: LogCopy, b: LogCopy) -> Bool {
  a.visit == b.visit
    or all.any(
      x => x.visit == a.visit and x.age > 0 and all.any(y => {
        y.visit == b.visit
          and y.age > 0
          and (x.age - a.age).abs() == 1
          and x.age - a.age == y.age - b.age
          and not are_alike(x, y)
      })
    )
}

// Whether these whole lines could all come from one place in one generation.
fn is_seen_once(all: [LogCopy], passage: [u8]) -> Bool {
  wanted = concat(["\n", passage])
  var holders = List<LogCopy>()
  for found in all {
    text = concat(["\n", found.text])
    first = text.find_bytes(wanted) else continue
    if text[first + 1..].contains(wanted) { return false }
    if holders.any(other => not are_alike(found, other) or are_known_apart(all, found, other)) {
      return false
    }

    holders.push(found)
  }

  true
}

// Whether `long` starts with `short`, which has four passages that are found nowhere else.
pub fn shows_one_generation(all: [LogCopy], long: LogCopy, short: LogCopy) -> Bool {
  if not long.text.starts_with(short.text) { return false }

  var passages = 0, starts: List<Int> = [0]
  for at, byte in short.text {
    if byte != '\n' { continue }

    lengths = [1, 16].filter(lines => lines <= starts.size)
    if lengths.any(lines => is_seen_once(all, short.text[starts[starts.size - lines]..at + 1])) {
      passages += 1
      if passages == 4 { return true }
      starts.clear()
    }

    starts.push(at + 1)
  }

  false
}
