// A made-up unit that remembers all it ever wrote, so the timeline can be compared with the truth.
import random
import time
import ./copies { LogCopy }
import ./evidence
import ./timeline

pub type Step =
  | reading
  | complaints
  | rotation
  | cut_rotation  // The power fails when only the older files have been renamed.
  | power_cut     // The live file loses its last two lines.
  | torn_write    // The power fails in the middle of a line.
  | clock_reset   // The same readings come again.
  | reboot        // The same readings come again, at the start of a file.
  | visit
  | visit_during_a_write
  | visit_that_misses_a_file
  | visit_that_cuts_a_file

// `generations` ends with the live file, and `on_unit` has the one that's under each number.
// `on_unit_at` has that list as each visit found it.
pub type Unit {
  opening_readings: Int,
  tick: Duration,  // how far its clock moves between readings
  files_kept: Int,
  generations: List<Text> = [],
  on_unit: List<Int?> = [],
  readings: Int = 0,
  collected: List<(Int, Int, Text)> = [],
  on_unit_at: List<List<Int?>> = [],
}

fn Unit.write(edit self, text: Str) { @generations[@generations.size - 1].add(text) }

fn Unit.lose_last_line(edit self) {
  edit live = @generations[@generations.size - 1]
  live.truncate(if live.trim_suffix("\n").bytes.find_last('\n') is some(at) { at + 1 } else { 0 })
}

// Copies the unit's files. The copy of age `cut` stops in the middle of its last line. It never
// stops at the end of one, since no program could tell that from a shorter file.
fn Unit.visit(edit self, missed: Int? = none, cut: Int? = none) {
  for age, generation in reverse @on_unit {
    text = @generations[generation else continue]
    size = if age == cut { max(text.size - 2, 0) } else { text.size }
    if age != missed { @collected.push((@on_unit_at.size, age, text[..size])) }
  }

  @on_unit_at.push(@on_unit)
}

// Moves the files from `age` on up by one number, and puts `generation` in the place that's freed.
fn Unit.shift(edit self, age: Int, generation: Int?) {
  if age > @on_unit.size { return }
  @on_unit.insert(age, generation)
  @on_unit.truncate(@files_kept)
}

fn Unit.take_step(edit self, step: Step) {
  match step {
    :reading => {
      @readings += 1
      now = Moment.from_seconds(1_500_000_000) + @tick * @readings
      @write("{time.format(now)} reading {@readings}\n")
    }
    :complaints => @write("battery low\n".repeat(40))
    :rotation => {
      @shift(0, @generations.size)
      @generations.push("1970-01-01 log opened\nfirmware 2.1\n")
      for _ in 0..@opening_readings { @take_step(:reading) }
    }
    :cut_rotation => @shift(2, none)
    :power_cut => for _ in 0..2 { @lose_last_line() }
    :torn_write => @write("read")
    :clock_reset => @readings = 0
    :reboot => {
      @take_step(:clock_reset)
      @take_step(:rotation)
    }
    :visit => @visit()
    :visit_during_a_write => {
      @take_step(:reading)
      @visit(cut: 0)
    }
    :visit_that_misses_a_file => @visit(missed: 1)
    :visit_that_cuts_a_file => @visit(cut: 1)
  }
}

pub fn unit_after(
  steps: [Step],
  opening_readings: Int,
  tick: Duration = 0s,
  files_kept: Int = 3,
) -> Unit {
  var unit = Unit { opening_readings, tick, files_kept }
  unit.take_step(:rotation)
  for step in steps { unit.take_step(step) }
  unit
}

pub fn Unit.copies(self) -> List<LogCopy> {
  var all = List<LogCopy>()
  for (visit, age, text) in @collected {
    all.push(LogCopy { visit, series: visit, age, text: text.bytes })
  }

  all
}

pub fn Unit.generation_of(self, found: LogCopy) -> Int {
  @on_unit_at[found.visit][found.age] else panic("it was copied")
}

// Generated lists are short, and many a mistake takes several visits to show.
pub fn long_life(seed: u64, events: Int) -> List<Step> {
  var rng = random.new(seed), steps = List<Step>()
  for _ in 0..events {
    steps.push(Step.all[rng.below(Step.all.size)])
    for _ in 0..rng.below(4) { steps.push(:reading) }
  }

  steps
}

// No join is wrong, no copy is dropped and no loss is unmarked.
pub fn expect_true_history(unit: Unit) {
  pieces = timeline.arrange(unit.copies())
  expect pieces.sum(piece => piece.members.size) == unit.collected.size

  for at, piece in pieces {
    generation = unit.generation_of(piece.longest)
    for member in piece.members {
      expect unit.generation_of(member) == generation
      expect piece.longest.text.starts_with(member.text)
    }

    if at > 0 and piece.gap_before is none {
      expect unit.generation_of(pieces[at - 1].longest) == generation - 1
      expect pieces[at - 1].longest.text == unit.generations[generation - 1].bytes
    }
  }
}

pub fn without_resets(steps: [Step]) -> List<Step> {
  steps.filter(step => step is not (:clock_reset | :reboot))
}

test "no join is wrong, no copy is dropped and no loss is unmarked" (steps: List<Step>) {
  expect_true_history(unit_after(without_resets(steps), 0))
}

test "the same holds over a long life" (seed: u64) {
  expect_true_history(unit_after(without_resets(long_life(seed, 40)), 0))
}

// Most files then have only the banner, so it's their places that join them.
test "the same holds for a unit that keeps more files, and seldom has a reading" (seed: u64) {
  var rng = random.new(seed)
  for _ in 0..20 {
    steps = without_resets(long_life(rng.next(), 40))
    quiet = steps.filter(step => step is not :reading or rng.below(2) == 0)
    expect_true_history(unit_after(quiet, 0, files_kept: 6))
  }
}

// Whether copies of two generations overlap just as copies of one would, and the files beside them
// don't show otherwise. That passes for proof, as README.md admits.
pub fn Unit.has_lookalikes(self) -> Bool {
  all = @copies()
  all.any(a => all.any(b => {
    @generation_of(a) != @generation_of(b) and evidence.shows_one_generation(all, a, b)
  }))
}

test "when readings recur, the history is true unless two generations can't be told apart" (
  seed: u64,
) {
  unit = unit_after(long_life(seed, each(10, 20, 40)), 0)
  if not unit.has_lookalikes() { expect_true_history(unit) }
}

// After many resets, every reading is plainly repeated. After just one, it's hard to see.
test "the same holds when a unit reboots once, and visits are few" (seed: u64) {
  var rng = random.new(seed)
  for _ in 0..50 {
    (before, after) = (long_life(rng.next(), 5), long_life(rng.next(), 5))
    rotations = List.filled(rng.below(3), Step.rotation)
    life = without_resets(before) + rotations + [:visit, :reboot] + without_resets(after)
    unit = unit_after(life + rotations + [:visit], 4)
    if not unit.has_lookalikes() { expect_true_history(unit) }
  }
}

// Without these steps, every file is copied, and every copy is the start of what the unit kept.
fn without_losses(steps: [Step]) -> List<Step> {
  steps.map(step => match step {
    :power_cut | :torn_write | :cut_rotation => Step.reading
    :visit_that_misses_a_file | :visit_that_cuts_a_file => Step.visit
    else => step
  })
}

test "with enough overlap, the history is all that was collected, once and in order" (
  steps: List<Step>,
) {
  // The clock may run forward, stand still or run backward.
  unit = unit_after(without_losses(without_resets(steps)), 4, each(24h, 0s, -24h))
  var expected = Map<Int, Text>()
  for found in unit.copies() {
    expected[unit.generation_of(found)] = found.text.utf8_lossy()
  }

  pieces = timeline.arrange(unit.copies())
  expect pieces.map(piece => piece.longest.text.utf8_lossy()) == expected.values()

  // A generation runs on from the one before if a visit came while the unit had both.
  for at, generation in expected.keys() {
    had_both = unit.on_unit_at.any(files => files.has(generation - 1) and files.has(generation))
    expect (pieces[at].gap_before is none) == (at == 0 or had_both)
  }
}

type Wording = nothing | short | long | other

test "copies that no unit would write are all placed too" (visits: List<List<Wording?>>) {
  var all = List<LogCopy>()
  for visit, files in visits {
    for at, wording in files {
      text: Str = match wording else continue {
        :nothing => ""
        :short => "1\n2\n3\n4\n"
        :long => "1\n2\n3\n4\n5\n6\n7\n8\n"
        :other => "a\nb\nc\nd\n"
      }

      all.push(LogCopy { visit, series: visit, age: files.size - 1 - at, text: text.bytes })
    }
  }

  members = timeline.arrange(all).flat_map(piece => piece.members)
  expect members.sorted_by(member => (member.visit, -member.age)) == all
}
