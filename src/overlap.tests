import random
import ./samples { copies_of, lines }

fn pair_count(visits: [List<Text>]) -> Int { proved_pairs(copies_of(visits)).size }

test "four whole lines prove a join, and less doesn't" {
  expect proved_pairs(copies_of([[lines("a", 4)], [lines("a", 9), "-"]])) == [(1, 0)]
  expect pair_count([[lines("a", 3)], [lines("a", 9)]]) == 0
  expect pair_count([[lines("a", 3) + "a 3"], [lines("a", 9)]]) == 0
}

test "an end that matches another file's start proves nothing" {
  expect pair_count([[lines("a", 5) + lines("b", 9)], [lines("b", 20)]]) == 0
}

test "a banner proves nothing once it has been seen elsewhere" {
  banner = lines("boot", 30)
  elsewhere = each(banner + "c\n", "c\n" + banner)
  expect pair_count([[banner], [elsewhere, banner + lines("b", 9)]]) == 0
  expect pair_count([[banner + lines("b", 4)], [elsewhere, banner + lines("b", 9)]]) == 1
}

test "a loop proves nothing, however long it is" {
  cycle = lines("retry", each(1, 5, 40))
  expect pair_count([[cycle.repeat(100)], [cycle.repeat(200)]]) == 0
}

test "two files of one visit show that the unit repeats itself" {
  expect pair_count([[lines("a", 9), lines("a", 9)], [lines("a", 9)]]) == 0
}

test "files that come after different files are different" {
  expect pair_count([["p\n", lines("boot", 9)], ["q\n", lines("boot", 20)]]) == 0
  expect pair_count([["p\n", lines("boot", 9)], ["p\n", lines("boot", 20)]]) == 1
}

test "files that come before different files are different, unless one of those is live" {
  boot = lines("boot", 9)
  expect pair_count([[boot, "p\n", "-"], [boot, "q\n", "-"]]) == 0
  expect pair_count([[boot, "p\n", "-"], [boot, "p\n", "-"]]) == 1
  expect pair_count([[boot, "p\n"], [boot, "q\n", "-"]]) == 1
}

test "a log with only two kinds of line is matched by their order" {
  var rng = random.new(1), text = ""
  for _ in 0..300 {
    text.add(if rng.below(2) == 0 { "up\n" } else { "dn\n" })
  }

  expect pair_count([[text[..3 * 100]], [text]]) == 1
  expect pair_count([[text[..3 * 63]], [text]]) == 0
}

test "no copies, and empty ones" {
  expect pair_count([]) == 0
  expect pair_count([[""], [""], [lines("a", 9)]]) == 0
}
