// Runs the real main while the power, the disk and other people get in its way.
import server/scenarios {
  CommandResult, check_concurrent, main_host, power_loss, read_file, run_command, write_file,
}
import ./machine { files_below, on_machine, printed, snapshot }
import ./samples { a, b, c, lines }

// v2 is merged first. v1 then renumbers the pieces, and v3 makes one longer.
const visit_files: List<(Text, Text)> = [
  ("v1/p.log.1", a),
  ("v1/p.log", lines("b", 5)),
  ("v2/p.log.1", b),
  ("v2/p.log", lines("c", 5)),
  ("v3/p.log", c),
  ("v3/etc/unit.conf", "id=7"),
]

fn copy_in(visit: Str) {
  for (path, text) in visit_files {
    if path.starts_with(visit) { write_file("in/u/{path}", text) }
  }
}

fn with_two_visits_waiting(scene: fn()) {
  on_machine(() => {
    copy_in("v2")
    expect run_command("merge in h").exit_code == 0
    copy_in("v1")
    copy_in("v3")
    scene()
  })
}

// Each visit is whole, either in its folder or in the history.
fn expect_nothing_lost(out: Str) {
  for visit in ["v1", "v2", "v3"] {
    is_restored = run_command("restore h u {visit} {out}-{visit}").exit_code == 0
    for (path, text) in visit_files {
      if path.starts_with(visit) {
        expect read_file(if is_restored { "{out}-{path}" } else { "in/u/{path}" }) == text
      }
    }
  }
}

const finished = """
  u/v1: 2 files
  u/v2: 2 files
  u/v3: 2 files
  u: p.log has 3 pieces, 108 bytes and 0 gaps

  """

test "whatever fails, no visit is lost, and the next merge finishes the work" with scenarios {
  set_time_limit(300s)
  with_two_visits_waiting(() => {
    can_swap = each(true, false)
    main_host().edit_disk((edit disk) => disk.supports_swaps = can_swap)
    _ = simulate(() => run_command("merge in h"))
    if each(true, false) { power_loss() }
    expect_nothing_lost("first")

    expect run_command("merge in h").exit_code == 0
    power_loss()
    expect files_below("in") == []
    expect_nothing_lost("second")
    expect run_command("status h").stdout == finished
  })
}

test "a power cut after a failed merge and its retry loses nothing" with scenarios {
  set_time_limit(300s)
  with_two_visits_waiting(() => {
    _ = simulate(() => run_command("merge in h"))
    expect run_command("merge in h").exit_code == 0
    power_loss()
    expect_nothing_lost("out")
  })
}

test "whatever fails for one unit, none of its files end up in the next one's history"
    with scenarios {
  set_time_limit(300s)
  with_two_visits_waiting(() => {
    write_file("in/w/v1/w.log", a)
    _ = simulate(() => run_command("merge in h"))
    expect run_command("merge in h").exit_code == 0
    expect run_command("status h") == CommandResult {
      stdout: finished + "w/v1: 1 file\nw: w.log has 1 piece, 36 bytes and 0 gaps\n",
    }
  })
}

test "whatever fails in the very first merge, no visit is lost" with scenarios {
  set_time_limit(300s)
  on_machine(() => {
    for visit in ["v1", "v2", "v3"] { copy_in(visit) }
    _ = simulate(() => run_command("merge in h"))
    expect run_command("merge in h").exit_code == 0
    power_loss()
    expect_nothing_lost("out")
  })
}

test "two commands at once act as if one ran after the other" with scenarios {
  set_time_limit(300s)
  (first, second) = each(
    ("merge in h", "merge in h"),
    ("merge in h", "merge in elsewhere"),
    ("merge in h", "status h"),
    ("status h", "merge in h"),
    ("restore h u v2 out", "merge in h"),
    ("merge in h", "read h u p.log"),
    ("read h u p.log", "merge in h"),
  )
  with_two_visits_waiting(() => check_concurrent(first, second))
}

test "a HISTORY that another merge is making a unit's history of gets one or the other, not both"
    with scenarios {
  set_time_limit(300s)
  on_machine(() => {
    write_file("in/u/v1/p.log", a)
    write_file("other/w/v1/p.log", b)
    (first, second) = each(("merge other h/u", "merge in h"), ("merge in h", "merge other h/u"))
    check_concurrent(first, second)
  })
}

// The unit u has all three visits, and w has one, which is its only one.
fn with_two_units_merged(scene: fn()) {
  with_two_visits_waiting(() => {
    write_file("in/w/v1/p.log", a)
    expect run_command("merge in h").exit_code == 0
    scene()
  })
}

test "whatever fails in a move, the visit is whole in OUT or the history is as it was"
    with scenarios {
  set_time_limit(300s)
  with_two_units_merged(() => {
    can_swap = each(true, false)
    main_host().edit_disk((edit disk) => disk.supports_swaps = can_swap)
    status_of_w = "w/v1: 1 file\nw: p.log has 1 piece, 36 bytes and 0 gaps\n"
    (unit, visit, other, after) = each(
      (
        "u",
        "v3",
        "w",
        "u/v1: 2 files\nu/v2: 2 files\nu: p.log has 3 pieces, 92 bytes and 0 gaps\n{status_of_w}",
      ),
      ("w", "v1", "u", finished),
    )
    expect run_command("restore h {unit} {visit} copy").exit_code == 0
    other_files = snapshot("h/{other}")

    result = simulate(() => run_command("restore h {unit} {visit} out --move"))
    if each(true, false) { power_loss() }
    expect snapshot("h/{other}") == other_files
    if result.exit_code == 2 { expect result.stdout == "" }

    status = run_command("status h")
    if status == printed(after) {
      expect result.exit_code != 2 and snapshot("out") == snapshot("copy")
    } else {
      expect result.exit_code != 0 and status == printed(finished + status_of_w)
      expect run_command("restore h {unit} {visit} again --move").exit_code == 0
      power_loss()
      expect snapshot("again") == snapshot("copy")
      expect run_command("status h") == printed(after)
    }
  })
}

test "a move and another command at once act as if one ran after the other" with scenarios {
  set_time_limit(300s)
  move = "restore h u v2 in/w/v2 --move"
  (first, second) = each(
    (move, "merge in h"),
    ("merge in h", move),
    (move, "restore h u v2 out --move"),
    (move, "restore h u v1 out --move"),
    (move, "status h"),
    ("restore h u v2 out", move),
    ("restore h w v1 out --move", "merge in h"),
  )

  with_two_units_merged(() => {
    write_file("in/u/v4/p.log", c + a)
    write_file("in/w/v4/p.log", a + b)
    check_concurrent(first, second)
  })
}

test "a file that a technician adds during a merge isn't lost" with scenarios {
  with_two_visits_waiting(() => {
    merge = scenarios.start_command("merge in h")
    scenarios.wait(Duration.from_ms(each(0..80) * 4))
    write_file("in/u/v3/late.log", "late\n")
    _ = merge.wait_for_exit(1m)

    expect run_command("merge in h").exit_code == 0
    expect read_file("h/u/logs/late.log/000001.log") == "late\n"
    expect_nothing_lost("out")
  })
}
