// Runs the real main while the power, the disk and other people get in its way.
import server/scenarios {
  CommandResult, check_concurrent, main_host, power_loss, read_file, run_command, write_file,
}
import ./main
import ./samples { lines }

const a = lines("a", 9)
const b = lines("b", 9)
const c = lines("c", 9)

// v2 is merged first. v1 then renumbers the pieces, and v3 makes one longer.
const visit_files: List<(Text, Text)> = [
  ("v1/p.log.1", a),
  ("v1/p.log", lines("b", 5)),
  ("v2/p.log.1", b),
  ("v2/p.log", lines("c", 5)),
  ("v3/p.log", c),
  ("v3/etc/unit.conf", "id=7"),
]

fn copy_in(visit: Str) {
  for (path, text) in visit_files {
    if path.starts_with(visit) { write_file("in/u/{path}", text) }
  }
}

fn with_two_visits_waiting(scene: fn()) {
  scenarios.run(main.main, autostart: false, () => {
    copy_in("v2")
    expect run_command("merge in h").exit_code == 0
    copy_in("v1")
    copy_in("v3")
    scene()
  })
}

// Each visit is whole, either in its folder or in the history.
fn expect_nothing_lost(out: Str) {
  for visit in ["v1", "v2", "v3"] {
    is_restored = run_command("restore h u {visit} {out}-{visit}").exit_code == 0
    for (path, text) in visit_files {
      if path.starts_with(visit) {
        expect read_file(if is_restored { "{out}-{path}" } else { "in/u/{path}" }) == text
      }
    }
  }
}

const finished = """
  u/v1: 2 files
  u/v2: 2 files
  u/v3: 2 files
  u: p.log has 3 pieces, 108 bytes and 0 gaps

  """

test "whatever fails, no visit is lost, and the next merge finishes the work" with scenarios {
  set_time_limit(300s)
  with_two_visits_waiting(() => {
    can_swap = each(true, false)
    main_host().edit_disk((edit disk) => disk.supports_swaps = can_swap)
    _ = simulate(() => run_command("merge in h"))
    if each(true, false) { power_loss() }
    expect_nothing_lost("first")

    expect run_command("merge in h").exit_code == 0
    power_loss()
    paths = main_host().edit_disk((edit disk) => disk.files.keys())
    expect not paths.any(path => path.starts_with("in/"))
    expect_nothing_lost("second")
    expect run_command("status h").stdout == finished
  })
}

test "a power cut after a failed merge and its retry loses nothing" with scenarios {
  set_time_limit(300s)
  with_two_visits_waiting(() => {
    _ = simulate(() => run_command("merge in h"))
    expect run_command("merge in h").exit_code == 0
    power_loss()
    expect_nothing_lost("out")
  })
}

test "whatever fails for one unit, none of its files end up in the next one's history"
    with scenarios {
  set_time_limit(300s)
  with_two_visits_waiting(() => {
    write_file("in/w/v1/w.log", a)
    _ = simulate(() => run_command("merge in h"))
    expect run_command("merge in h").exit_code == 0
    expect run_command("status h") == CommandResult {
      stdout: finished + "w/v1: 1 file\nw: w.log has 1 piece, 36 bytes and 0 gaps\n",
    }
  })
}

test "whatever fails in the very first merge, no visit is lost" with scenarios {
  set_time_limit(300s)
  scenarios.run(main.main, autostart: false, () => {
    for visit in ["v1", "v2", "v3"] { copy_in(visit) }
    _ = simulate(() => run_command("merge in h"))
    expect run_command("merge in h").exit_code == 0
    power_loss()
    expect_nothing_lost("out")
  })
}

test "two commands at once act as if one ran after the other" with scenarios {
  set_time_limit(300s)
  (first, second) = each(
    ("merge in h", "merge in h"),
    ("merge in h", "merge in elsewhere"),
    ("merge in h", "status h"),
    ("status h", "merge in h"),
    ("restore h u v2 out", "merge in h"),
    ("merge in h", "read h u p.log"),
    ("read h u p.log", "merge in h"),
  )
  with_two_visits_waiting(() => check_concurrent(first, second))
}

test "a file that a technician adds during a merge isn't lost" with scenarios {
  with_two_visits_waiting(() => {
    merge = scenarios.start_command("merge in h")
    scenarios.wait(Duration.from_ms(each(0..80) * 4))
    write_file("in/u/v3/late.log", "late\n")
    _ = merge.wait_for_exit(1m)

    expect run_command("merge in h").exit_code == 0
    expect read_file("h/u/logs/late.log/000001.log") == "late\n"
    expect_nothing_lost("out")
  })
}
