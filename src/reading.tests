// These tests run the real read command on a simulated machine.
import gzip
import server/scenarios { CommandResult, run_command, write_file }
import ./machine { after_merging, failure, printed }
import ./samples { gap_mark, lacks, lines, visit_mark }

const a = lines("a", 4)
const b = lines("b", 4)
const unjoined = gap_mark(:unjoined)

test "the pieces and gaps come in order, and a line that was cut short is ended" with scenarios {
  after_merging([("u/v1/p.log.1", a), ("u/v1/p.log", "x\r\ny"), ("u/v2/p.log", "z")], () => {
    expect run_command("read h u p.log") == printed("{a}x\r\n{visit_mark("v1")}y\n{unjoined}z\n")
  })
}

test "an empty piece adds no line" with scenarios {
  after_merging([("u/v1/p.log.1", ""), ("u/v2/p.log", "z")], () => {
    expect run_command("read h u p.log") == printed("{unjoined}z\n")
  })
}

test "marks at one place come in the order of status, and not of arrival" with scenarios {
  after_merging([("u/v10/p.log", a)], () => {
    write_file("in/u/v2/p.log", a)
    write_file("in/u/v10/p.log", a + "x")
    write_file("in/u/v1\n/p.log", a)
    expect run_command("merge in h").exit_code == 0

    marks = ["v1\u{FFFD}", "v2", "v10", "v10~2"].map(visit => visit_mark(visit)).join("")
    expect run_command("read h u p.log") == printed("{a}{marks}x\n")
  })
}

// The packed file is the start of both pieces, and only its place says which it's a copy of.
test "a packed file's lines count, in the piece that the merge joined it to" with scenarios {
  after_merging(
    [("u/v1/p.log.2", "ok\nok\n"), ("u/v1/p.log.1", a), ("u/v1/p.log", "ok\nok\n")],
    () => {
      write_file("in/u/v2/p.log.2.gz", gzip.compress(a))
      write_file("in/u/v2/p.log.1.gz", gzip.compress("ok\n"))
      write_file("in/u/v3/p.log.2.gz", gzip.compress(a))
      write_file("in/u/v3/p.log.3.gz", gzip.compress("ok\nok\n"))
      expect run_command("merge in h").exit_code == 0
      expect run_command("read h u p.log")
        == printed("ok\nok\n{a}{visit_mark("v3")}ok\n{visit_mark("v2")}ok\n{visit_mark("v1")}")
    },
  )
}

test "the log's own files that can't be unpacked are named, as status names them" with scenarios {
  files: List<(Text, Text)> = [
    ("u/v2/modem/e.log", "x"),
    ("u/v2/modem/e.log.1.gz", "cut"),
    ("u/v2/panel/e.log", "y"),
    ("u/v2/panel/e.log.1.xz", "packed"),
    ("u/v2/modem/p.log.1.xz", "packed"),
    ("u/v10/log/modem/e.2.log.zst", "packed"),
  ]

  after_merging(files, () => {
    expect run_command("read h u modem/e.log") == CommandResult {
      stdout: "x\n",
      stderr: """
        u: v2/modem/e.log.1.gz can't be unpacked, so its lines may be missing
        u: v10/log/modem/e.2.log.zst can't be unpacked, so its lines may be missing

        """,
    }
  })
}

// v2 and v3 saw the same, and v4 has no whole line.
const four_visits: List<(Text, Text)> = [
  ("u/v1/p.log", a),
  ("u/v2/p.log", a + b),
  ("u/v3/p.log", a + b),
  ("u/v4/p.log", "z"),
  ("u/v4/p.log.1.xz", "packed"),
]

test "a range runs from after one mark to after another, and has the same warnings" with scenarios {
  after_merging(four_visits, () => {
    (range, stdout) = each(
      ("--until v1", a + visit_mark("v1")),
      ("--after v2", "{visit_mark("v3")}{unjoined}z\n"),
      ("--after v1 --until v2", b + visit_mark("v2")),
      ("--until v3 --after v2", visit_mark("v3")),
      ("--after v2 --until v2", ""),
    )

    stderr = "u: v4/p.log.1.xz can't be unpacked, so its lines may be missing\n"
    expect run_command("read h u p.log {range}") == CommandResult { stdout, stderr }
  })
}

test "a range needs its marks, in order, or not even a warning is printed" with scenarios {
  after_merging(four_visits, () => {
    (range, message) = each(
      ("--after v4", "\"v4\": that visit has no whole line of this log"),
      ("--after v1 --until v4", "\"v4\": that visit has no whole line of this log"),
      ("--until v5", "\"v5\": no such visit in the unit's history"),
      ("--after v2 --until v1", "\"v1\": its mark comes before that of --after"),
      ("--after v3 --until v2", "\"v2\": its mark comes before that of --after"),
    )

    expect run_command("read h u p.log {range}") == failure(2, message)
  })
}

test "only a unit that status lists can be read" with scenarios {
  after_merging([("u/v1/p.log", a)], () => {
    unit = each("w", "u/logs", "u/", "./u", "../h/u")
    result = run_command("read h {unit} p.log")
    expect result.exit_code == 2 and result.stdout == ""
    expect result.stderr.ends_with(": no such unit in the history\n")
  })
}

test "an unknown log is refused with a list of the unit's logs" with scenarios {
  files: List<(Text, Text)> = [
    ("u/v1/modem/e.log", a),
    ("u/v1/panel/e.log", b),
    ("u/v1/q.log.1.xz", "packed"),
    ("w/v1/p.log", ""),
  ]

  after_merging(files, () => {
    log = each("e.log", "q.log")
    expect run_command("read h u {log}")
      == failure(2, "\"u/{log}\": no such log; the unit has modem/e.log, panel/e.log")
    expect run_command("read h w p.log")
      == failure(2, "\"w/p.log\": no such log; the unit has none")
  })
}

test "a unit that's damaged isn't read, even if the log itself is whole" with scenarios {
  after_merging([("u/v1/p.log", a), ("u/v1/conf", "id=7")], () => {
    (path, reason) = each(
      ("h/u/other/v1/conf", "damaged or edited since it was saved"),
      ("h/u/notes.txt", "not part of the history; move it out"),
    )

    write_file(path, "changed")
    expect run_command("read h u p.log") == failure(2, "\"{path}\": {reason}")
  })
}

// In u a visit was copied in mid-line, in w two power cuts lost lines, and y has banners.
const three_units: List<(Text, Text)> = [
  ("u/v1/p.log", "a1\na2\na3\na4\na"),
  ("u/v2/p.log.1", "a1\na2\na3\na4\na5\na6\n"),
  ("u/v2/p.log", "b1\nb2\n"),
  ("u/v3/p.log.1", "a1\na2\na3\na4\na5\na6\n"),
  ("u/v3/p.log", "b1\nb2\n"),
  ("u/v10/p.log", "z1\nz2\nz"),
  ("u/v10/p.log.1.xz", "packed"),
  ("w/v1/p.log.1", "a1\na2\na3\na4\n"),
  ("w/v1/p.log", "b1\nb2\nb3\nb4\nx1\n"),
  ("w/v2/p.log.1", "a1\na2\na3\na4\n"),
  ("w/v2/p.log", "b1\nb2\nb3\nb4\nb5\nb6\nx2\nx"),
  ("w/v3/p.log.2", "a1\na2\na3\na4\n"),
  ("w/v3/p.log.1", "b1\nb2\nb3\nb4\nb5\nb6\nb7\n"),
  ("w/v3/p.log", "c1\n"),
  ("y/v1/p.log.1", "s1\ns2\ns3\ns4\na1\na2\na3\na4\n"),
  ("y/v1/p.log", "s1\ns2\ns3\ns4\nx1\n"),
  ("y/v1/boot.log", "k1\nk2\nk3\nk4\nsunny\n"),
  ("y/v2/p.log.1", "s1\ns2\ns3\ns4\na1\na2\na3\na4\n"),
  ("y/v2/p.log", "s1\ns2\ns3\ns4\ny1\n"),
  ("y/v2/boot.log", "k1\nk2\nk3\nk4\ncloudy\n"),
]

fn expect_text(command: Str, parts: [Text]) {
  expect run_command(command) == printed(parts.join(""))
}

test "a log reads as one text, dated by its visits" with scenarios {
  after_merging(three_units, () => {
    expect run_command("read h u p.log") == CommandResult {
      stdout: "a1\na2\na3\na4\n{visit_mark("v1")}a5\na6\nb1\nb2\n{visit_mark("v2")}{visit_mark("v3")}"
        + "{unjoined}z1\nz2\n{visit_mark("v10")}z\n",
      stderr: "u: v10/p.log.1.xz can't be unpacked, so its lines may be missing\n",
    }

    expect run_command("read h u p.log --after v3 --until v2")
      == failure(2, "\"v2\": its mark comes before that of --after")
  })
}

test "the lines that versions share are printed once" with scenarios {
  after_merging(three_units, () => {
    second = "{lacks("1 line")}b5\nb6\nx2\n{visit_mark("v2")}"
    expect_text("read h w p.log --after v1 --until v2", [second])
    expect_text("read h w p.log", [
      "a1\na2\na3\na4\nb1\nb2\nb3\nb4\nx1\n{visit_mark("v1")}",
      second,
      "x\n{lacks("2 lines")}b7\nc1\n{visit_mark("v3")}",
    ])
  })
}

test "a banner that the unit repeated is printed each time" with scenarios {
  after_merging(three_units, () => {
    expect_text("read h y p.log", [
      "s1\ns2\ns3\ns4\na1\na2\na3\na4\ns1\ns2\ns3\ns4\nx1\n{visit_mark("v1")}",
      "--- GAP: two visits have different contents for one file, so both are kept ---\n",
      "s1\ns2\ns3\ns4\ny1\n{visit_mark("v2")}",
    ])

    expect_text("read h y boot.log --after v1", [
      unjoined,
      "k1\nk2\nk3\nk4\ncloudy\n",
      visit_mark("v2"),
    ])
    expect run_command("read h y power.log")
      == failure(2, "\"y/power.log\": no such log; the unit has boot.log, p.log")
  })
}
