// Which folders become visits, and under which names.
import io
import json
import server/scenarios { CommandResult, main_host, read_file, run_command, write_file }
import ./drawn { DrawnFile, DrawnPath, Few, copy_in }
import ./index { Index }
import ./machine { add_visit, failure, files_below, on_machine, printed, snapshot, whole_log }
import ./samples { a, admit, b, c, folder_with, gap_mark, tree_of, visit_mark }
import ./timeline { Gap }

test "a folder that's all or part of a recorded visit isn't recorded again" {
  var history = History {}
  expect admit(edit history, "v", folder_with([("a", "1"), ("b", "2")])).is_new

  known = Admission { name: "v", is_new: false }
  expect admit(edit history, "v", folder_with([("a", "1"), ("b", "2")])) == known
  expect admit(edit history, "v", folder_with([("b", "2")])) == known
  expect admit(edit history, "w", folder_with([("b", "2")]))
    == Admission { name: "w", is_new: true }
}

test "a folder's name may be used again for other contents" {
  var history = History {}
  _ = admit(edit history, "v", folder_with([("a", "12")]))
  expect admit(edit history, "v", folder_with([("a", "1")])).name == "v~2"
  expect admit(edit history, "v", Contents { folders: Set.of(["empty"]) }).name == "v~3"
  expect admit(edit history, "v~2", folder_with([("a", "1")]))
    == Admission { name: "v~2", is_new: false }
  expect admit(edit history, "v~2", folder_with([("a", "12")])).name == "v~2~2"
  expect admit(edit history, "v", folder_with([("a", "1")]))
    == Admission { name: "v~2", is_new: false }
}

test "hidden folders, and folders with no log, aren't visits" with scenarios {
  on_machine(() => {
    write_file("in/u/.copying/p.log", a)
    write_file("in/u/photos/roof.jpg", "jpeg")
    expect run_command("merge in h") == failure(1, "u/photos wasn't merged: it has no log in it")
    expect files_below("in").size == 2 and files_below("h") == []
  })
}

test "photos are only a visit under a name that one was filed as, and get no mark" with scenarios {
  on_machine(() => {
    write_file("in/u/v1/p.log", "1\n2\n3\n4\n")
    write_file("in/u/v2/p.1.log", "1\n2\n3\n4\n5\n")
    write_file("in/u/v2/p.log", "6\n7")
    write_file("in/u/.v3/p.log", "8\n")
    write_file("in/u/photos/roof.jpg", "jpeg\n")
    summary = "u: p.log has 2 pieces, 13 bytes and 0 gaps\n"
    no_log = failure(1, "u/photos wasn't merged: it has no log in it")
    expect run_command("merge in h --keep")
      == CommandResult { ..no_log, stdout: "u/v1: merged, kept\nu/v2: merged, kept\n{summary}" }

    expect run_command("merge in h") == CommandResult {
      ..no_log,
      stdout: "u/v1: already merged, removed\nu/v2: already merged, removed\n{summary}",
    }

    write_file("in/u/v1/roof.jpg", "jpeg\n")
    write_file("in/u/v1~2/roof.jpg", "other\n")
    expect run_command("merge in h") == CommandResult {
      exit_code: 1,
      stdout: "u/v1: merged as v1~2, removed\n{summary}",
      stderr: no_log.stderr + "loghistory: u/v1~2 wasn't merged: it has no log in it\n",
    }

    expect run_command("read h u p.log --until v2")
      == printed("1\n2\n3\n4\n{visit_mark("v1")}5\n6\n{visit_mark("v2")}")
    expect run_command("read h u p.log --after v1~2")
      == failure(2, "\"v1~2\": that visit has no whole line of this log")
  })
}

test "a folder that's copied in again is known, and a reused name gets a number" with scenarios {
  on_machine(() => {
    add_visit("logs", [a, b])
    expect run_command("merge in h").stdout.starts_with("u/logs: merged, removed\n")
    add_visit("logs", [a, b])
    expect run_command("merge in h").stdout.starts_with("u/logs: already merged, removed\n")
    add_visit("logs", [b, c])
    expect run_command("merge in h").stdout.starts_with("u/logs: merged as logs~2, removed\n")
    expect whole_log() == a + b + c
  })
}

test "a visit with a number in its name is known when it's restored and filed again"
    with scenarios {
  on_machine(() => {
    for text in ["1\n2\n3\n4\n", "8\n9\n"] {
      add_visit("v1", [text])
      expect run_command("merge in h").exit_code == 0
    }

    before = snapshot(".")
    expect run_command("restore h u v1~2 in/u/v1~2") == CommandResult {}
    expect run_command("merge in h") == CommandResult {
      stdout: """
        u/v1~2: already merged, removed
        u: p.log has 2 pieces, 12 bytes and 1 gap
          logs/p.log/000002.gap: {Gap.unjoined.reason}

        """,
    }

    expect snapshot(".") == before
  })
}

test "under such a name, a folder with something new is another visit, if it has a log"
    with scenarios {
  on_machine(() => {
    for text in [a, b] {
      add_visit("v1", [text])
      expect run_command("merge in h").exit_code == 0
    }

    write_file("in/u/v1~2/roof.jpg", "jpeg")
    expect run_command("merge in h") == failure(1, "u/v1~2 wasn't merged: it has no log in it")
    add_visit("v1~2", [b])
    expect run_command("merge in h").stdout.starts_with("u/v1~2: merged as v1~2~2, removed\n")
  })
}

// Names that take a number when they're used again, that look as if they had, and that `status`
// doesn't show as they are.
table FiledName | folder: Str {
  plain         | "v"
  second        | "v~2"
  third         | "v~3"
  with_bell     | "v\u{7}"
  as_shown      | "v\u{FFFD}"
}

test "a visit that's restored under its name in status, whole or in part, is already merged" (
  visits: Few<(FiledName, Few<DrawnFile>)>,
  lost: DrawnPath,
) with scenarios {
  set_time_limit(120s)
  on_machine(() => {
    main_host().edit_disk((edit disk) => disk.supports_links = false)
    for number, (filed, files) in visits {
      copy_in("in/u/{filed.folder}", files)
      write_file("in/u/{filed.folder}/number", "{number}")
      expect run_command("merge in h").exit_code == 0

      // The name comes again with only a photo, which makes a visit that has no log.
      write_file("in/u/{filed.folder}/roof.jpg", "{number}")
      expect run_command("merge in h").exit_code == 0
    }

    text = read_file("h/u/index.json") else return
    names = json.decode_saved<Index>(text).visits.map(visit => visit.name)
    before = snapshot("h")
    for name in names {
      shown = name.replace("\u{7}", "\u{FFFD}")
      for folder in Set.of([name, shown]) {
        expect run_command("restore h u {name} in/u/{folder}").exit_code == 0
        main_host()
          .run_function(() => io.Folder.open_to_edit("in/u").remove("{folder}/{lost.name}"))

        result = run_command("merge in h")
        expect result.exit_code == 0
          and result.stdout.starts_with("u/{shown}: already merged, removed\n")
        expect files_below("in") == [] and snapshot("h") == before
      }
    }
  })
}

test "visits that were filed under one name go in the order that they arrived" {
  (first, second) = each((a, b), (b, a))
  tree = tree_of([("v", folder_with([("p.log", first)])), ("v", folder_with([("p.log", second)]))])
  expect tree.values() == [first, gap_mark(:unjoined), second]
}
