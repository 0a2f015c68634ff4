import server/scenarios { CommandResult, run_command, write_file }
import ./machine { failure, on_machine, printed }
import ./samples { admit, folder_with, visit_mark }

test "a folder that's all or part of a recorded visit isn't recorded again" {
  var history = History {}
  expect admit(edit history, "v", folder_with([("a", "1"), ("b", "2")])).is_new

  known = Admission { name: "v", is_new: false }
  expect admit(edit history, "v", folder_with([("a", "1"), ("b", "2")])) == known
  expect admit(edit history, "v", folder_with([("b", "2")])) == known
  expect admit(edit history, "w", folder_with([("b", "2")]))
    == Admission { name: "w", is_new: true }
}

test "a folder's name may be used again for other contents" {
  var history = History {}
  _ = admit(edit history, "v", folder_with([("a", "12")]))
  expect admit(edit history, "v", folder_with([("a", "1")])).name == "v~2"
  expect admit(edit history, "v", Contents { folders: Set.of(["empty"]) }).name == "v~3"
  expect admit(edit history, "v~2", folder_with([("a", "1")]))
    == Admission { name: "v~2", is_new: false }
  expect admit(edit history, "v~2", folder_with([("a", "12")])).name == "v~2~2"
  expect admit(edit history, "v", folder_with([("a", "1")]))
    == Admission { name: "v~2", is_new: false }
}

test "photos are only a visit under a name that one was filed as, and get no mark" with scenarios {
  on_machine(() => {
    write_file("in/u/v1/p.log", "1\n2\n3\n4\n")
    write_file("in/u/v2/p.1.log", "1\n2\n3\n4\n5\n")
    write_file("in/u/v2/p.log", "6\n7")
    write_file("in/u/.v3/p.log", "8\n")
    write_file("in/u/photos/roof.jpg", "jpeg\n")
    summary = "u: p.log has 2 pieces, 13 bytes and 0 gaps\n"
    no_log = failure(1, "u/photos wasn't merged: it has no log in it")
    expect run_command("merge in h --keep")
      == CommandResult { ..no_log, stdout: "u/v1: merged, kept\nu/v2: merged, kept\n{summary}" }

    expect run_command("merge in h") == CommandResult {
      ..no_log,
      stdout: "u/v1: already merged, removed\nu/v2: already merged, removed\n{summary}",
    }

    write_file("in/u/v1/roof.jpg", "jpeg\n")
    write_file("in/u/v1~2/roof.jpg", "other\n")
    expect run_command("merge in h") == CommandResult {
      exit_code: 1,
      stdout: "u/v1: merged as v1~2, removed\n{summary}",
      stderr: no_log.stderr + "loghistory: u/v1~2 wasn't merged: it has no log in it\n",
    }

    expect run_command("read h u p.log --until v2")
      == printed("1\n2\n3\n4\n{visit_mark("v1")}5\n6\n{visit_mark("v2")}")
    expect run_command("read h u p.log --after v1~2")
      == failure(2, "\"v1~2\": that visit has no whole line of this log")
  })
}
