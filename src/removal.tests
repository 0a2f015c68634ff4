import file_details
import system { FakeDisk }
import ./archive { Archive }
import ./history { History }
import ./layout
import ./samples { admit, lines }

with Fs, Disk, FileInfo, FileControl = FakeDisk.new()

// Saves the visit in/v in the history, and leaves its folder.
fn merge_visit() {
  Fs.write_file("in/v/p.log", lines("a", 9))
  Fs.write_file("in/v/sub/deep/z.conf", "z")
  visit = io.Folder.open_to_read("in/v")
  var history = History {}
  _ = admit(edit history, "v", visits.read(visit, visits.list(visit)))
  planned = layout.plan(edit history)
  Archive.open_to_edit("h").save("u", none, history.pool, planned)
}

fn remove() {
  history = Archive.open_to_read("h").unit("u") else panic("it was saved")
  remove_visit(io.Folder.open_to_edit("in"), "v", history, "v")
}

test "a visit that the history gives back is removed" {
  merge_visit()
  remove()
  expect io.list_names("in") == []
}

type Mishap = grown | cut | new_file | new_folder | link | pipe | history_damaged

test "nothing is removed from a visit that the history doesn't give back in full" {
  merge_visit()
  match each(Mishap.all) {
    :grown => Fs.write_file("in/v/sub/deep/z.conf", "zz")
    :cut => Fs.write_file("in/v/sub/deep/z.conf", "")
    :new_file => Fs.write_file("in/v/zz", "")
    :new_folder => io.make_folders("in/v/zz")
    :link => file_details.make_symlink("p.log", "in/v/zz")
    :pipe => file_details.make_pipe("in/v/zz", 0o600)
    :history_damaged => Fs.write_file("h/u/other/v/sub/deep/z.conf", "y")
  }

  expect remove() fails Problem { .. }
  expect io.exists("in/v/p.log") and io.exists("in/v/sub/deep/z.conf")
}

test "a card that's mounted in a visit is left as it is" {
  io.make_folders("in/v/sub")
  Fs.mount(each("in/v", "in/v/sub"))
  merge_visit()
  expect remove() fails Problem { reason: "another disk is mounted there", .. }
  expect io.exists("in/v/p.log") and io.exists("in/v/sub/deep/z.conf")
}
