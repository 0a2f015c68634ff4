import system { FakeDisk }
import ./history { Contents, History }
import ./problem { Problem }
import ./samples { admit, folder_with, lines }

with Fs, Disk, FileInfo, FileControl = FakeDisk.new()

fn first() -> Contents {
  files = folder_with([("p.log.1", lines("a", 9)), ("p.log", lines("b", 5)), ("etc/empty", "")])
  Contents { ..files, folders: Set.of(["etc", "unused"]) }
}

fn second() -> Contents {
  folder_with([("p.log.2", lines("a", 9)), ("p.log.1", lines("b", 9))])
}

fn add_visit(name: Str, contents: Contents) {
  archive = Archive.open_to_edit("h")
  present = archive.unit("u")
  var history = present?.load() else History {}
  _ = admit(edit history, name, contents)
  planned = layout.plan(edit history)
  archive.save("u", present?.index, history.pool, planned)
}

fn recover(name: Str) -> Contents? { (try Archive.open_to_read("h").unit("u")).recover(name) }

test "visits read back after the history has grown, with or without swaps and links" {
  Fs.supports_swaps = each(true, false)
  Fs.supports_links = each(true, false)
  add_visit("v1", first())
  add_visit("v2", second())
  expect recover("v1") == first() and recover("v2") == second() and recover("v3") is none
  expect io.list_names("h") == ["u"]
}

test "a power cut at any point of a save keeps the earlier visits" {
  Fs.supports_swaps = each(true, false)
  add_visit("v1", first())
  Disk.power_loss_after = each(0..45)
  was_saved = {
    add_visit("v2", second())
    true
  } catch _ {
    false
  }

  Disk.restart(each(0..4))

  expect recover("v1") == first()
  if was_saved { expect recover("v2") == second() }

  add_visit("v2", second())
  expect recover("v1") == first() and recover("v2") == second()
  expect io.list_names("h") == ["u"]
}

test "what another unit's failed cleanup left doesn't become part of a history" {
  archive = Archive.open_to_edit("h")
  Fs.write_file("h/{draft}/logs/p.log/000007.log", "another unit's\n")
  var history = History {}
  _ = admit(edit history, "v1", first())
  planned = layout.plan(edit history)
  archive.save("u", none, history.pool, planned)
  expect io.list_names("h/u/logs/p.log") == ["000001.log", "000002.log"]
}

test "a history that was changed, or has a stranger's file in it, isn't built on" {
  add_visit("v1", first())
  path = each("h/u/logs/p.log/000001.log", "h/u/index.json", "h/u/index.sha256", "h/u/notes.txt")
  Fs.write_file(path, "changed")
  expect add_visit("v2", second()) fails Problem { .. }
  expect Fs.files[path] == "changed".bytes
}

test "a unit is removed whole or not at all, at any point of a power cut" {
  add_visit("v1", first())
  Disk.power_loss_after = each(0..30)
  was_removed = {
    Archive.open_to_edit("h").remove_unit("u")
    true
  } catch _ {
    false
  }

  Disk.restart(each(0..4))

  left = recover("v1")
  expect left is none or (left == first() and not was_removed)
  _ = Archive.open_to_edit("h")
  expect recover("v1") == left
  expect io.list_names("h") == if left is none { [] } else { ["u"] }
}

test "an older tree that was left aside doesn't come back when its unit is removed" {
  add_visit("v1", first())
  archive = Archive.open_to_edit("h")
  Fs.write_file("h/{aside}/u/index.json", "older")
  archive.remove_unit("u")
  expect io.list_names("h") == []
}

// On a disk with no swaps, a power cut can leave the tree aside, and h/u then passes for a free
// name.
test "a tree that was left aside isn't deleted for some other folder that took its name" {
  add_visit("v1", first())
  io.make_folders("h/{aside}")
  io.rename("h/u", "h/{aside}/u")
  Fs.write_file("h/u/w/index.json", "another history's")
  expect Archive.open_to_edit("h") fails io.Error { reason: :exists, .. }

  io.rename("h/u", "elsewhere")
  _ = Archive.open_to_edit("h")
  expect recover("v1") == first()
}
