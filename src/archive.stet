// The history folder, which has a tree for each unit. A tree is never edited. A new one is written
// beside it and takes its place in one step, so a power cut leaves one or the other.
import io
import ./drafts { write_draft }
import ./index { Index }
import ./layout { Layout }
import ./names
import ./pool { Pool }
import ./saved { Saved, seal_name }
import ./visits

// The tree that's being written, or one that has just been replaced or removed.
const draft = ".loghistory-draft"

// On a disk that can't swap two names, a unit's old tree waits here until the new one is in place.
const aside = ".loghistory-aside"

// `save` and `remove_unit` each settle it first if they need to, so no caller has to.
pub type Archive { root: io.Folder, lock: io.Lock, was_settled_at_open: Bool = false }

// Waits until no other run is using the history.
pub fn Archive.open_to_edit(path: Path) -> Archive {
  claim if succeeds { Archive.settle returned _ }
  claim never uses files except [
    io.make_folders,
    io.Folder.open_to_edit,
    io.Folder.lock,
    Archive.settle,
  ]

  io.make_folders(path)
  root = io.Folder.open_to_edit(path)
  lock = root.lock()
  archive = Archive { root, lock, was_settled_at_open: true }
  archive.settle()
  archive
}

// Like `open_to_edit`, but it fails if there's no history, and changes nothing.
pub fn Archive.open_unsettled(path: Path) -> Archive {
  claim never uses files except [io.Folder.open_to_edit, io.Folder.lock]

  root = io.Folder.open_to_edit(path)
  lock = root.lock()
  Archive { root, lock }
}

// Waits until no other run is changing the history.
pub fn Archive.open_to_read(path: Path) -> Archive {
  root = io.Folder.open_to_read(path)
  lock = root.lock(shared: true)
  Archive { root, lock }
}

// Returns none if the unit has no history yet.
pub fn Archive.unit(self, name: Str) -> Saved? {
  for path in [Text(name), "{aside}/{name}"] {
    if @root.exists(path) { return Saved.open(@root.subfolder(path)) }
  }

  none
}

fn Archive.names_set_aside(self) -> List<Text> {
  @root.list_names(aside) catch io.Error { reason: :missing, .. } { [] }
}

// A link may stand for a unit that was moved, so it's listed too, though `unit` refuses it.
pub fn Archive.unit_names(self) -> List<Text> {
  units = Set.of(visits.folder_names(@root, with_links: true) + @names_set_aside())
  units.keys().sorted_by(name => names.sort_key(name))
}

spec fn is_in_place(unit: Str) -> Bool {
  (any io.Folder.exists(_, path) returned true { path == "{unit}/index.sha256" })
    or io.Folder.rename_new(to: unit) returned _
}

// Cleans up after a save, whether or not it finished. Every unit's tree is then in place, durably.
fn Archive.settle(self) {
  // It only removes leftovers, and only once every tree that was set aside has one in its place,
  // and the history's folder has been synced since.
  claim before io.Folder.remove_tree(_, path, _) {
    (path == draft or path == aside)
      and (any io.Folder.sync(folder, synced) returned _ {
        folder.name == @root.name and synced == ""
      })
      and last Archive.names_set_aside returned units
      and every unit in units { is_in_place(unit) }
  }

  claim before io.Folder.rename_new(_, from, to, _, _) {
    from == "{aside}/{to}" and io.Folder.sync never called
  }

  claim if succeeds {
    io.Folder.exists(path: draft) returned false or io.Folder.remove_tree(path: draft) returned _
  }

  claim if succeeds { io.Folder.sync returned _ }
  claim never uses files except [
    files.read,
    io.Folder.rename_new,
    io.Folder.sync,
    io.Folder.remove_tree,
  ]

  // If some other folder has taken a tree's name, this fails, and both stay.
  for unit in @names_set_aside() {
    if not @root.exists("{unit}/{seal_name}") { @root.rename_new("{aside}/{unit}", unit) }
  }

  // A run that was killed may not have synced its swap, and the old tree has to outlast that.
  @root.sync()
  for leftover in [draft, aside] {
    if @root.exists(leftover) { @root.remove_tree(leftover) }
  }
}

fn Archive.put_in_place(self, unit: Str, has_old_tree: Bool) {
  // The old tree only moves to where `settle` looks for it, and the draft takes its name.
  claim before io.Folder.swap(_, from, to, durable) { from == draft and to == unit and durable }
  claim before io.Folder.rename_new(_, from, to, durable, _) {
    durable and ((from == unit and to == "{aside}/{unit}") or (from == draft and to == unit))
  }

  claim if succeeds {
    io.Folder.swap returned true or io.Folder.rename_new(from: draft) returned _
  }

  claim never uses files except [io.Folder.swap, io.Folder.make_folders, io.Folder.rename_new]

  if has_old_tree {
    if @root.swap(draft, unit) { return }
    @root.make_folders(aside)
    @root.rename_new(unit, "{aside}/{unit}")
  }

  @root.rename_new(draft, unit)
}

// Makes `layout` the unit's history, durably. `present` is the index of the tree that it replaces.
pub fn Archive.save(self, unit: Str, present: read Index?, pool: Pool, layout: Layout) {
  // The new tree starts from nothing, and is whole and synced before the old one is touched.
  claim before write_draft(_, path, _, _, _, _) {
    path == draft
      and (Archive.settle returned _
        or (@was_settled_at_open and io.Folder.exists(path: draft) returned false))
  }

  claim before Archive.put_in_place(_, name, _) {
    name == unit
      and last write_draft(root, _, _, _, bytes, written) returned _
      and root.name == @root.name
      and identical(bytes, pool)
      and identical(written, layout)
      and after write_draft returned _ { Archive.settle never called }
  }

  // Nothing is moved out of the way of a unit's first tree, since nobody has loaded it.
  claim before io.Folder.swap(_, _, _, _) { present is not none }
  claim before io.Folder.rename_new(_, from, to, _, _) {
    present is not none or from == draft or from == "{aside}/{to}"
  }

  claim if succeeds {
    Archive.put_in_place returned _ and Archive.settle never failed
  }

  claim never uses files except [files.read, write_draft, Archive.put_in_place, Archive.settle]

  // If the last unit's cleanup failed, what's left of its old tree mustn't become part of this one.
  if not @was_settled_at_open or @root.exists(draft) { @settle() }

  {
    write_draft(@root, draft, unit, present, pool, layout)
    @put_in_place(unit, has_old_tree: present is not none)
  } catch e {
    @settle()
    fail e
  }

  @settle()
}

// Takes a unit's tree out of the history, durably and in one step, and then deletes it.
pub fn Archive.remove_unit(self, unit: Str) {
  // Only this unit's tree is moved, and only to where `settle` deletes it.
  claim before io.Folder.rename_new(_, from, to, durable, _) {
    from == "{aside}/{to}"
      or (from == unit and to == draft and durable and Archive.settle returned _)
  }

  claim never uses files except [io.Folder.rename_new, Archive.settle]

  // An older tree of this unit that was left aside would come back in its place.
  @settle()
  @root.rename_new(unit, draft)
  @settle()
}
