// All that has been collected from one unit: each visit, with the bytes of each of its files.
import ./names { Naming }
import ./pool { Pool, Span }

// What's in a visit folder, by the paths below it.
pub data Contents { folders: Set<Text> = Set(), files: Map<Text, List<u8>> = Map() }

// `name` is the folder's name, with a number added if an earlier visit had taken that.
pub data Visit { name: Text, folder_name: Text, folders: Set<Text>, files: Map<Text, Span> }

// The visits are in the order in which they were merged.
pub data History { pool: Pool = Pool.new(), visits: List<Visit> = [] }

// Whether it still has every visit of an earlier history, with the same bytes.
pub spec fn History.extends(self, earlier: History) -> Bool {
  earlier.visits.is_prefix_of(@visits) and @pool.extends(earlier.pool)
}

// Whether it has just the visits of an earlier history that have another name, with the same bytes.
pub spec fn History.is_without(self, earlier: History, name: Str) -> Bool {
  @visits == earlier.visits.filter(visit => visit.name != name) and @pool.extends(earlier.pool)
}

pub data Admission { name: Text, is_new: Bool }

// Whether it has all of these folders and files. `is_same` compares one of its files with theirs.
fn Visit.has_all<F>(
  self,
  folders: Set<Text>,
  files: Map<Text, F>,
  is_same: fn(Span, F) -> Bool,
) -> Bool {
  @folders.has_all(folders)
    and files.all((path, file) => @files.get(path) is some(own) and is_same(own, file))
}

fn History.holds(self, position: Int, contents: Contents) -> Bool {
  Contents { folders, files } = contents
  @visits[position].has_all(folders, files, (own, bytes) => @pool.bytes(own) == bytes)
}

// Returns the positions of the visits that a folder with this name may be: first those that have
// the name, and then those that were filed under it, such as v1~2 for v1.
fn History.namesakes(self, folder_name: Str) -> List<Int> {
  var named = List<Int>(), filed = List<Int>()
  for position, visit in @visits {
    if names.stands_for(folder_name, visit.name) {
      named.push(position)
    } else if visit.folder_name == folder_name {
      filed.push(position)
    }
  }

  named + filed
}

fn History.free_name(self, folder_name: Str) -> Text {
  var name: Text = folder_name, number = 1
  while @visits.any(visit => visit.name == name) {
    number += 1
    name = "{folder_name}~{number}"
  }

  name
}

// Records a new visit, and returns its name.
fn History.add(edit self, folder_name: Str, take contents: Contents) -> Text {
  claim @extends(old self)
  claim every visit in old @visits { visit.name != result }

  Contents { folders, files } = take contents
  var spans = Map<Text, Span>()
  for path, bytes in take files { spans[path] = @pool.add(bytes) }

  name = @free_name(folder_name)
  @visits.push(Visit { name, folder_name, folders, files: spans })
  name
}

// Decides which visit a folder is, and records it if it's a new one. Returns none if it isn't a
// visit, which keeps a mistyped command from taking in a folder of photos.
pub fn History.admit<E>(
  edit self,
  folder_name: Str,
  has_log: Bool,
  read_folder: fn() -> Contents fails E,
) -> Admission? {
  claim @extends(old self)
  claim if succeeds and result is some(admission) and admission.is_new {
    every visit in old @visits { visit.name != admission.name }
  }

  namesakes = @namesakes(folder_name)

  // With no log and no namesake, nothing in it could make it a visit, so it isn't read.
  if has_log or not namesakes.is_empty() {
    contents = read_folder()

    // It may have been kept, restored or copied in twice, or be what an interrupted removal left.
    if namesakes.first_where(position => @holds(position, contents)) is some(known) {
      return Admission { name: @visits[known].name, is_new: false }
    }

    // Under a name that a visit was filed as, it needs no log. It may be what's left of that visit,
    // with a file that came late.
    if has_log or namesakes.any(position => @visits[position].folder_name == folder_name) {
      return Admission { name: @add(folder_name, contents), is_new: true }
    }
  }

  none
}

// The visit's bytes stay in the pool, but a plan only saves those that some visit has.
pub fn History.forget(edit self, name: Str) {
  claim @is_without(old self, name)

  @visits.retain(visit => visit.name != name)
}

// Whether a later visit was filed under this one's name with all that it holds, as when a copy is
// merged before it's finished. Had they come the other way round, this one wouldn't be recorded.
pub fn History.is_superseded(self, position: Int) -> Bool {
  visit = @visits[position]
  @visits[position + 1..].any(later => {
    later.folder_name == visit.folder_name
      and later.has_all(visit.folders, visit.files, (own, span) => {
        own == span or @pool.bytes(own) == @pool.bytes(span)
      })
  })
}

// What the files' names show. It doesn't yet tell logs apart by their folders.
pub fn History.naming(self) -> Naming {
  var naming = Naming.new()
  for visit in @visits { naming.learn(visit.files.keys()) }
  naming
}
