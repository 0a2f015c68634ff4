// All that has been collected from one unit: each visit, with the bytes of each of its files.
import ./names { Naming }
import ./pool { Pool, Span }

// What's in a visit folder, by the paths below it.
pub data Contents { folders: Set<Text> = Set(), files: Map<Text, List<u8>> = Map() }

// `name` is the folder's name, with a number added if an earlier visit had taken that.
pub data Visit { name: Text, folder_name: Text, folders: Set<Text>, files: Map<Text, Span> }

// The visits are in the order in which they were merged.
pub data History { pool: Pool = Pool.new(), visits: List<Visit> = [] }

// Whether it still has every visit of an earlier history, with the same bytes.
pub spec fn History.extends(self, earlier: History) -> Bool {
  earlier.visits.is_prefix_of(@visits) and @pool.extends(earlier.pool)
}

// Whether it has just the visits of an earlier history that have another name, with the same bytes.
pub spec fn History.is_without(self, earlier: History, name: Str) -> Bool {
  @visits == earlier.visits.filter(visit => visit.name != name) and @pool.extends(earlier.pool)
}

pub data Admission { name: Text, is_new: Bool }

fn History.holds(self, visit: Visit, contents: Contents) -> Bool {
  visit.folders.has_all(contents.folders) and contents.files.all((path, bytes) => {
    visit.files.get(path) is some(span) and @pool.bytes(span) == bytes
  })
}

// Returns the name of a visit that had all of this, and that has the folder's name or was filed
// under it.
pub fn History.recorded_as(self, folder_name: Str, contents: Contents) -> Text? {
  for visit in @visits {
    if names.stands_for(folder_name, visit.name) and @holds(visit, contents) { return visit.name }
  }

  @visits.first_where(visit => visit.folder_name == folder_name and @holds(visit, contents))?.name
}

fn History.free_name(self, folder_name: Str) -> Text {
  var name: Text = folder_name, number = 1
  while @visits.any(visit => visit.name == name) {
    number += 1
    name = "{folder_name}~{number}"
  }

  name
}

// Records a visit, unless an earlier one of that name had all of this. Such a folder has been kept,
// restored or copied in twice, or is what an interrupted removal left.
pub fn History.admit(edit self, folder_name: Str, take contents: Contents) -> Admission {
  claim @extends(old self)
  claim if result.is_new {
    every visit in old @visits { visit.name != result.name }
  }

  if @recorded_as(folder_name, contents) is some(known) {
    return Admission { name: known, is_new: false }
  }

  Contents { folders, files } = take contents
  var spans = Map<Text, Span>()
  for path, bytes in take files { spans[path] = @pool.add(bytes) }

  name = @free_name(folder_name)
  @visits.push(Visit { name, folder_name, folders, files: spans })
  Admission { name, is_new: true }
}

// The visit's bytes stay in the pool, but a plan only saves those that some visit has.
pub fn History.forget(edit self, name: Str) {
  claim @is_without(old self, name)

  @visits.retain(visit => visit.name != name)
}

// Whether a later visit was filed under this one's name with all that it holds, as when a copy is
// merged before it's finished. Had they come the other way round, this one wouldn't be recorded.
pub fn History.is_superseded(self, position: Int) -> Bool {
  visit = @visits[position]
  @visits[position + 1..].any(later => {
    later.folder_name == visit.folder_name
      and later.folders.has_all(visit.folders)
      and visit.files.all((path, span) => {
        later.files.get(path) is some(other)
          and (other == span or @pool.bytes(other) == @pool.bytes(span))
      })
  })
}

// What the files' names show. It doesn't yet tell logs apart by their folders.
pub fn History.naming(self) -> Naming {
  var naming = Naming.new()
  for visit in @visits { naming.learn(visit.files.keys()) }
  naming
}
