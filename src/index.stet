// The index of a unit's history, which says how to get each visit back out of it.
import codec
import json { Json }
import sha256
import ./timeline { Gap }

// A visit's file was the first `size` bytes of the history's file `start_of`.
pub data Source { start_of: Text, size: Size }

// An empty file has no source.
pub data Receipt { name: Text, folder_name: Text, folders: Set<Text>, files: Map<Text, Source?> }

// `gaps` goes by the path of each mark.
pub data LogSummary { name: Text, pieces: Size = 0, bytes: Size = 0, gaps: Map<Text, Gap> = Map() }

pub data VisitFile { visit: Text, path: Text }

// `unreadable` has the rotated files that can't be unpacked, by their visits' names and their
// paths.
pub data Index {
  logs: List<LogSummary>,
  unreadable: List<VisitFile> = [],
  checksums: Map<Text, Text>,
  visits: List<Receipt>,
}

pub Index is Json { is_saved = true }

pub fn checksum(bytes: [u8]) -> Text { codec.hex(sha256.sha256(bytes)) }
