// Which files make up a log, and which of those with one number count.
import ./drawn { Wording }
import ./history { Contents }
import ./layout { plan }
import ./samples { a, b, folder_with, gap_mark, history_of, lines, logs_of, tree_of }

test "each dated file is a log of its own" {
  tree = tree_of([("v", folder_with([("p-2026.05.04.log", a), ("p-2026.05.05.log", b)]))])
  expect tree == Map.of_pairs([
    ("logs/p-2026.05.04.log/000001.log", a),
    ("logs/p-2026.05.05.log/000001.log", b),
  ])
}

test "of two copies with one age, the shorter is stored apart" {
  expect tree_of([("v", folder_with([("p.1.log", "a 0\n"), ("p.log.1", a)]))])
    == Map.of_pairs([("logs/p.log/000001.log", a), ("other/v/p.1.log", "a 0\n")])
}

test "two different files with one age are both in the log, and neither is given that place" {
  files = folder_with([("p.log.2", a), ("p.1.log", "x\n"), ("p.log.1", "y\n"), ("p.log", b)])
  (missing, unjoined) = (gap_mark(:file_missing), gap_mark(:unjoined))
  expect tree_of([("v", files)]).values() == [a, missing, b, unjoined, "x\n", unjoined, "y\n"]
}

test "a file whose number is in doubt isn't folded into another file of its visit" {
  banner = lines("boot", 4)
  files = folder_with([("p.1.log", b), ("p.log.1", banner), ("p.log", banner + a)])
  unjoined = gap_mark(:unjoined)
  expect tree_of([("v", files)]).values() == [banner + a, unjoined, b, unjoined, banner]
}

table FileName | path: Str {
  live         | "p.log"
  zero         | "p.log.0"
  first        | "p.log.1"
  first_again  | "p.1.log"
  second       | "p.log.2"
  nested       | "old/p.log"
  other        | "conf"
}

fn visits_with(folders: [Map<FileName, Wording>]) -> List<(Text, Contents)> {
  var visits = List<(Text, Contents)>()
  for number, files in folders {
    var contents = Contents {}
    for name, wording in files { contents.files[name.path] = copy wording.text.bytes }
    visits.push(("v{number}", contents))
  }

  visits
}

test "whatever the visits hold, no file of a log's history stands for two files of one visit" (
  folders: List<Map<FileName, Wording>>,
) {
  var history = history_of(visits_with(folders))
  for receipt in plan(edit history).index.visits {
    sources = receipt.files.values().filter_map(source => source?.start_of)
    pieces = sources.filter(path => path.starts_with("logs/"))
    expect Set.of(pieces).size == pieces.size
  }
}

test "any visits can be laid out, and their order of arrival doesn't change the logs" (
  folders: List<Map<FileName, Wording>>,
) {
  visits = visits_with(folders)
  expect logs_of(visits) == logs_of(visits.reversed())
}
