// Shows that a log stays in a tree as the tree grows.
part of layout

spec fn has_all(files: Map<Text, Span>, earlier: Map<Text, Span>) -> Bool {
  every path, span in earlier { files.get(path) == span }
}

proof fn still_shown(
  files: Map<Text, Span>,
  more_files: Map<Text, Span>,
  pool: Pool,
  folder: Str,
  pieces: [Piece],
) {
  require shows_log(files, pool, folder, pieces), has_all(more_files, files)
  claim shows_log(more_files, pool, folder, pieces)
}
