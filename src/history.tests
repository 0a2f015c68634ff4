import ./samples { folder_with }

test "a folder that's all or part of a recorded visit isn't recorded again" {
  var history = History {}
  expect history.admit("v", folder_with([("a", "1"), ("b", "2")])).is_new

  known = Admission { name: "v", is_new: false }
  expect history.admit("v", folder_with([("a", "1"), ("b", "2")])) == known
  expect history.admit("v", folder_with([("b", "2")])) == known
  expect history.admit("w", folder_with([("b", "2")])) == Admission { name: "w", is_new: true }
}

test "a folder's name may be used again for other contents" {
  var history = History {}
  _ = history.admit("v", folder_with([("a", "12")]))
  expect history.admit("v", folder_with([("a", "1")])).name == "v~2"
  expect history.admit("v", Contents { folders: Set.of(["empty"]) }).name == "v~3"
  expect history.admit("v~2", folder_with([("a", "1")])) == Admission { name: "v~2", is_new: false }
  expect history.admit("v~2", folder_with([("a", "12")])).name == "v~2~2"
  expect history.admit("v", folder_with([("a", "1")])) == Admission { name: "v~2", is_new: false }
}
