import ./samples { bookmarks_tagged }

fn unified(groups: [(Int, Str)]) -> Text {
  unify(bookmarks_tagged(groups)).flat_map(bookmark => bookmark.tags).join(" ")
}

test "the most used spelling wins, and a tie doesn't depend on the order" {
  expect unified([(1, "IOS"), (2, "iOS"), (1, "ios")]) == "iOS iOS iOS iOS"
  expect unified([(1, "go Go")]) == "Go Go"
  expect unified([(1, "Go go")]) == "Go Go"
}

test "accents count, but not how they were typed" {
  expect unified([(2, "café"), (1, "CAFE\u{301} cafe")]) == "café café café cafe"
}
