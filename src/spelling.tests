import ./samples { bookmarks_tagged }

fn unified(groups: [(Int, Str)], text: Str = "") -> Text {
  given = hints.parse("hints", text)
  bookmarks = unify(bookmarks_tagged(groups), given, [], Synonyms(given)).bookmarks
  bookmarks.flat_map(bookmark => bookmark.tags).join(" ")
}

test "the most used spelling wins, and a tie doesn't depend on the order" {
  expect unified([(1, "IOS"), (2, "iOS"), (1, "ios")]) == "iOS iOS iOS iOS"
  expect unified([(1, "go Go")]) == "Go Go"
  expect unified([(1, "Go go")]) == "Go Go"
}

test "accents count, but not how they were typed" {
  expect unified([(2, "café"), (1, "CAFE\u{301} cafe")]) == "café café café cafe"
}

test "a same hint's first spelling wins, even if no link has it" {
  expect unified([(2, "JS go"), (1, "es")], "same: JavaScript, js, ES")
    == "JavaScript go JavaScript go JavaScript"
  expect unified([(2, "ios")], "same: iOS") == "iOS iOS"
}

test "the other hints take the links' spelling" {
  given = hints.parse("hints", "nest: Code, JS\ntop: Code\nsame: javascript, js")
  after = unify(bookmarks_tagged([(1, "code")]), given, ["CODE", "Js"], Synonyms(given))
  expect after.bookmarks[0].tags == ["code"]
  expect after.hints[0].tags == ["code", "javascript"]
  expect after.ignored == ["code", "javascript"]
}
