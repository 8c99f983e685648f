fn saved_at(key: Str, seconds: u32?) -> Bookmark {
  Bookmark { key, address: key, saved: seconds.map(n => Moment.from_seconds(n)) }
}

expect merge([]).is_empty()

test "the earliest date is kept wherever it comes, and a missing date isn't early" {
  merged = merge([
    saved_at("a", none),
    saved_at("b", none),
    saved_at("a", 4_000_000_000),
    saved_at("a", 5),
    saved_at("a", 5),
    saved_at("a", 9),
    saved_at("a", none),
  ])
  expect merged.map(link => link.key) == ["a", "b"]
  expect merged[0].saved == Moment.from_seconds(5)
  expect merged[1].saved is none
}

test "a link has the first spelling and title, and every tag and note" {
  merged = merge([
    Bookmark { key: "a", address: "A", tags: ["x", "x"], note: "one" },
    Bookmark { key: "a", address: "a", title: "First", tags: ["y", "x"] },
    Bookmark { key: "a", address: "a", title: "Second", note: "two" },
    Bookmark { key: "a", address: "a", note: "one" },
  ])
  expect merged.size == 1
  expect merged[0].address == "A" and merged[0].title == "First"
  expect merged[0].tags.keys() == ["x", "y"]
  expect merged[0].notes.keys() == ["one", "two"]
}
