import ./links { Bookmark }
import ./samples { bookmarks_tagged }

const rules = filing.Rules { max_depth: 3, min_links: 2, threshold: 80 }

fn outline_of(groups: [(Int, Str)]) -> Text {
  build(filing.organize(bookmarks_tagged(groups), rules)).outline()
}

expect outline_of([]) == ""

test "folders are in order of name whatever their case, and the unsorted one is last" {
  expect outline_of([(1, ""), (2, "Zoo"), (2, "code Rust"), (3, "code go")])
    == "code (5)\n  go (3)\n  Rust (2)\nZoo (2)\nUnsorted (1)\n"
}

test "the unsorted folder doesn't take the name of a tag's folder" {
  expect outline_of([(2, "Unsorted"), (1, "")]) == "Unsorted (2)\nUnsorted 2 (1)\n"
  expect outline_of([(2, "unsorted"), (1, "")]) == "unsorted (2)\nUnsorted 2 (1)\n"
}

test "links are oldest first, and those with no date are last" {
  tags: List<Text> = if each(true, false) { ["x"] } else { [] }
  top = build(
    filing.organize(
      [
        Bookmark { key: "undated", address: "undated", tags },
        Bookmark { key: "new", address: "new", saved: Moment.from_seconds(9), tags },
        Bookmark { key: "old", address: "old", saved: Moment.from_seconds(1), tags },
      ],
      rules,
    )
  )
  expect top.subfolders.value_at(0).links.map(link => link.key) == ["old", "new", "undated"]
}
