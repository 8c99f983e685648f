const post = `"href":"https://a.example","time":"1970-01-01T01:25:00+01:00","tags":" a  b,c"`

test "a post is read with its title, note, date and tags" {
  expect read("[\{{post},\"description\":\"A\\npage\",\"extended\":\"Hi\",\"toread\":\"no\"}]") == [
    Bookmark {
      key: "https://a.example/",
      address: "https://a.example",
      title: "A page",
      note: "Hi",
      saved: Moment.from_seconds(1500),
      tags: ["a", "b", "c"],
    },
  ]
}

test "a title may be missing" {
  title = each("", `,"description":false`, `,"description":null`)
  expect read("[\{{post}{title}}]")[0].title == ""
}

expect read("[]").is_empty()

test "a post with no usable address, date or tags is refused, and so is other JSON" {
  source = each(
    "[\{{post.replace("https://a.example", " ")}}]",
    "[\{{post.replace("1970-01", "1970-13")}}]",
    "[\{{post.replace("time", "created")}}]",
    "[\{{post.replace("tags", "labels")}}]",
    "[\{{post}}",
    "\{{post}}",
  )
  expect read(source) fails BadExport { .. }
}
