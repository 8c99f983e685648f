const post = `"href":"https://a.example","time":"1970-01-01T01:25:00+01:00","tags":" a  b,c"`

test "a post is read with its title, note, date and tags" {
  expect read("[\{{post},\"description\":\"A\\npage\",\"extended\":\"Hi\",\"toread\":\"no\"}]") == [
    Bookmark {
      key: "https://a.example/",
      address: "https://a.example",
      title: "A page",
      note: "Hi",
      saved: Moment.from_seconds(1500),
      tags: ["a", "b", "c"],
    },
  ]
}

test "a title may be missing" {
  title = each("", `,"description":false`, `,"description":null`)
  expect read("[\{{post}{title}}]")[0].title == ""
}

expect read("[]").is_empty()

test "a post with no usable address, date or tags is refused, and so is other JSON" {
  source = each(
    "[\{{post.replace("https://a.example", " ")}}]",
    "[\{{post.replace("1970-01", "1970-13")}}]",
    "[\{{post.replace("time", "created")}}]",
    "[\{{post.replace("tags", "labels")}}]",
    "[\{{post}}",
    "\{{post}}",
  )
  expect read(source) fails BadExport { .. }
}

data Post { description: Text, extended: Text, day: u16, tag_count: u8 }

test "each post becomes one bookmark, whatever its title and note hold" (posts: List<Post>) {
  var objects = List<Text>(), expected = List<(Text, Moment?, List<Text>)>()
  for number, each_post in posts {
    saved = Moment.from_seconds(86_400 * (Int(each_post.day) + 1))
    tags = List.filled_by(each_post.tag_count % 4, i => "<tag{i}>")
    fields: List<(Text, Text)> = [
      ("href", "a:{number}"),
      ("description", each_post.description),
      ("extended", "<A HREF=b:>{each_post.extended}"),
      ("time", time.format(saved)),
      ("tags", tags.join(" ")),
    ]
    objects.push(json.encode(Map.of_pairs(fields)))
    expected.push(("a:{number}", saved, tags))
  }

  expect read("[{objects.join(",")}]").map(link => (link.address, link.saved, link.tags))
    == expected
}
