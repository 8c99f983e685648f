import html
import ./entries { Entry }
import ./filing
import ./html_reader
import ./links { Bookmark }

fn convert(bookmarks: [Bookmark]) -> Text {
  rules = filing.Rules { max_depth: 3, min_links: 1, threshold: 80 }
  write(folders.build(filing.organize(bookmarks, rules)))
}

test "the file has the layout that browsers write" {
  saved = Moment.from_seconds(1500)
  expect convert([
    Bookmark { key: "a", address: "a:?x&y", title: "<A>", saved, tags: ["R&D", "lab"], note: "Hi" },
    Bookmark { key: "b", address: "javascript:say(\"b\")", tags: ["R&D"] },
    Bookmark { key: "c", address: "c:", title: "C" },
  ]) == """
    {header}
    <DL><p>
        <DT><H3>R&amp;D</H3>
        <DL><p>
            <DT><H3>lab</H3>
            <DL><p>
                <DT><A HREF="a:?x&amp;y" ADD_DATE="1500" TAGS="R&amp;D,lab">&lt;A&gt;</A>
                <DD>Hi
            </DL><p>
            <DT><A HREF="javascript:say(&quot;b&quot;)" TAGS="R&amp;D"></A>
        </DL><p>
        <DT><H3>Unsorted</H3>
        <DL><p>
            <DT><A HREF="c:">C</A>
        </DL><p>
    </DL><p>

    """
}

test "any bookmark reads back as it was written" (
  address: Text,
  title: Text,
  note: Text,
  seconds: u32,
  tags: Text,
) {
  tag = tags.cut(',').0  // Every reader splits tags at commas.
  entry = Entry { address, title, note, saved: Moment.from_seconds(seconds), tags: [tag] }
  bookmark = entry.bookmark() else return
  expect html_reader.read(convert([bookmark])) == [bookmark]
}

// Returns each link's address and folder path, as an importer with an ordinary tokenizer sees them.
fn imported(file: Str) -> List<(Text, List<Text>)> {
  var found = List<(Text, List<Text>)>(), path = List<Text>(), heading = "", is_in_heading = false
  for token in html.tokens(file) {
    match token {
      :start(tag) if tag.name == "h3" => (heading, is_in_heading) = ("", true)
      :end("h3") => is_in_heading = false
      :text(text) if is_in_heading => heading.add(text)
      :start(tag) if tag.name == "dl" => path.push(heading)
      :end("dl") => _ = path.pop()
      :start(tag) if tag.name == "a" => found.push((tag.get("href") else "", path[1..]))
      else => {}
    }
  }

  found
}

const awkward_tags: List<Text> = ["Unsorted", "unsorted 2", "</H3></DL>", "R&amp;D", `"<!--`]

type Choice = Int where 0 <= it < 5

test "an importer finds each link once, in its own folder" (saved: List<(List<Choice>, Text)>) {
  bookmarks = List.filled_by(saved.size, i => {
    (choices, text) = saved[i]
    tags = choices.map(choice => awkward_tags[choice])
    Bookmark {
      key: "a:{i}",
      address: "a:{i}",
      title: "<!--{text}",
      note: "<A HREF=b:>{text}",
      tags,
    }
  })

  collection =
    filing.organize(bookmarks, filing.Rules { max_depth: 3, min_links: 1, threshold: 60 })
  unsorted: List<Text> = [folders.unsorted_name(collection)]
  expected: List<(Text, List<Text>)> = collection.map(filed => {
    (filed.link.address, if filed.folder.is_empty() { unsorted } else { filed.folder })
  })

  expect imported(write(folders.build(collection))).sorted() == expected.sorted()
}
