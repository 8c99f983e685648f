import ./entries { Entry }
import ./filing
import ./html_reader
import ./links { Bookmark }

fn convert(bookmarks: [Bookmark]) -> Text {
  rules = filing.Rules { max_depth: 3, min_links: 1, threshold: 80 }
  write(folders.build(filing.organize(bookmarks, rules)))
}

test "the file has the layout that browsers write" {
  saved = Moment.from_seconds(1500)
  expect convert([
    Bookmark { key: "a", address: "a:?x&y", title: "<A>", saved, tags: ["R&D", "lab"], note: "Hi" },
    Bookmark { key: "b", address: "javascript:say(\"b\")", tags: ["R&D"] },
    Bookmark { key: "c", address: "c:", title: "C" },
  ]) == """
    {header}
    <DL><p>
        <DT><H3>R&amp;D</H3>
        <DL><p>
            <DT><H3>lab</H3>
            <DL><p>
                <DT><A HREF="a:?x&amp;y" ADD_DATE="1500" TAGS="R&amp;D,lab">&lt;A&gt;</A>
                <DD>Hi
            </DL><p>
            <DT><A HREF="javascript:say(&quot;b&quot;)" TAGS="R&amp;D"></A>
        </DL><p>
        <DT><H3>Unsorted</H3>
        <DL><p>
            <DT><A HREF="c:">C</A>
        </DL><p>
    </DL><p>

    """
}

test "any bookmark reads back as it was written" (
  address: Text,
  title: Text,
  note: Text,
  seconds: u32,
  tags: Text,
) {
  tag = tags.cut(',').0  // Every reader splits tags at commas.
  entry = Entry { address, title, note, saved: Moment.from_seconds(seconds), tags: [tag] }
  bookmark = entry.bookmark() else return
  expect html_reader.read(convert([bookmark])) == [bookmark]
}
