// Checks that a link's quotes never change its address or its tags without a word.
import ./entries { BadExport }
import ./html_reader
import ./samples { texts_of }

test "a link with unescaped quotes is refused by its line, or else read as it was saved" {
  layout = each(
    `HREF="a:*;" ADD_DATE="5" TAGS="t;"`,
    `ADD_DATE="5" TAGS="t;" HREF="a:*;"`,
    `HREF="a:;" ADD_DATE="5" TAGS="t*;"`,
    `HREF="a:;" TAGS="t*;" ADD_DATE="5" PRIVATE="0"`,
  )
  (quote, other_quote) = each(("\"", "'"), ("'", "\""))
  for text in texts_of([quote, other_quote, ">", " x", "x=y", "/x=", "?x="], 4) {
    attributes = layout.replace("\"", quote).replace("*", text)
    links = html_reader.read("<DL>\n<DT><A {attributes}>A</A>\n</DL>") catch BadExport(bad) {
      expect (attributes, bad.message.first_bytes(7)) == (attributes, "line 2:")
      continue
    }

    (address, tag) = if layout.contains("a:*") { ("a:{text};", "t;") } else { ("a:;", "t{text};") }
    expect (attributes, links[0].address, links[0].tags.join(",")) == (attributes, address, tag)
    expect links[0].saved == Moment.from_seconds(5)
  }
}

test "a link with sound quotes is read, however its attributes are spaced" {
  gap = each("", " ", "\n\t")
  other = each("", `data-x.y="a=b"`, `xml:lang = 'it"s'`, ` (click)="go('x')"`, "x=1 ", "download ")
  (href, address) = each(
    (`HREF="a:?q='x=y'"`, "a:?q='x=y'"),
    (`HREF='a:?q="x=y"'`, `a:?q="x=y"`),
    (`HREF="a:?q=&quot;x=&quot;"`, `a:?q="x="`),
    (`HREF = "a:?q="`, "a:?q="),
    ("HREF=a:?q=it's ", "a:?q=it's"),
  )
  end = each(">", "/>", " >")
  link = html_reader.read("<A {href}{gap}{other}{gap}ADD_DATE=\"5\"{gap}TAGS=\"t\"{end}A</A>")[0]
  expect (link.address, link.title, link.tags.join(",")) == (address, "A", "t")
  expect link.saved == Moment.from_seconds(5)
}

test "a title's own quotes aren't taken for its link's" {
  title = each(
    `What does the ">" selector mean?`,
    `">=" in C`,
    `Why is "10">"9" false?`,
    `"a" > "b"`,
    `A 12" record, at <a href="z:">Z</a>`,
    `<img alt="a > b">`,
    `It's 'a'>b`,
  )
  attributes = each(`HREF="a:"`, `HREF="a:" TAGS="t"`)
  expect html_reader.read("<DL><DT><A {attributes}>{title}</A></DL>")[0].title == title
}
