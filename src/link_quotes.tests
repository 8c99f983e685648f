// Checks that a link's quotes never change its address or its tags without a word.
import ./entries { BadExport }
import ./html_reader
import ./samples { texts_of }

test "a link with a stray quote is refused, and not read without the rest of its address or tags" {
  attributes = each(
    `HREF="a:?q="x""`,
    `HREF="a:?q="&page=2"`,
    `HREF="a:" TAGS="12",vinyl"`,
    `HREF='a:it's'`,
    `HREF="a:`,
  )
  expect html_reader.read(
    "<DL>\n<DT><A {attributes}>A</A>\n<DT><A HREF=\"b:\">B</A>\n</DL>"
  ) fails BadExport { message: "line 2: a link has a stray quote in its address or its tags" }
}

test "a stray quote is refused even if a > follows it" {
  expect html_reader.read(
    `<DL><DT><A HREF="javascript:s.split(">")" TAGS="x">A</A></DL>`
  ) fails BadExport { message: "line 1: a link has a stray quote in its address or its tags" }
}

test "a stray quote is refused even if the text after it looks like an attribute" {
  attributes = each(
    `HREF="https://s.example/?q="E=mc2"" ADD_DATE="5" TAGS="t"`,
    `HREF="javascript:location.href="https://a.example/save?url="+location.href"`,
    `HREF="https://b.example/" ADD_DATE="1600000002" TAGS="physics,"e=mc2",relativity"`,
    `HREF="https://b.example/" ADD_DATE="1600000002" TAGS="html,">,xss"`,
  )
  expect html_reader.read(
    "<DL><p>\n<DT><A HREF=a:>A</A>\n<DT><A {attributes}>B</A>\n</DL><p>"
  ) fails BadExport { message: "line 3: a link has a stray quote in its address or its tags" }
}

test "a link with quotes in its address is refused, or else read with its date and tags" {
  details = each(`ADD_DATE="5" TAGS="t"`, `time_added="5" tags="t"`, `ID="1" TAGS="t" ADD_DATE="5"`)
  for ending in texts_of(["\"", "'", ">", "<", "x", " ", "/"], 4) {
    address = "a:{ending};"
    links = html_reader.read(
      "<DL><DT><A HREF=\"{address}\" {details}>A</A></DL>"
    ) catch BadExport(_) {
      continue
    }

    expect links[0].address == address
    expect links[0].saved == Moment.from_seconds(5) and links[0].tags == ["t"]
  }
}

test "a link with unescaped quotes is refused by its line, or else read as it was saved" {
  layout = each(
    `HREF="a:*;" ADD_DATE="5" TAGS="t;"`,
    `ADD_DATE="5" TAGS="t;" HREF="a:*;"`,
    `HREF="a:;" ADD_DATE="5" TAGS="t*;"`,
    `HREF="a:;" TAGS="t*;" ADD_DATE="5" PRIVATE="0"`,
  )
  (quote, other_quote) = each(("\"", "'"), ("'", "\""))
  for text in texts_of([quote, other_quote, ">", " x", "x=y", "/x=", "?x="], 4) {
    attributes = layout.replace("\"", quote).replace("*", text)
    links = html_reader.read("<DL>\n<DT><A {attributes}>A</A>\n</DL>") catch BadExport(bad) {
      expect (attributes, bad.message.first_bytes(7)) == (attributes, "line 2:")
      continue
    }

    (address, tag) = if layout.contains("a:*") { ("a:{text};", "t;") } else { ("a:;", "t{text};") }
    expect (attributes, links[0].address, links[0].tags.join(",")) == (attributes, address, tag)
    expect links[0].saved == Moment.from_seconds(5)
  }
}

test "a link with sound quotes is read, however its attributes are spaced" {
  gap = each("", " ", "\n\t")
  other = each("", `data-x.y="a=b"`, `xml:lang = 'it"s'`, ` (click)="go('x')"`, "x=1 ", "download ")
  (href, address) = each(
    (`HREF="a:?q='x=y'"`, "a:?q='x=y'"),
    (`HREF='a:?q="x=y"'`, `a:?q="x=y"`),
    (`HREF="a:?q=&quot;x=&quot;"`, `a:?q="x="`),
    (`HREF = "a:?q="`, "a:?q="),
    ("HREF=a:?q=it's ", "a:?q=it's"),
  )
  end = each(">", "/>", " >")
  link = html_reader.read("<A {href}{gap}{other}{gap}ADD_DATE=\"5\"{gap}TAGS=\"t\"{end}A</A>")[0]
  expect (link.address, link.title, link.tags.join(",")) == (address, "A", "t")
  expect link.saved == Moment.from_seconds(5)
}

test "a title's own quotes aren't taken for its link's" {
  title = each(
    `What does the ">" selector mean?`,
    `">=" in C`,
    `Why is "10">"9" false?`,
    `"a" > "b"`,
    `A 12" record, at <a href="z:">Z</a>`,
    `<img alt="a > b">`,
    `It's 'a'>b`,
  )
  attributes = each(`HREF="a:"`, `HREF="a:" TAGS="t"`)
  expect html_reader.read("<DL><DT><A {attributes}>{title}</A></DL>")[0].title == title
}
