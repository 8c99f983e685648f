import html/appearance
import ./sample_exports { addresses_read, firefox_export }

test "links are read from every folder, with their own titles, notes, dates and tags" {
  expect read(firefox_export) == [
    Bookmark {
      key: "https://a.example/?a=1&copy=2&b",
      address: "HTTPS://A.example?a=1&copy=2&b",
      title: "Fish & chips",
      note: "First line\nSecond line",
      saved: Moment.from_seconds(1500),
      tags: ["deep sea", "R&D"],
    },
    Bookmark { key: "javascript:go()", address: "javascript:go()" },
  ]
}

fn seconds_read(attribute: Str) -> Int? { read("<a href=x {attribute}>")[0].saved?.seconds() }

test "a date may be in seconds, milliseconds or microseconds" {
  expect seconds_read("add_date=1500000000{each("", "999", "999999")}") == 1_500_000_000
  expect seconds_read("time_added=1500000000") == 1_500_000_000
  expect seconds_read("add_date=253402300799") == 253_402_300_799
}

test "an empty, zero or negative date is unknown" {
  expect seconds_read("add_date='{each("", "0", "-11644473600", "-11644473600000000")}'") is none
}

test "a link that can't be understood is refused, with its line" {
  expect read("<dl>\n<a href=x add_date=May>") fails BadExport {
    message: "line 2: \"May\" isn't a Unix time",
  }

  expect read("<a href=x add_date=999999999999999999>") fails BadExport { .. }
  expect read("\n\n<a href=' '>") fails BadExport { message: "line 3: a link has no address" }
}

test "an empty export is read, but another kind of file isn't" {
  expect read("<DL><p></DL>").is_empty()
  expect read(each("", "url,tags\nhttps://a.example,x")) fails BadExport {
    message: "it isn't a bookmark export",
  }
}

test "a damaged export doesn't cause a panic" (position: u16, inserted: Text) {
  at = Int(position) % firefox_export.size
  _ = read("{firefox_export[..at]}{inserted}{firefox_export[at..]}") catch BadExport(_) {}
}

test "markup in a title doesn't hide the links after it" {
  markup = each("<title>", "<!--", "<script>", "<a>", "<dl>", "</dl>")
  closing = "--> </title> </script>"
  expect addresses_read(
    "<DT><A HREF=a>{markup}</A>\n<DT><A HREF=b></A>\n<DT><A HREF=c>{closing}</A>"
  ) == "a b c"
}

test "a link in a note stays in the note" {
  note = `See <a href="z">this</a> and <ul><li><a href="y">that</a></ul>`
  expect read("<DL><DT><A HREF=a>A</A>\n<DD>{note}\n</DL>").map(link => link.note) == [note]
}

test "a link after a note is a bookmark if it's introduced as one, or has a date or tags" {
  link = each("<dt> <a href=b>", `<DT><A HREF="b" ICON="<svg>">`, "<A HREF=b TAGS=x>")
  expect addresses_read("<DT><A HREF=a>A</A>\n<DD>A note\n{link}B</A>") == "a b"
  expect addresses_read("<A HREF=a>A</A>\n<DD>A note\n<A HREF=b>B</A>") == "a b"
}

test "a link that's outside any title or note is a bookmark, unless it's in a comment" {
  expect addresses_read("<DT><A HREF=a>A</A>\n<A HREF=b>B</A>") == "a b"
  expect addresses_read("<DT><A HREF=a>A</A>\n<!-- <DT><A HREF=b>B</A> -->") == "a"
}

test "a title that isn't closed ends at its note, or at the next entry" {
  links = read("<DL><DT><A HREF=a>A\n<DD>Note\n<DT><A HREF=b>B\n<DT><A HREF=c>C\n</DL>")
  expect links.map(link => "{link.title}/{link.note}") == ["A/Note", "B/", "C/"]
}

test "a bookmarklet can hold the format's own tags" {
  script = "javascript:write('<DL><DT><A HREF=x>x</A>')"
  expect addresses_read("<DT><A HREF=a></A>\n<DD>\n<DT><A HREF=\"{script}\"></A>") == "a {script}"
}

test "a comment between entries doesn't hide the end of a folder from the note before it" {
  folder = "<DT><H3>F</H3>\n<DL><p>\n<DT><A HREF=a>A</A>\n<DD>Note\n</DL><p>\n<!-- F ends -->"
  expect read("<DL>\n{folder}\n<DT><A HREF=b>B</A>\n</DL>").map(link => link.note) == ["Note", ""]
}

test "an & that the exporter didn't escape stays as it's written" {
  link = read(`<DL><DT><A HREF="a:?x&reg_id=5" TAGS="cut&copy">Q&notes</A></DL>`)[0]
  expect link.address == "a:?x&reg_id=5"
  expect link.tags == ["cut&copy"] and link.title == "Q&notes"
}

test "any printable text after an & is read as it was saved, whether or not the & was escaped" {
  for name in ["amp", "copy", "lt", "not", "notes", "REG", "eacute", "#38", "#x26", "x", ""] {
    for next in u8('!')..=u8('~') {
      if next is ';' | ',' | '"' | '<' { continue }  // These end a reference, a tag or the text.
      saved = "a:&{name}{Char(next)}&{name}"
      for text in [saved, saved.replace("&", "&amp;"), saved.replace("&", "&#38;")] {
        link = read("<DL><DT><A HREF=\"{text}\" TAGS=\"{text}\">{text}</A><DD>{text}</DL>")[0]
        expect (link.address, link.title, link.note) == (saved, saved, saved)
        expect link.tags == [saved]
      }
    }
  }
}

test "a comment that opens on a title's second line doesn't hide the links after it" {
  title = "Why is <a href=z>z</a>\n<!-- not shown?"
  expect addresses_read("<DT><A HREF=a>{title}</A>\n<DT><A HREF=b></A>\n<DT><A HREF=c>--></A>")
    == "a b c"
}

test "a link with an icon after its <DT> isn't taken into the note before it" {
  expect addresses_read("<DT><A HREF=a>A</A>\n<DD>Note\n<DT><IMG SRC=i><A HREF=b>B</A>") == "a b"
}

fn note_read(note: Str) -> Text { read("<DL><DT><A HREF=a>A</A><DD>{note}</DL>")[0].note }

test "a note's paragraphs aren't run together" {
  expect note_read("<p>one</p><p>two</p>") == "one\n\ntwo"
}

test "words that a browser shows apart are never joined" {
  name = each("b", "blockquote", "br", "dd", "div", "dt", "em", "h3", "hr", "li", "p", "td", "ul")
  tag = each("<{name}>", "</{name}>", "<{name.upper_ascii()}>")
  if appearance.separates_words(name) { expect note_read("one{tag}two") != "onetwo" }
}

test "a note keeps a zero-width no-break space, wherever it is" {
  expect note_read("{each("", "\n")}\u{feff}a") == "\u{feff}a"
}

fn notes_read(export: Str) -> List<Text> { read(export).map(link => "{link.address} {link.note}") }

test "a separator after a folder isn't taken into its last link's note" {
  separator = each("<HR>", `<HR NAME="Work">`, "<HR/>", "<BR>", "<!-- see <b>old</b> -->")
  export = """
    <!DOCTYPE NETSCAPE-Bookmark-file-1>
    <DL><p>
    <DT><H3>F</H3>
    <DL><p>
    <DT><A HREF="https://a.example/">A</A>
    <DD>my note
    </DL><p>
    {separator}
    <DT><A HREF="https://b.example/">B</A>
    </DL><p>
    """
  expect notes_read(export) == ["https://a.example/ my note", "https://b.example/ "]
}

test "a page's description doesn't take in the links after its list" {
  page = """
    <html><body>
    <dl><dt><a href="https://a.example/">A</a></dt><dd>About A</dd></dl>{each("", "<h2>More</h2>")}
    <ul><li><a href="https://b.example/">B</a></li></ul>
    <dl><dt><a href="https://c.example/">C</a></dt></dl>
    </body></html>
    """
  expect notes_read(page)
    == ["https://a.example/ About A", "https://b.example/ ", "https://c.example/ "]
}

test "any </dl> ends a page's description, but not an export's note" {
  entries = "<DT><A HREF=a>A</A><DD>Note</DL> See <A HREF=b>B</A>"
  expect notes_read("{each("<dl>", "<HTML><DL>")}{entries}<DL><DT><A HREF=c>C</A></DL></HTML>")
    == ["a Note", "b ", "c "]
  expect notes_read("{each("<DL>", "<dl><p>", "{doctype}<dl>")}{entries}</DL>")
    == ["a Note</DL> See <A HREF=b>B</A>"]
}
