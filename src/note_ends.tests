// Checks where a note ends.
import ./entries { BadExport }
import ./html_reader
import ./sample_exports { Summary, doctype, summaries }

fn notes_read(export: Str) -> List<Text> {
  html_reader.read(export).map(link => "{link.address} {link.note}")
}

test "a comment between entries doesn't hide the end of a folder from the note before it" {
  folder = "<DT><H3>F</H3>\n<DL><p>\n<DT><A HREF=a>A</A>\n<DD>Note\n</DL><p>\n<!-- F ends -->"
  expect html_reader.read("<DL>\n{folder}\n<DT><A HREF=b>B</A>\n</DL>").map(link => link.note)
    == ["Note", ""]
}

test "a separator after a folder isn't taken into its last link's note" {
  separator = each("<HR>", `<HR NAME="Work">`, "<HR/>", "<BR>", "<!-- see <b>old</b> -->")
  export = """
    <!DOCTYPE NETSCAPE-Bookmark-file-1>
    <DL><p>
    <DT><H3>F</H3>
    <DL><p>
    <DT><A HREF="https://a.example/">A</A>
    <DD>my note
    </DL><p>
    {separator}
    <DT><A HREF="https://b.example/">B</A>
    </DL><p>
    """
  expect notes_read(export) == ["https://a.example/ my note", "https://b.example/ "]
}

test "a page's description doesn't take in the links after its list" {
  page = """
    <html><body>
    <dl><dt><a href="https://a.example/">A</a></dt><dd>About A</dd></dl>{each("", "<h2>More</h2>")}
    <ul><li><a href="https://b.example/">B</a></li></ul>
    <dl><dt><a href="https://c.example/">C</a></dt></dl>
    </body></html>
    """
  expect notes_read(page)
    == ["https://a.example/ About A", "https://b.example/ ", "https://c.example/ "]
}

test "any </dl> ends a page's description, but not an export's note" {
  entries = "<DT><A HREF=a>A</A><DD>Note</DL> See <A HREF=b>B</A>"
  expect notes_read("{each("<dl>", "<HTML><DL>")}{entries}<DL><DT><A HREF=c>C</A></DL></HTML>")
    == ["a Note", "b ", "c "]
  expect notes_read("{each("<DL>", "<dl><p>", "{doctype}<dl>")}{entries}</DL>")
    == ["a Note</DL> See <A HREF=b>B</A>"]
}

// What can come between the end of a list and the next entry.
table Interlude | text: Str {
  rule          | `<HR NAME="Work">`
  line_break    | "<BR/>"
  comment       | "<!-- see <b>old</b> </DL> -->"
  old_entry     | `<!-- <DT><A HREF="old:">Old</A> -->`
  heading       | "<h2>More</h2>"
  paragraph     | "<div>Some words</div>"
  items         | `<ul><li><a href="item:">Item</a></li></ul>`
  glossary      | "<dl><dt>Term</dt><dd>Meaning</dd></dl>"
}

// The first link's note goes in place of the *, and what follows its list in place of the +.
const nested_export = """
  <!DOCTYPE NETSCAPE-Bookmark-file-1>
  <DL><p>
  <DT><H3>F</H3>
  <DL><p>
  <DT><A HREF="a:">A</A>
  *
  </DL><p>
  +
  <DT><A HREF="b:">B</A>
  </DL><p>
  """

const page_of_lists = """
  <html><body>
  <dl><dt><a href="a:">A</a></dt>*</dl>
  +
  <dl><dt><a href="b:">B</a></dt></dl>
  </body></html>
  """

type Interludes = List<Interlude> where it.size <= 3

test "what follows a list is read the same whether or not its last link has a note" (
  interludes: Interludes,
) {
  layout = each(nested_export, page_of_lists).replace("\n", each("\n", "\r\n", ""))
  export = layout.replace("+", interludes.map(interlude => interlude.text).join(""))
  var links: List<Summary> = [("a:", "A", "", none, [])]
  for interlude in interludes {
    if interlude is :items { links.push(("item:", "Item", "", none, [])) }
  }

  links.push(("b:", "B", "", none, []))
  expect summaries(export.replace("*", "")) == links

  for note in [
    "my note",
    `See <a href="z:">this</a> and <ul><li><a href="y:">that</a></li></ul>`,
    "<dl><dt>x</dt><dd><dl><dt>y</dl></dd></dl>",
    "See <DL><DT>x</DL> too",
    "A <!-- </dl> --> B",
  ] {
    links[0].2 = note
    for end in ["", "</dd>"] {
      expect summaries(export.replace("*", "<dd>{note}{end}")) == links
    }
  }
}

test "an export's note keeps a </dl> that its words go on after" {
  note = each(
    "Close it with </dl> at the end",
    "Folders end in </DL><p> here",
    "It ends in </DL><p>\nand no more",
    "Use </dl></div> or </dl> <a href=z:>this</a>",
    "Last comes\n</dl>\nand no more",
    "Terms:\n<DL>\n<DT>x\n</DL>\n<ul><li><a href=z:>z</a></ul>",
  )
  export = nested_export.replace("*", "<DD>{note}").replace("+", each("", "<HR/>"))
  expect summaries(export).map(link => link.2)
    == [note.replace("<p>\n", "\n\n").replace("<p> ", "\n"), ""]
}

test "a note that leaves a list open still ends with its folder" {
  note = "About the {each("<dl>", "<DL>")} tag"
  separator = each(Interlude.rule, Interlude.line_break, Interlude.comment).text
  export = nested_export.replace("*", "<DD>{note}").replace("+", separator)
  expect summaries(export).map(link => link.2) == [note, ""]
}

// Returns the note that's read from `written`, when another link follows it.
fn note_before_link(written: Str) -> Text {
  html_reader.read("<DL><DT><A HREF=a>A</A><DD>{written}\n<DT><A HREF=b>B</A></DL>")[0].note
}

test "the format's own tags and plain comments are trimmed off a note, and other fillers aren't" {
  expect note_before_link("Note{each("</dd>", "<HR>", " <!-- old -->", "</p> <dt>")}") == "Note"

  kept = each("<hr/>", `<HR NAME="Work">`, "<!-- <u>old</u> -->")
  expect note_before_link("Note{kept}") == "Note{kept}"
  expect note_before_link("Note</DL>{kept}") == "Note"
}

test "a note's last </dl> is only kept if it's surely the note's own" {
  expect note_before_link("<dl>x</dl>") == "<dl>x</dl>"
  expect note_before_link("<dl>x{each("</DL>", "</dl><p>")}") == "<dl>x"
  expect note_before_link("<dl>x</DL> too") == "<dl>x</DL> too"
}

test "a second <!-- is part of a comment between entries, but shows that a note's was just words" {
  comment = "<!-- x\n</DL><p>\n<!-- y -->"
  start = "<DL><p>\n<DT><A HREF=a>A</A>\n"
  expect html_reader.read("{start}{comment}<DT><A HREF=b>B</A></DL>").size == 2
  expect html_reader.read("{start}{comment}") fails BadExport { .. }
  expect note_before_link(comment) == "<!-- x"
}
