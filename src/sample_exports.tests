// Builds HTML exports for other tests, and reads them back. They're laid out as other programs do
// it, and nothing in their titles, notes and folder names is escaped.
import ./html_reader

pub const doctype = "<!DOCTYPE NETSCAPE-Bookmark-file-1>"

pub const firefox_export = """
  <!DOCTYPE NETSCAPE-Bookmark-file-1>
  <TITLE>Bookmarks</TITLE>
  <H1>Bookmarks Menu</H1>
  <DL><p>
    <DT><A HREF="HTTPS://A.example?a=1&copy=2&amp;b" ADD_DATE="1500" TAGS=" deep  sea ,,R&amp;D">Fish
      &amp; <b>chips</b></A> stray text
    <DD>First line<br>Second line
    <DT><H3 ADD_DATE="7">Old folder</H3>
    <DD>About the folder
    <DL><p>
      <dt><a href='javascript:go()'></a>
    </DL><p>
  </DL>
  """

pub table Markup | text: Str {
  word           | "word"
  less_than      | "a<b"
  generic        | "Vec<T>"
  mail           | "<a@b.example>"
  link           | `<a href="https://other.example/">there</a>`
  capital_link   | `<A HREF="https://other.example/">there</A>`
  bare_link      | "<a>"
  link_end       | "</a>"
  cut_link       | `<a href="https://oth`
  cut_tag        | "<img alt='"
  comment        | "<!--"
  comment_end    | "-->"
  script         | "<script>"
  title          | "<title>"
  textarea       | "<textarea>"
  plaintext      | "<plaintext>"
  cdata          | "<svg><![CDATA["
  list           | "<dl>"
  list_end       | "</DL>"
  term           | "<dt>"
  named_term     | `<dt><a name="x">`
  definition     | "<dd>"
  heading        | "<h3>"
  item           | "<ul><li>"
}

pub type Words = List<Markup> where it.size <= 4

pub data Saved { title: Words, note: Words?, has_details: Bool }

pub type Step =
  | link(Saved)
  | enter_folder(name: Words, description: Words?)
  | leave_folder
  | separator

pub table Layout | line_end: Str | footer: Str {
  browser        | "\n"          | ""
  windows        | "\r\n"        | ""
  delicious      | "\n"          | "<!-- fe01 uncompressed -->\n"
  one_line       | ""            | ""
}

// A word follows each piece, so that two of them don't add up to the start of a real entry.
pub fn written(words: Words) -> Text { words.map(word => "{word.text} x").join(" ") }

pub data Export { text: Text, links: List<Summary> = [] }

fn Export.add_link(edit self, saved: Saved, line_end: Str) {
  number = @links.size + 1
  details = if saved.has_details { " ADD_DATE=\"{number}\" TAGS=\"<t>,t{number}\"" } else { "" }
  @text.add("<DT><A HREF=\"a:{number}\"{details}>{written(saved.title)}</A>{line_end}")
  if saved.note is some(note) { @text.add("<DD>{written(note)}{line_end}") }

  (title, note) = (written(saved.title), written(saved.note else []))
  @links.push(
    if saved.has_details {
      ("a:{number}", title, note, number, ["<t>", "t{number}"])
    } else {
      ("a:{number}", title, note, none, [])
    }
  )
}

pub fn export_of(steps: [Step], layout: Layout) -> Export {
  end = layout.line_end
  var export = Export { text: "<TITLE>Bookmarks</TITLE>{end}<DL><p>{end}" }, depth = 0
  for step in steps {
    match step {
      :link(saved) => export.add_link(saved, end)
      :enter_folder(name, description) => {
        export.text.add("<DT><H3 ADD_DATE=\"7\">{written(name)}</H3>{end}")
        if description is some(words) { export.text.add("<DD>{written(words)}{end}") }
        export.text.add("<DL><p>{end}")
        depth += 1
      }
      :leave_folder => if depth > 0 {
        export.text.add("</DL><p>{end}")
        depth -= 1
      }
      :separator => export.text.add("<HR>{end}")
    }
  }

  export.text.add("</DL><p>{end}".repeat(depth + 1) + layout.footer)
  export
}

// Exports that are a page of several lists, with no list around them all.
pub table Page | list_start: Str                   | lead: Str | list_end: Str {
  pocket       | "<h1>Unread</h1>\n<ul>"           | "<li>"    | "</ul>"
  instapaper   | "<h1>Unread</h1>\n<ol>"           | "<li>"    | "</ol>"
  safari       | "<DT><H3>Favorites</H3>\n<DL><p>" | "<DT>"    | "</DL><p>"
}

// The links have the addresses a:0, a:1 and so on.
pub fn Page.export(self, list_sizes: [Int]) -> Text {
  var text = "<!DOCTYPE html>\n<HTML>\n<Title>Bookmarks</Title>\n", count = 0
  for size in list_sizes {
    text.add("{@list_start}\n")
    for number in count..count + size {
      text.add("{@lead}<a href=\"a:{number}\">About </html></a>\n")
    }

    text.add("{@list_end}\n")
    count += size
  }

  text + "</HTML>"
}

// What a bookmark should say: its address, title, note, date in seconds and tags.
pub type Summary = (Text, Text, Text, Int?, List<Text>)

pub fn summaries(export: Str) -> List<Summary> {
  html_reader.read(export).map(read => {
    (read.address, read.title, read.note, read.saved?.seconds(), read.tags)
  })
}

pub fn addresses_read(entries: Str) -> Text {
  html_reader.read("<DL><p>\n{entries}\n</DL><p>\n").map(bookmark => bookmark.address).join(" ")
}
