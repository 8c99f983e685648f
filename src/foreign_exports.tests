// Checks that each link of an export, and nothing else, becomes a bookmark. The exports are laid
// out as other programs do it, and nothing in their titles, notes and folder names is escaped.
import ./entries { BadExport }
import ./html_reader

table Markup   | text: Str {
  word         | "word"
  less_than    | "a<b"
  generic      | "Vec<T>"
  mail         | "<a@b.example>"
  link         | `<a href="https://other.example/">there</a>`
  capital_link | `<A HREF="https://other.example/">there</A>`
  bare_link    | "<a>"
  link_end     | "</a>"
  cut_link     | `<a href="https://oth`
  cut_tag      | "<img alt='"
  comment      | "<!--"
  comment_end  | "-->"
  script       | "<script>"
  title        | "<title>"
  textarea     | "<textarea>"
  plaintext    | "<plaintext>"
  cdata        | "<svg><![CDATA["
  list         | "<dl>"
  list_end     | "</DL>"
  term         | "<dt>"
  named_term   | `<dt><a name="x">`
  definition   | "<dd>"
  heading      | "<h3>"
  item         | "<ul><li>"
}

type Words = List<Markup> where it.size <= 4

data Saved { title: Words, note: Words?, has_details: Bool }
type Step = link(Saved) | enter_folder(name: Words, description: Words?) | leave_folder | separator

table Layout | line_end: Str | footer: Str {
  browser    | "\n"          | ""
  windows    | "\r\n"        | ""
  delicious  | "\n"          | "<!-- fe01 uncompressed -->\n"
  one_line   | ""            | ""
}

// A word follows each piece, so that two of them don't add up to the start of a real entry.
fn written(words: Words) -> Text { words.map(word => "{word.text} x").join(" ") }

// What a bookmark should say: its address, title, note, date in seconds and tags.
type Summary = (Text, Text, Text, Int?, List<Text>)

fn summaries(export: Str) -> List<Summary> {
  html_reader.read(export).map(read => {
    (read.address, read.title, read.note, read.saved?.seconds(), read.tags)
  })
}

data Export { text: Text, links: List<Summary> = [] }

fn Export.add_link(edit self, saved: Saved, line_end: Str) {
  number = @links.size + 1
  details = if saved.has_details { " ADD_DATE=\"{number}\" TAGS=\"<t>,t{number}\"" } else { "" }
  @text.add("<DT><A HREF=\"a:{number}\"{details}>{written(saved.title)}</A>{line_end}")
  if saved.note is some(note) { @text.add("<DD>{written(note)}{line_end}") }

  (title, note) = (written(saved.title), written(saved.note else []))
  @links.push(
    if saved.has_details {
      ("a:{number}", title, note, number, ["<t>", "t{number}"])
    } else {
      ("a:{number}", title, note, none, [])
    }
  )
}

fn export_of(steps: [Step], layout: Layout) -> Export {
  end = layout.line_end
  var export = Export { text: "<TITLE>Bookmarks</TITLE>{end}<DL><p>{end}" }, depth = 0
  for step in steps {
    match step {
      :link(saved) => export.add_link(saved, end)
      :enter_folder(name, description) => {
        export.text.add("<DT><H3 ADD_DATE=\"7\">{written(name)}</H3>{end}")
        if description is some(words) { export.text.add("<DD>{written(words)}{end}") }
        export.text.add("<DL><p>{end}")
        depth += 1
      }
      :leave_folder => if depth > 0 {
        export.text.add("</DL><p>{end}")
        depth -= 1
      }
      :separator => export.text.add("<HR>{end}")
    }
  }

  export.text.add("</DL><p>{end}".repeat(depth + 1) + layout.footer)
  export
}

test "an export is read as just its own links" (steps: List<Step>, layout: Layout) {
  export = export_of(steps, layout)
  expect summaries(export.text) == export.links
}

test "no two pieces of markup lose a link or make one up between them" {
  for first in Markup.all {
    for second in Markup.all {
      export = export_of(
        [
          :link(Saved { title: [first, second], note: [first], has_details: true }),
          :link(Saved { title: [first], note: [first, second], has_details: false }),
          :enter_folder([first], [second]),
          :link(Saved { title: [second], note: [second], has_details: true }),
        ],
        :browser,
      )
      expect summaries(export.text) == export.links
    }
  }
}

test "an export that's cut short after any link is refused" (before: List<Step>, last: Saved) {
  whole = export_of(before + [:link(Saved { ..last, note: none })], :browser).text
  (kept, _) = whole.cut_last_text("</A>")
  expect summaries(kept + "</A>\n") fails BadExport { .. }
}

test "Pocket's export, which has no <DT>, is read as just its own links" (titles: List<Words>) {
  var export = "<h1>Unread</h1>\n<ul>\n<li><a href=a: time_added=5 tags=x>First</a></li>\n"
  var links: List<Summary> = [("a:", "First", "", 5, ["x"])]
  for number, title in titles {
    export.add("<li><a href=\"a:{number}\">{written(title)}</a></li>\n")
    links.push(("a:{number}", written(title), "", none, []))
  }

  expect summaries(export + "</ul>\n") == links
}

// Exports that are a page of several lists, with no list around them all.
table Page   | list_start: Str                   | lead: Str | list_end: Str {
  pocket     | "<h1>Unread</h1>\n<ul>"           | "<li>"    | "</ul>"
  instapaper | "<h1>Unread</h1>\n<ol>"           | "<li>"    | "</ol>"
  safari     | "<DT><H3>Favorites</H3>\n<DL><p>" | "<DT>"    | "</DL><p>"
}

// The links have the addresses a:0, a:1 and so on.
fn Page.export(self, list_sizes: [Int]) -> Text {
  var text = "<!DOCTYPE html>\n<HTML>\n<Title>Bookmarks</Title>\n", count = 0
  for size in list_sizes {
    text.add("{@list_start}\n")
    for number in count..count + size {
      text.add("{@lead}<a href=\"a:{number}\">About </html></a>\n")
    }

    text.add("{@list_end}\n")
    count += size
  }

  text + "</HTML>"
}

test "a page of lists is refused wherever it's cut" {
  whole = each(Page.all).export([2, 0, 1])
  for size in 0..whole.size { expect summaries(whole[..size]) fails BadExport { .. } }
}

type ListSize = Int where 0 <= it <= 3

test "a whole page of lists is read as just its own links" (
  before: List<ListSize>,
  after: List<ListSize>,
) {
  sizes = (before + [1] + after).map(size => Int(size))
  expect summaries(each(Page.all).export(sizes)).map(link => link.0)
    == List.filled_by(sizes.sum(), number => "a:{number}")
}

test "a note keeps its own lists, and they don't hide a cut anywhere in the export" {
  end = each(Layout.all).line_end
  list = each("<dl></dl>", "<dl class=x>\n<dt>a\n<dd>b\n</dl>", "<dl><dd><dl><dt>a</dl></dl>")
  note = each("{list}", "See {list} too", "{list}{list}")
  link = "<DT><A HREF=a:>A</A>{end}<DD>{note}{end}"
  whole = "<DL><p>{end}{link}<DT><H3>F</H3>{end}<DL><p>{end}{link}{link}</DL><p>{end}{link}</DL>"
  for size in 0..whole.size { expect summaries(whole[..size]) fails BadExport { .. } }
  expect summaries(whole).map(read => read.2) == [note, note, note, note]
}

test "no title loses a link without a word, however its markup is spread over lines" {
  gap = each("", " x\n", "\nx ")
  for first in Markup.all {
    for second in Markup.all {
      for third in Markup.all {
        title = "{first.text}{gap}{second.text}{gap}{third.text}"
        links = "<DT><A HREF=a>{title}</A>\n<DT><A HREF=b>B</A>\n<DT><A HREF=c>--></A>"
        found = summaries("<DL><p>\n{links}\n</DL><p>") catch BadExport(_) { continue }
        expect (title, found.count(link => link.0 is "a" | "b" | "c")) == (title, 3)
      }
    }
  }
}

table Decoration | text: Str {
  bold           | "<B>"
  icon           | "<IMG SRC=\"icon.png\"> "
  styled         | "\n<span class=x><font size=2>"
}

test "decorating the links doesn't change which are found" (
  steps: List<Step>,
  layout: Layout,
  decoration: Decoration,
) {
  export = export_of(steps, layout)
  decorated = export.text.replace("<DT><A ", "<DT>{decoration.text}<A ")
  expect summaries(decorated).map(link => link.0) == export.links.map(link => link.0)
}

// What can come between the end of a list and the next entry.
table Filler | text: Str {
  rule       | `<HR NAME="Work">`
  line_break | "<BR/>"
  comment    | "<!-- see <b>old</b> </DL> -->"
  old_entry  | `<!-- <DT><A HREF="old:">Old</A> -->`
  heading    | "<h2>More</h2>"
  paragraph  | "<div>Some words</div>"
  items      | `<ul><li><a href="item:">Item</a></li></ul>`
  glossary   | "<dl><dt>Term</dt><dd>Meaning</dd></dl>"
}

// The first link's note goes in place of the *, and what follows its list in place of the +.
const nested_export = """
  <!DOCTYPE NETSCAPE-Bookmark-file-1>
  <DL><p>
  <DT><H3>F</H3>
  <DL><p>
  <DT><A HREF="a:">A</A>
  *
  </DL><p>
  +
  <DT><A HREF="b:">B</A>
  </DL><p>
  """

const page_of_lists = """
  <html><body>
  <dl><dt><a href="a:">A</a></dt>*</dl>
  +
  <dl><dt><a href="b:">B</a></dt></dl>
  </body></html>
  """

type Fillers = List<Filler> where it.size <= 3

test "what follows a list is read the same whether or not its last link has a note" (
  fillers: Fillers,
) {
  layout = each(nested_export, page_of_lists).replace("\n", each("\n", "\r\n", ""))
  export = layout.replace("+", fillers.map(filler => filler.text).join(""))
  var links: List<Summary> = [("a:", "A", "", none, [])]
  for filler in fillers {
    if filler is :items { links.push(("item:", "Item", "", none, [])) }
  }

  links.push(("b:", "B", "", none, []))
  expect summaries(export.replace("*", "")) == links

  for note in [
    "my note",
    `See <a href="z:">this</a> and <ul><li><a href="y:">that</a></li></ul>`,
    "<dl><dt>x</dt><dd><dl><dt>y</dl></dd></dl>",
    "See <DL><DT>x</DL> too",
    "A <!-- </dl> --> B",
  ] {
    links[0].2 = note
    for end in ["", "</dd>"] {
      expect summaries(export.replace("*", "<dd>{note}{end}")) == links
    }
  }
}

test "an export's note keeps a </dl> that its words go on after" {
  note = each(
    "Close it with </dl> at the end",
    "Folders end in </DL><p> here",
    "It ends in </DL><p>\nand no more",
    "Use </dl></div> or </dl> <a href=z:>this</a>",
    "Last comes\n</dl>\nand no more",
    "Terms:\n<DL>\n<DT>x\n</DL>\n<ul><li><a href=z:>z</a></ul>",
  )
  export = nested_export.replace("*", "<DD>{note}").replace("+", each("", "<HR/>"))
  expect summaries(export).map(link => link.2)
    == [note.replace("<p>\n", "\n\n").replace("<p> ", "\n"), ""]
}

test "a note that leaves a list open still ends with its folder" {
  note = "About the {each("<dl>", "<DL>")} tag"
  separator = each(Filler.rule, Filler.line_break, Filler.comment).text
  export = nested_export.replace("*", "<DD>{note}").replace("+", separator)
  expect summaries(export).map(link => link.2) == [note, ""]
}
