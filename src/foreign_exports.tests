// Checks that each link of an export, and nothing else, becomes a bookmark, in the layouts of other
// programs.
import ./entries { BadExport }
import ./sample_exports {
  Layout, Markup, Page, Saved, Step, Summary, Words, export_of, summaries, written,
}

test "an export is read as just its own links" (steps: List<Step>, layout: Layout) {
  export = export_of(steps, layout)
  expect summaries(export.text) == export.links
}

test "no two pieces of markup lose a link or make one up between them" {
  for first in Markup.all {
    for second in Markup.all {
      export = export_of(
        [
          :link(Saved { title: [first, second], note: [first], has_details: true }),
          :link(Saved { title: [first], note: [first, second], has_details: false }),
          :enter_folder([first], [second]),
          :link(Saved { title: [second], note: [second], has_details: true }),
        ],
        :browser,
      )
      expect summaries(export.text) == export.links
    }
  }
}

test "Pocket's export, which has no <DT>, is read as just its own links" (titles: List<Words>) {
  var export = "<h1>Unread</h1>\n<ul>\n<li><a href=a: time_added=5 tags=x>First</a></li>\n"
  var links: List<Summary> = [("a:", "First", "", 5, ["x"])]
  for number, title in titles {
    export.add("<li><a href=\"a:{number}\">{written(title)}</a></li>\n")
    links.push(("a:{number}", written(title), "", none, []))
  }

  expect summaries(export + "</ul>\n") == links
}

type ListSize = Int where 0 <= it <= 3

test "a whole page of lists is read as just its own links" (
  before: List<ListSize>,
  after: List<ListSize>,
) {
  sizes = (before + [1] + after).map(size => Int(size))
  expect summaries(each(Page.all).export(sizes)).map(link => link.0)
    == List.filled_by(sizes.sum(), number => "a:{number}")
}

test "no title loses a link without a word, however its markup is spread over lines" {
  gap = each("", " x\n", "\nx ")
  for first in Markup.all {
    for second in Markup.all {
      for third in Markup.all {
        title = "{first.text}{gap}{second.text}{gap}{third.text}"
        links = "<DT><A HREF=a>{title}</A>\n<DT><A HREF=b>B</A>\n<DT><A HREF=c>--></A>"
        found = summaries("<DL><p>\n{links}\n</DL><p>") catch BadExport(_) { continue }
        expect (title, found.count(link => link.0 is "a" | "b" | "c")) == (title, 3)
      }
    }
  }
}

table Decoration | text: Str {
  bold           | "<B>"
  icon           | "<IMG SRC=\"icon.png\"> "
  styled         | "\n<span class=x><font size=2>"
}

test "decorating the links doesn't change which are found" (
  steps: List<Step>,
  layout: Layout,
  decoration: Decoration,
) {
  export = export_of(steps, layout)
  decorated = export.text.replace("<DT><A ", "<DT>{decoration.text}<A ")
  expect summaries(decorated).map(link => link.0) == export.links.map(link => link.0)
}

// What can come between the end of a list and the next entry.
table Filler | text: Str {
  rule       | `<HR NAME="Work">`
  line_break | "<BR/>"
  comment    | "<!-- see <b>old</b> </DL> -->"
  old_entry  | `<!-- <DT><A HREF="old:">Old</A> -->`
  heading    | "<h2>More</h2>"
  paragraph  | "<div>Some words</div>"
  items      | `<ul><li><a href="item:">Item</a></li></ul>`
  glossary   | "<dl><dt>Term</dt><dd>Meaning</dd></dl>"
}

// The first link's note goes in place of the *, and what follows its list in place of the +.
const nested_export = """
  <!DOCTYPE NETSCAPE-Bookmark-file-1>
  <DL><p>
  <DT><H3>F</H3>
  <DL><p>
  <DT><A HREF="a:">A</A>
  *
  </DL><p>
  +
  <DT><A HREF="b:">B</A>
  </DL><p>
  """

const page_of_lists = """
  <html><body>
  <dl><dt><a href="a:">A</a></dt>*</dl>
  +
  <dl><dt><a href="b:">B</a></dt></dl>
  </body></html>
  """

type Fillers = List<Filler> where it.size <= 3

test "what follows a list is read the same whether or not its last link has a note" (
  fillers: Fillers,
) {
  layout = each(nested_export, page_of_lists).replace("\n", each("\n", "\r\n", ""))
  export = layout.replace("+", fillers.map(filler => filler.text).join(""))
  var links: List<Summary> = [("a:", "A", "", none, [])]
  for filler in fillers {
    if filler is :items { links.push(("item:", "Item", "", none, [])) }
  }

  links.push(("b:", "B", "", none, []))
  expect summaries(export.replace("*", "")) == links

  for note in [
    "my note",
    `See <a href="z:">this</a> and <ul><li><a href="y:">that</a></li></ul>`,
    "<dl><dt>x</dt><dd><dl><dt>y</dl></dd></dl>",
    "See <DL><DT>x</DL> too",
    "A <!-- </dl> --> B",
  ] {
    links[0].2 = note
    for end in ["", "</dd>"] {
      expect summaries(export.replace("*", "<dd>{note}{end}")) == links
    }
  }
}

test "an export's note keeps a </dl> that its words go on after" {
  note = each(
    "Close it with </dl> at the end",
    "Folders end in </DL><p> here",
    "It ends in </DL><p>\nand no more",
    "Use </dl></div> or </dl> <a href=z:>this</a>",
    "Last comes\n</dl>\nand no more",
    "Terms:\n<DL>\n<DT>x\n</DL>\n<ul><li><a href=z:>z</a></ul>",
  )
  export = nested_export.replace("*", "<DD>{note}").replace("+", each("", "<HR/>"))
  expect summaries(export).map(link => link.2)
    == [note.replace("<p>\n", "\n\n").replace("<p> ", "\n"), ""]
}

test "a note that leaves a list open still ends with its folder" {
  note = "About the {each("<dl>", "<DL>")} tag"
  separator = each(Filler.rule, Filler.line_break, Filler.comment).text
  export = nested_export.replace("*", "<DD>{note}").replace("+", separator)
  expect summaries(export).map(link => link.2) == [note, ""]
}
