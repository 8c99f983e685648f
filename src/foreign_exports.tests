// Checks that each link of an export, and nothing else, becomes a bookmark, in the layouts of other
// programs.
import ./sample_exports {
  Layout, Markup, Page, Saved, Step, Summary, Words, export_of, summaries, written,
}

test "an export is read as just its own links" (steps: List<Step>, layout: Layout) {
  export = export_of(steps, layout)
  expect summaries(export.text) == export.links
}

test "no two pieces of markup lose a link or make one up between them" {
  for first in Markup.all {
    for second in Markup.all {
      export = export_of(
        [
          :link(Saved { title: [first, second], note: [first], has_details: true }),
          :link(Saved { title: [first], note: [first, second], has_details: false }),
          :enter_folder([first], [second]),
          :link(Saved { title: [second], note: [second], has_details: true }),
        ],
        :browser,
      )
      expect summaries(export.text) == export.links
    }
  }
}

test "Pocket's export, which has no <DT>, is read as just its own links" (titles: List<Words>) {
  var export = "<h1>Unread</h1>\n<ul>\n<li><a href=a: time_added=5 tags=x>First</a></li>\n"
  var links: List<Summary> = [("a:", "First", "", 5, ["x"])]
  for number, title in titles {
    export.add("<li><a href=\"a:{number}\">{written(title)}</a></li>\n")
    links.push(("a:{number}", written(title), "", none, []))
  }

  expect summaries(export + "</ul>\n") == links
}

type ListSize = Int where 0 <= it <= 3

test "a whole page of lists is read as just its own links" (
  before: List<ListSize>,
  after: List<ListSize>,
) {
  sizes = (before + [1] + after).map(size => Int(size))
  expect summaries(each(Page.all).export(sizes)).map(link => link.0)
    == List.filled_by(sizes.sum(), number => "a:{number}")
}

table Decoration | text: Str {
  bold           | "<B>"
  icon           | "<IMG SRC=\"icon.png\"> "
  styled         | "\n<span class=x><font size=2>"
}

test "decorating the links doesn't change which are found" (
  steps: List<Step>,
  layout: Layout,
  decoration: Decoration,
) {
  export = export_of(steps, layout)
  decorated = export.text.replace("<DT><A ", "<DT>{decoration.text}<A ")
  expect summaries(decorated).map(link => link.0) == export.links.map(link => link.0)
}
