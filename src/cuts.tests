// Checks that an HTML export that's cut short is refused, and that a whole one isn't.
import server/scenarios
import ./entries { BadExport }
import ./html_reader
import ./runs { expect_refusal, with_export }
import ./sample_exports { Layout, Page, Saved, Step, export_of, firefox_export, summaries }

test "an export that's cut short anywhere is refused" {
  for size in 0..firefox_export.size {
    expect html_reader.read(firefox_export[..size]) fails BadExport { .. }
  }
}

test "an export that's cut short after any link is refused" (before: List<Step>, last: Saved) {
  whole = export_of(before + [:link(Saved { ..last, note: none })], :browser).text
  (kept, _) = whole.cut_last_text("</A>")
  expect summaries(kept + "</A>\n") fails BadExport { .. }
}

test "Pocket's export is refused too if it's cut short" {
  export = "<ul>\n<li><a href=a: tags=x>A</a></li>\n<li><a href=b: tags=x>B</a></li>\n</ul>"
  expect html_reader.read(export).size == 2
  for size in 0..export.size {
    expect html_reader.read(export[..size]) fails BadExport { .. }
  }
}

test "Pocket's export is refused if it's cut between its two lists" {
  unread = "<html><body><h1>Unread</h1>\n<ul>\n<li><a href=a: tags=x>A</a></li>\n</ul>\n"
  expect html_reader.read(unread + "<h1>Read Arch") fails BadExport { .. }
}

test "Safari's export, which has no list around its folders, isn't taken to be cut short" {
  export = """
    <!DOCTYPE NETSCAPE-Bookmark-file-1>
    <HTML>
    <H1>Bookmarks</H1>
    <DT><H3 FOLDED>Favorites</H3>
    <DL><p>
      <DT><A HREF="a:">A</A>
    </DL><p>
    <DT><A HREF="b:">B</A>
    </HTML>
    """
  expect html_reader.read(export).map(link => link.address) == ["a:", "b:"]
}

test "a page of lists is refused wherever it's cut" {
  whole = each(Page.all).export([2, 0, 1])
  for size in 0..whole.size { expect summaries(whole[..size]) fails BadExport { .. } }
}

test "a note that ends with </dl> doesn't hide that the export is cut short" {
  start = "<DL>\n<DT><A HREF=a>A</A>\n<DD><dl><dt>x</dl>\n<DT><A HREF=b>B</A>\n"
  expect html_reader.read(start + "</DL>").size == 2
  expect html_reader.read(start) fails BadExport { .. }
}

test "a list in a note doesn't hide a cut in that note, or after its folder" {
  link = "<DT><A HREF=a>A</A>\n<DD><dl><dt>x</dl>"
  export = each("{link} and th", "<DT><H3>F</H3>\n<DL><p>\n{link}\n</DL><p>\n")
  expect html_reader.read("<DL><p>\n{export}") fails BadExport { .. }
}

test "a list in a note's comment doesn't hide a cut just after it" {
  expect html_reader.read("<DL><DT><A HREF=a>A</A><DD><!-- <dl></dl> -->") fails BadExport { .. }
}

test "a note keeps its own lists, and they don't hide a cut anywhere in the export" {
  end = each(Layout.all).line_end
  list = each("<dl></dl>", "<dl class=x>\n<dt>a\n<dd>b\n</dl>", "<dl><dd><dl><dt>a</dl></dl>")
  note = each("{list}", "See {list} too", "{list}{list}")
  link = "<DT><A HREF=a:>A</A>{end}<DD>{note}{end}"
  whole = "<DL><p>{end}{link}<DT><H3>F</H3>{end}<DL><p>{end}{link}{link}</DL><p>{end}{link}</DL>"
  for size in 0..whole.size { expect summaries(whole[..size]) fails BadExport { .. } }
  expect summaries(whole).map(read => read.2) == [note, note, note, note]
}

test "a run on an export that's cut after a note's own list saves nothing" with scenarios {
  export = """
    <!DOCTYPE NETSCAPE-Bookmark-file-1>
    <DL><p>
    <DT><A HREF="https://x.example/1" ADD_DATE="1600000001" TAGS="a">T1</A>
    <DT><A HREF="https://x.example/2" ADD_DATE="1600000002" TAGS="b">T2</A>
    <DD>Terms: <dl><dt>x</dl>

    """
  with_export(export, () => {
    expect_refusal("in -o out -r lost", 1, "in: it's cut short: a <DL> list is never closed")
  })
}
