test "an old export is read in the character set that it names, and none is guessed" {
  meta = `<META HTTP-EQUIV="Content-Type" CONTENT="text/html; charset=ISO-8859-1">`
  link = concat(["<A HREF=x>caf", [0xe9], "</A>"])
  expect read(concat([meta, link]))[0].title == "café"
  expect read(link) fails BadExport { .. }
}

test "the format is told from the contents" {
  start = each("", "\u{feff}", " \n")
  export = each(`[{"href":"a:","time":"2020-01-01T00:00:00Z","tags":"x"}]`, "<A HREF=a: TAGS=x>")
  expect read(start + export)[0].tags == ["x"]
}

test "a CSV export isn't taken for HTML because a note has a link" {
  export = "url,note\nhttps://a.example,See <a href=https://z.example>z</a>\nhttps://b.example,\n"
  expect read(export) fails BadExport { message: "it isn't a bookmark export" }
}

test "another format is refused, whatever HTML its notes hold" {
  start = each("", "\u{feff}", "\n")
  note = each("<a href=z:>z</a>", "<dl></dl>", "<html><DL><DT><A HREF=z: TAGS=x>z</A></DL></html>")
  for export in [
    "url,note\na:,{note}\n",
    "# Links\n- a: {note}\n",
    "<?xml version='1.0'?><rss><item><link>a:</link><![CDATA[{note}]]></item></rss>",
    "<!-- Atom --><feed><entry><link href='a:'/><content>{note}</content></entry></feed>",
    "<!DOCTYPE xbel><xbel><bookmark href='a:'><desc>{note}</desc></bookmark></xbel>",
  ] {
    expect read(start + export) fails BadExport { message: "it isn't a bookmark export" }
  }
}

test "a bookmark file is read however it begins" {
  start = each(
    "<!-- Exported today -->\n<H1>Bookmarks</H1>",
    "<?xml version='1.0'?><!DOCTYPE html><html>",
    "Warning: the exporter is old\n<!DOCTYPE NETSCAPE-Bookmark-file-1>",
  )
  expect read("{start}\n<DL><DT><A HREF=a:>A</A></DL>").size == 1
}
