// Checks which links are entries, and where a title or a comment ends.
import ./entries { BadExport }
import ./html_reader
import ./sample_exports { Markup, addresses_read, summaries }

test "markup in a title doesn't hide the links after it" {
  markup = each("<title>", "<!--", "<script>", "<a>", "<dl>", "</dl>")
  closing = "--> </title> </script>"
  expect addresses_read(
    "<DT><A HREF=a>{markup}</A>\n<DT><A HREF=b></A>\n<DT><A HREF=c>{closing}</A>"
  ) == "a b c"
}

test "a title that isn't closed ends at its note, or at the next entry" {
  links = html_reader.read("<DL><DT><A HREF=a>A\n<DD>Note\n<DT><A HREF=b>B\n<DT><A HREF=c>C\n</DL>")
  expect links.map(link => "{link.title}/{link.note}") == ["A/Note", "B/", "C/"]
}

test "a comment that opens on a title's second line doesn't hide the links after it" {
  title = "Why is <a href=z>z</a>\n<!-- not shown?"
  expect addresses_read("<DT><A HREF=a>{title}</A>\n<DT><A HREF=b></A>\n<DT><A HREF=c>--></A>")
    == "a b c"
}

test "no title loses a link without a word, however its markup is spread over lines" {
  gap = each("", " x\n", "\nx ")
  for first in Markup.all {
    for second in Markup.all {
      for third in Markup.all {
        title = "{first.text}{gap}{second.text}{gap}{third.text}"
        links = "<DT><A HREF=a>{title}</A>\n<DT><A HREF=b>B</A>\n<DT><A HREF=c>--></A>"
        found = summaries("<DL><p>\n{links}\n</DL><p>") catch BadExport(_) { continue }
        expect (title, found.count(link => link.0 is "a" | "b" | "c")) == (title, 3)
      }
    }
  }
}

test "a link in a note stays in the note" {
  note = `See <a href="z">this</a> and <ul><li><a href="y">that</a></ul>`
  expect html_reader.read("<DL><DT><A HREF=a>A</A>\n<DD>{note}\n</DL>").map(link => link.note)
    == [note]
}

test "a link after a note is a bookmark if it's introduced as one, or has a date or tags" {
  link = each("<dt> <a href=b>", `<DT><A HREF="b" ICON="<svg>">`, "<A HREF=b TAGS=x>")
  expect addresses_read("<DT><A HREF=a>A</A>\n<DD>A note\n{link}B</A>") == "a b"
  expect addresses_read("<A HREF=a>A</A>\n<DD>A note\n<A HREF=b>B</A>") == "a b"
}

test "a link with an icon after its <DT> isn't taken into the note before it" {
  expect addresses_read("<DT><A HREF=a>A</A>\n<DD>Note\n<DT><IMG SRC=i><A HREF=b>B</A>") == "a b"
}

test "a link that's outside any title or note is a bookmark, unless it's in a comment" {
  expect addresses_read("<DT><A HREF=a>A</A>\n<A HREF=b>B</A>") == "a b"
  expect addresses_read("<DT><A HREF=a>A</A>\n<!-- <DT><A HREF=b>B</A> -->") == "a"
}

test "a bookmarklet can hold the format's own tags" {
  script = "javascript:write('<DL><DT><A HREF=x>x</A>')"
  expect addresses_read("<DT><A HREF=a></A>\n<DD>\n<DT><A HREF=\"{script}\"></A>") == "a {script}"
}
