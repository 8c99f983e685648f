// Checks where a note ends.
import ./entries { BadExport }
import ./html_reader

// Returns the note that's read from `written`, when another link follows it.
fn note_before_link(written: Str) -> Text {
  html_reader.read("<DL><DT><A HREF=a>A</A><DD>{written}\n<DT><A HREF=b>B</A></DL>")[0].note
}

test "the format's own tags and plain comments are trimmed off a note, and other fillers aren't" {
  expect note_before_link("Note{each("</dd>", "<HR>", " <!-- old -->", "</p> <dt>")}") == "Note"

  kept = each("<hr/>", `<HR NAME="Work">`, "<!-- <u>old</u> -->")
  expect note_before_link("Note{kept}") == "Note{kept}"
  expect note_before_link("Note</DL>{kept}") == "Note"
}

test "a note's last </dl> is only kept if it's surely the note's own" {
  expect note_before_link("<dl>x</dl>") == "<dl>x</dl>"
  expect note_before_link("<dl>x{each("</DL>", "</dl><p>")}") == "<dl>x"
  expect note_before_link("<dl>x</DL> too") == "<dl>x</DL> too"
}

test "a second <!-- is part of a comment between entries, but shows that a note's was just words" {
  comment = "<!-- x\n</DL><p>\n<!-- y -->"
  start = "<DL><p>\n<DT><A HREF=a>A</A>\n"
  expect html_reader.read("{start}{comment}<DT><A HREF=b>B</A></DL>").size == 2
  expect html_reader.read("{start}{comment}") fails BadExport { .. }
  expect note_before_link(comment) == "<!-- x"
}
