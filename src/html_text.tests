// Checks how the text of an address, a tag, a title or a note is decoded.
import html/appearance
import ./html_reader

test "an & that the exporter didn't escape stays as it's written" {
  link = html_reader.read(`<DL><DT><A HREF="a:?x&reg_id=5" TAGS="cut&copy">Q&notes</A></DL>`)[0]
  expect link.address == "a:?x&reg_id=5"
  expect link.tags == ["cut&copy"] and link.title == "Q&notes"
}

test "any printable text after an & is read as it was saved, whether or not the & was escaped" {
  for name in ["amp", "copy", "lt", "not", "notes", "REG", "eacute", "#38", "#x26", "x", ""] {
    for next in u8('!')..=u8('~') {
      if next is ';' | ',' | '"' | '<' { continue }  // These end a reference, a tag or the text.
      saved = "a:&{name}{Char(next)}&{name}"
      for text in [saved, saved.replace("&", "&amp;"), saved.replace("&", "&#38;")] {
        link = html_reader.read(
          "<DL><DT><A HREF=\"{text}\" TAGS=\"{text}\">{text}</A><DD>{text}</DL>"
        )[0]
        expect (link.address, link.title, link.note) == (saved, saved, saved)
        expect link.tags == [saved]
      }
    }
  }
}

fn note_read(note: Str) -> Text {
  html_reader.read("<DL><DT><A HREF=a>A</A><DD>{note}</DL>")[0].note
}

test "a note's paragraphs aren't run together" {
  expect note_read("<p>one</p><p>two</p>") == "one\n\ntwo"
}

test "words that a browser shows apart are never joined" {
  name = each("b", "blockquote", "br", "dd", "div", "dt", "em", "h3", "hr", "li", "p", "td", "ul")
  tag = each("<{name}>", "</{name}>", "<{name.upper_ascii()}>")
  if appearance.separates_words(name) { expect note_read("one{tag}two") != "onetwo" }
}

test "a note keeps a zero-width no-break space, wherever it is" {
  expect note_read("{each("", "\n")}\u{feff}a") == "\u{feff}a"
}
