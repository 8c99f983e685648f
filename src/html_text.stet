// Decodes the text of a bookmark file, which its exporter may or may not have escaped.
import html
import ./html_tags

// Decodes a title or a note. Markup stays as it's written, as in `Vec<T>`, except for the tags that
// only format text.
pub fn plain_text(written: Str) -> Text {
  var plain = "", from = 0, at = 0
  while html_tags.next_tag(written, at) is some(start) {
    at = start + 1
    end = start + 1 + (written[start..].first_bytes(longest_formatting).find('>') else continue)
    replacement = formatting(written[start..end].lower_ascii()) else continue
    plain.add(unescape(written[from..start]))
    plain.add(replacement)
    from = end
  }

  plain + unescape(written[from..])
}

const longest_formatting = "</strong>".size

table formatting(tag: Str) -> Str? {
  "<br>" or "<br/>" or "<br />"                => "\n"
  "<b>" or "</b>" or "<strong>" or "</strong>" => ""
  "<i>" or "</i>" or "<em>" or "</em>"         => ""
  "<p>" or "</p>"                              => "\n"
  else                                         => none
}

fn unescape(written: Str) -> Text { html.unescape(escape_bare_ampersands(written)) }

// Escapes each & that doesn't begin a whole reference, with its semicolon. Even browsers export
// addresses with a bare &, and by HTML's rules `?a&reg_id=5` would be read as `?a®_id=5`.
pub fn escape_bare_ampersands(written: Str) -> Text {
  var escaped = "", rest = written
  while rest.cut('&') is (before, some(after)) {
    is_reference = html.parse_reference(after, false) is some((_, size)) and after[size - 1] == ';'
    escaped.add(before)
    escaped.add(if is_reference { "&" } else { "&amp;" })
    rest = after
  }

  escaped + rest
}
