// Notices a second export in a file, as `cat a.html b.json` leaves one.
//
// The first may be cut short anywhere, so this goes by the text and not by the file's structure. A
// title or a note can mention a doctype or hold some JSON, so neither is enough by itself. There
// are three signs, which README.md gives in the same order:
//
// 1. An export starts just after a list, a page or some JSON ends.
// 2. The file ends with Pinboard's posts.
// 3. A header that isn't the file's own leads straight to a list of links.
import html
import ./html_tags { after_tag, mark_at, sure_comment }

// Whether a file that doesn't begin as JSON holds a second export.
pub fn has_export_after_html(contents: [u8]) -> Bool {
  search_as_text(contents, text => has_any_sign(text, own_header_end: entries_start(text)))
}

// Whether a file that begins as JSON holds a second export.
pub fn has_export_after_json(contents: [u8]) -> Bool {
  search_as_text(
    contents,
    text => has_start_after_json(text) or has_any_sign(text, own_header_end: 0),
  )
}

fn search_as_text(contents: [u8], search: fn(Str) -> Bool) -> Bool {
  if contents.utf8() is some(text) { return search(text) }

  // The two may be in different character sets. Without its zeros, UTF-16's markup is ASCII.
  search(contents.utf8_lossy().replace("\0", ""))
}

// Returns where an HTML export's header is over.
fn entries_start(text: Str) -> Size {
  var tokens = html.tokenizer(text)
  while tokens.next() is some(token) {
    :start(tag) = token else continue
    if html_tags.mark_named(tag.name) is :list | :item_list | :term | :link { break }
  }

  tokens.position
}

fn has_any_sign(text: Str, own_header_end: Size) -> Bool {
  ends_with_posts(text) or Seams { text, own_header_end }.any(seam => match seam {
    :after_end(at) => is_start_after_end(text, at)
    :later_header(at) => is_header_of_links(text, at)
  })
}

// A position at which a second export could be told.
type Seam =
  | after_end(Size)     // just after a list or a page, and all that closes with it
  | later_header(Size)  // at a doctype, <html> or </title> that isn't the file's own

// The seams of a text, in order. They're found as they're asked for, since the first often settles
// it.
type Seams { text: Str, own_header_end: Size, at: Size = 0, has_doctype: Bool = false }

Seams is Iterator {
  fn next(edit self) -> Seam? {
    while html_tags.next_tag(@text, @at) is some(start) {
      @at = start + 1
      if is_plainly_in_entry(@text[@at..]) { continue }
      mark = mark_at(@text, start) else continue
      if mark is :list_end | :item_list_end | :page_end {
        @at = @text.size - skip_closing(@text[start..]).size
        return :after_end(@at)
      }

      if mark is not :doctype | :page | :page_title_end { continue }

      // If the first export was cut in its header, the second's doctype is in that header too.
      is_second_doctype = mark == :doctype and @has_doctype
      if mark == :doctype { @has_doctype = true }
      if start >= @own_header_end or is_second_doctype { return :later_header(start) }
    }

    none
  }
}

// A shortcut, for the text after a `<`. These are nearly all of an export's tags, and finding their
// marks is slow.
fn is_plainly_in_entry(text: Str) -> Bool { text.first_bytes(2) is "DT" | "A " | "/A" | "DD" }

// Skips the closing tags and comments that can come after an export's last list.
fn skip_closing(text: Str) -> Str {
  var rest = text
  loop {
    if sure_comment(rest) is some(comment) {
      rest = skip_blanks(rest[comment.size..])
    } else if mark_at(rest, 0) is some(mark) and (mark == :paragraph or rest.starts_with("</")) {
      rest = skip_blanks(after_tag(rest))
    } else {
      return rest
    }
  }
}

// Skips spaces and byte-order marks. UTF-16's mark isn't UTF-8, so its bytes have been replaced.
fn skip_blanks(text: Str) -> Str {
  text.trim_start().trim_prefix("\u{feff}").trim_prefix("\u{fffd}\u{fffd}").trim_start()
}

// Sign 1, after a list or a page.
fn is_start_after_end(text: Str, at: Size) -> Bool {
  (starts_as_html(text[at..]) or starts_as_json(text[at..])) and not is_embedded(text, at)
}

// Sign 1, after JSON. A list can't be more of the first export here, so it counts too.
fn has_start_after_json(text: Str) -> Bool {
  var rest = text
  while rest.cut(']').1 is some(after) {
    rest = skip_blanks(after)
    if starts_as_html(rest) or starts_as_json(rest) or mark_at(rest, 0) == :list { return true }
  }

  false
}

// Whether `text` starts with a doctype or <html> that's more than a mention. A mention has words,
// an end tag or the next entry after it.
fn starts_as_html(text: Str) -> Bool {
  if mark_at(text, 0) is not some(:doctype | :page) { return false }
  next = after_tag(text).trim_start()
  next.is_empty()
    or (next.starts_with("<")
      and not next.starts_with("</")
      and mark_at(next, 0) is not some(:term | :note))
}

// Whether `text` starts as Pinboard's posts do, or as other JSON that runs to the end of the file.
fn starts_as_json(text: Str) -> Bool {
  ends_as_json = text.trim_end().last_bytes(1) is "]" | "}"
  starts_as_posts(text)
    or (ends_as_json and ["[\{", "[]", "\{\""].any(start => json_start(text).starts_with(start)))
}

// Sign 2. The file ends as Pinboard's export does, and one begins somewhere after the file does.
fn ends_with_posts(text: Str) -> Bool {
  if not text.trim_end().ends_with("]") { return false }

  var rest = skip_blanks(text).trim_prefix("[")
  while rest.find('[') is some(at) {
    if starts_as_posts(rest[at..]) { return true }
    rest = rest[at + 1..]
  }

  false
}

const post_fields: List<Text> = [
  "href", "description", "extended", "meta", "hash", "time", "shared", "toread", "tags",
]

fn starts_as_posts(text: Str) -> Bool {
  json_start(text).strip_prefix("[\{\"") is some(rest) and post_fields.has(rest.cut('"').0)
}

// Returns enough of `text` to hold the name of its first field, without any indents.
fn json_start(text: Str) -> Text { text.first_bytes(64).words().list().join("") }

// Sign 3.
fn is_header_of_links(text: Str, at: Size) -> Bool {
  leads_to_links(text[at..]) and not is_embedded(text, at)
}

// Whether the tags that `header` starts with lead through a list or a page's heading to an entry,
// with no words but the page's title.
fn leads_to_links(header: Str) -> Bool {
  first = mark_at(header, 0)
  var rest = after_tag(header), has_list = false, has_heading = false
  loop {
    (words, _) = rest.cut('<')
    rest = rest[words.size..]
    if rest.is_empty() { return has_list and words.is_blank() }
    if sure_comment(rest) is some(comment) and words.is_blank() {
      rest = rest[comment.size..]
      continue
    }

    mark = mark_at(rest, 0) else return false
    may_follow_words = mark is :page_title_end | :page_heading_end | :style_end
    if not words.is_blank() and not may_follow_words { return false }

    // If the first tag comes again, it will be the next seam.
    if first == mark { return false }

    match mark {
      // A link's title, a folder's name and a picture's <title> aren't a header's.
      :link_end | :heading_end | :picture_end => return false
      :link => return has_list
      :heading => return has_list or has_heading
      :list | :item_list => has_list = true
      :page_heading_end => has_heading = true
      else => {}
    }

    rest = after_tag(rest)
  }
}

// The exception to signs 1 and 3: a bookmarklet can hold a whole export, and a note a whole page.
fn is_embedded(text: Str, at: Size) -> Bool { is_in_list(text, at) or is_in_attribute(text, at) }

// Whether a page starts at `at`, and ends before the file's last list does.
fn is_in_list(text: Str, at: Size) -> Bool {
  text[at..].starts_with("<")
    and not text[at..].starts_with_no_case_ascii("<!DOCTYPE NETSCAPE")
    and html_tags.find_mark(text, at, :page_end) is some(end)
    and html_tags.find_last_mark(text[end..], :list_end) is not none
}

fn is_in_attribute(text: Str, at: Size) -> Bool {
  ["\"", "'"].any(quote => {
    text[..at].cut_last_text(quote).0.ends_with("=")
      and text[at..].cut_text(quote).1 is some(after)
      and after.first_bytes(1) is " " | ">"
  })
}
