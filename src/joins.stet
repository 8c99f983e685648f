// Notices a second export in a file, as `cat a.html b.json` leaves one.
//
// The first may be cut short anywhere, so this goes by the text and not by the file's structure. A
// title or a note can mention a doctype or hold some JSON, so neither is enough by itself.
import html
import ./html_tags { Mark, after_tag, mark_at, sure_comment }

pub fn has_second_export(contents: [u8], is_json: Bool) -> Bool {
  if contents.utf8() is some(text) { return is_joined(text, is_json) }

  // The two may be in different character sets. Without its zeros, UTF-16's markup is ASCII.
  is_joined(contents.utf8_lossy().replace("\0", ""), is_json)
}

fn is_joined(text: Str, is_json: Bool) -> Bool {
  ends_with_posts(text)
    or if is_json {
      has_start_after_json(text) or has_later_export(text, 0)
    } else {
      has_later_export(text, entries_start(text))
    }
}

// Returns where an HTML export's header is over.
fn entries_start(text: Str) -> Size {
  var tokens = html.tokenizer(text)
  while tokens.next() is some(token) {
    if token is :start(tag)
        and html_tags.mark_named(tag.name) is :list | :item_list | :term | :link {
      break
    }
  }

  tokens.position
}

// Looks for an export's start just after another's end, and for a whole header anywhere but in the
// file's own, which is over by `from`.
fn has_later_export(text: Str, from: Size) -> Bool {
  var at: Size = 0, has_doctype = false
  while html_tags.next_tag(text, at) is some(start) {
    at = start + 1

    // These are nearly all of an export's tags, and it's slow to copy their names.
    if text[at..].first_bytes(2) is "DT" | "A " | "/A" | "DD" { continue }
    mark = mark_at(text, start) else continue
    if mark is :list_end | :item_list_end | :page_end {
      at = text.size - skip_closing(text[start..]).size
      if starts_export(text[at..]) and not is_embedded(text, at) { return true }
    } else if mark is :doctype | :page | :page_title_end {
      is_later = start >= from or (has_doctype and mark == :doctype)
      if is_later and leads_to_list(text[at..], mark) and not is_embedded(text, start) {
        return true
      }

      if mark == :doctype { has_doctype = true }
    }
  }

  false
}

fn has_start_after_json(text: Str) -> Bool {
  var rest = text
  while rest.cut(']').1 is some(after) {
    rest = skip_blanks(after)
    if starts_export(rest) or mark_at(rest, 0) == :list { return true }
  }

  false
}

// `text` runs to the end of the file.
fn starts_export(text: Str) -> Bool {
  ends_as_json = text.trim_end().last_bytes(1) is "]" | "}"
  starts_page(text)
    or starts_posts(text)
    or (ends_as_json and ["[\{", "[]", "\{\""].any(start => json_start(text).starts_with(start)))
}

// A doctype or <html> that's only mentioned has words, an end tag or the next entry after it.
fn starts_page(text: Str) -> Bool {
  if mark_at(text, 0) is not some(:doctype | :page) { return false }
  next = after_tag(text).trim_start()
  next.is_empty()
    or (next.starts_with("<")
      and not next.starts_with("</")
      and mark_at(next, 0) is not some(:term | :note))
}

// Whether the file ends as Pinboard's export does, and one begins somewhere after the file does.
fn ends_with_posts(text: Str) -> Bool {
  if not text.trim_end().ends_with("]") { return false }

  var rest = skip_blanks(text).trim_prefix("[")
  while rest.find('[') is some(at) {
    if starts_posts(rest[at..]) { return true }
    rest = rest[at + 1..]
  }

  false
}

const post_fields: List<Text> = [
  "href", "description", "extended", "meta", "hash", "time", "shared", "toread", "tags",
]

fn starts_posts(text: Str) -> Bool {
  json_start(text).strip_prefix("[\{\"") is some(rest) and post_fields.has(rest.cut('"').0)
}

// Returns enough of `text` to hold the name of its first field, without any indents.
fn json_start(text: Str) -> Text { text.first_bytes(64).words().list().join("") }

// Whether the tags in `text` lead through a list or a page's heading to an entry, with no words
// but the page's title. `first` is the tag that has begun just before `text`.
fn leads_to_list(text: Str, first: Mark) -> Bool {
  var rest = after_tag(text), has_list = false, has_heading = false
  loop {
    (words, _) = rest.cut('<')
    rest = rest[words.size..]
    if rest.is_empty() { return has_list and words.is_blank() }
    if sure_comment(rest) is some(comment) and words.is_blank() {
      rest = rest[comment.size..]
      continue
    }

    mark = mark_at(rest, 0) else return false
    may_have_words = mark is :page_title_end | :page_heading_end | :style_end
    if not words.is_blank() and not may_have_words { return false }

    // A link's title, a folder's name and a picture's <title> aren't a header's. If the first tag
    // comes again, the caller will look from there.
    if mark is :link_end | :heading_end | :picture_end or mark == first { return false }
    if mark is :link | :heading { return has_list or (has_heading and mark == :heading) }
    if mark is :list | :item_list { has_list = true }
    if mark == :page_heading_end { has_heading = true }
    rest = after_tag(rest)
  }
}

// A bookmarklet can hold a whole export, and a note can hold a whole page.
fn is_embedded(text: Str, at: Size) -> Bool { is_in_list(text, at) or is_in_attribute(text, at) }

// Whether a page starts at `at`, and ends before the file's last list does.
fn is_in_list(text: Str, at: Size) -> Bool {
  text[at..].starts_with("<")
    and not text[at..].starts_with_no_case_ascii("<!DOCTYPE NETSCAPE")
    and html_tags.find_mark(text, at, :page_end) is some(end)
    and html_tags.find_last_mark(text[end..], :list_end) is not none
}

fn is_in_attribute(text: Str, at: Size) -> Bool {
  ["\"", "'"].any(quote => {
    text[..at].cut_last_text(quote).0.ends_with("=")
      and text[at..].cut_text(quote).1 is some(after)
      and after.first_bytes(1) is " " | ">"
  })
}

// Skips the closing tags and comments that can come after an export's last list.
fn skip_closing(text: Str) -> Str {
  var rest = text
  loop {
    if sure_comment(rest) is some(comment) {
      rest = skip_blanks(rest[comment.size..])
    } else if mark_at(rest, 0) is some(mark) and (mark == :paragraph or rest.starts_with("</")) {
      rest = skip_blanks(after_tag(rest))
    } else {
      return rest
    }
  }
}

// Skips spaces and byte-order marks. UTF-16's mark isn't UTF-8, so its bytes have been replaced.
fn skip_blanks(text: Str) -> Str {
  text.trim_start().trim_prefix("\u{feff}").trim_prefix("\u{fffd}\u{fffd}").trim_start()
}
