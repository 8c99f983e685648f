// Finds tags in text that may not be sound HTML. Each is judged by itself, so that a stray
// `<script>`, `<!--` or quote can't hide those after it, as it would from a tokenizer.

// The kinds of tag that the readers tell apart.
pub type Mark =
  // Entries, and the lists that hold them
  | link
  | link_end
  | term
  | item
  | note
  | heading
  | heading_end
  | list
  | list_end
  | item_list
  | item_list_end
  // The page around them
  | doctype
  | page
  | page_end
  | page_title_end
  | page_heading_end
  | style_end
  | picture_end
  // The rest
  | paragraph
  | line_break
  | decoration
  | other

// `name` is in lowercase.
pub table mark_named(name: [u8]) -> Mark {
  "a"            => :link
  "/a"           => :link_end
  "dt"           => :term
  "li"           => :item
  "dd"           => :note
  "h3"           => :heading
  "/h3"          => :heading_end
  "dl"           => :list
  "/dl"          => :list_end
  "ul" or "ol"   => :item_list
  "/ul" or "/ol" => :item_list_end
  "!doctype"     => :doctype
  "html"         => :page
  "/html"        => :page_end
  "/title"       => :page_title_end
  "/h1"          => :page_heading_end
  "/style"       => :style_end
  "/svg"         => :picture_end
  "p"            => :paragraph
  "br" or "hr"   => :line_break
  "b" or "strong" or "i" or "em" or "span" or "font" or "img" => :decoration
  else           => :other
}

const longest_name = "!doctype".size  // the longest in that table

// Returns the name of the tag that `text` starts with, as it's written. An end tag's has its slash.
fn tag_name(text: Str) -> Str? {
  rest = try text.strip_prefix("<")
  start = if rest.starts_with("/") { 1 } else { 0 }
  end = start + try rest[start..].find_in(name_ends)
  if rest[end] == '<' { none } else { rest[..end] }
}

const name_ends = ascii_set(" \t\r\n/<>")

// Returns none if no tag starts at `at`.
pub fn mark_at(source: Str, at: Size) -> Mark? {
  name = try tag_name(source[at..])
  if name.size > longest_name { return :other }

  // This runs several times for each tag of a file, so it avoids making a Text.
  var lowered = [u8(0); longest_name]
  for i, byte in name.bytes { lowered[i] = byte.lower_ascii() }
  mark_named(lowered[..name.size])
}

// Returns the position of the first `<` at or after `from`.
pub fn next_tag(source: Str, from: Size) -> Size? { from + try source.bytes[from..].find('<') }

// Returns the position of the tag that `text` ends with, but for spaces.
pub fn last_tag(text: Str) -> Size? {
  if text.trim_end().ends_with(">") { text.find_last('<') } else { none }
}

// Returns what follows the tag that has begun at or just before the start of `text`. That's nothing
// if the tag is never closed.
pub fn after_tag(text: Str) -> Str { text.cut('>').1 else "" }

// Whether the tag that `text` starts with has a <p> after it, as exporters write their lists' tags.
pub fn is_before_paragraph(text: Str) -> Bool { after_tag(text).starts_with_no_case_ascii("<p>") }

// Returns the comment that `text` starts with, where a `<!--` may be just words, as in a note, or
// may have been cut short. So it only counts if it's closed before another is opened.
pub fn sure_comment(text: Str) -> Str? {
  inside = (try text.strip_prefix("<!--")).cut_text("<!--").0
  text[.."<!---->".size + try inside.find_bytes("-->")]
}

pub fn find_mark(text: Str, from: Size, mark: Mark) -> Size? {
  var at = try next_tag(text, from)
  while mark_at(text, at) != mark { at = try next_tag(text, at + 1) }
  at
}

pub fn find_last_mark(text: Str, mark: Mark) -> Size? {
  var at = try text.find_last('<')
  while mark_at(text, at) != mark { at = try text[..at].find_last('<') }
  at
}
