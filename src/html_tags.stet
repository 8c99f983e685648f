// Finds tags in text that may not be sound HTML. Each is judged by itself, so that a stray
// `<script>`, `<!--` or quote can't hide those after it, as it would from a tokenizer.

// The start of a tag that can be part of the file's shape.
pub type Mark =
  | link
  | link_end
  | term
  | item
  | note
  | heading
  | list
  | list_end
  | item_list
  | item_list_end
  | page_end

table mark_named(name: Str) -> Mark? {
  "a"            => :link
  "/a"           => :link_end
  "dt"           => :term
  "li"           => :item
  "dd"           => :note
  "h3"           => :heading
  "dl"           => :list
  "/dl"          => :list_end
  "ul" or "ol"   => :item_list
  "/ul" or "/ol" => :item_list_end
  "/html"        => :page_end
  else           => none
}

// Returns the name of the tag that `text` starts with, in lowercase. An end tag's has its slash.
pub fn tag_name(text: Str) -> Text? {
  rest = try text.strip_prefix("<")
  start = if rest.starts_with("/") { 1 } else { 0 }
  end = start + try rest[start..].find_in(name_ends)
  if rest[end] == '<' { none } else { rest[..end].lower_ascii() }
}

const name_ends = ascii_set(" \t\r\n/<>")

pub fn mark_at(source: Str, at: Size) -> Mark? { mark_named(try tag_name(source[at..])) }

// Returns the position of the first `<` at or after `from`.
pub fn next_tag(source: Str, from: Size) -> Size? { from + try source.bytes[from..].find('<') }

// Returns the position of the tag that `text` ends with, but for spaces.
pub fn last_tag(text: Str) -> Size? {
  if text.trim_end().ends_with(">") { text.find_last('<') } else { none }
}

// Returns what follows the tag that has begun at or just before the start of `text`. That's nothing
// if the tag is never closed.
pub fn after_tag(text: Str) -> Str { text.cut('>').1 else "" }

// Whether the tag that `text` starts with has a <p> after it, as exporters write their lists' tags.
pub fn is_before_paragraph(text: Str) -> Bool { after_tag(text).starts_with_no_case_ascii("<p>") }

// Returns the comment that `text` starts with, where a `<!--` may be just words, as in a note, or
// may have been cut short. So it only counts if it's closed before another is opened.
pub fn sure_comment(text: Str) -> Str? {
  inside = (try text.strip_prefix("<!--")).cut_text("<!--").0
  text[.."<!---->".size + try inside.find_bytes("-->")]
}

pub fn find_mark(text: Str, from: Size, mark: Mark) -> Size? {
  var at = try next_tag(text, from)
  while mark_at(text, at) != mark { at = try next_tag(text, at + 1) }
  at
}

pub fn find_last_mark(text: Str, mark: Mark) -> Size? {
  var at = try text.find_last('<')
  while mark_at(text, at) != mark { at = try text[..at].find_last('<') }
  at
}
