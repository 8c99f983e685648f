// Finds where a title or a note ends in a bookmark file.
//
// Some exporters don't escape these, so they can hold any markup, complete or not. A tokenizer
// would take a link in a note for a bookmark, and would skip all the links after a stray `<script>`
// or `<!--`. So this looks only for the few tags that give the file its shape.
part note_ends

import html
import ./html_tags {
  Mark, after_tag, find_last_mark, find_mark, is_before_paragraph, last_tag, mark_at, next_tag,
  sure_comment,
}

// A bookmark file. An ordinary web page's markup means what it says, but an export may have
// unescaped notes.
pub data Document { source: Str, is_page: Bool }

// Where a link is, and all else that it takes to find the end of its title and its note.
pub type LinkPlace { pub readonly document: Document, pub readonly offset: Size, lead: Mark? }

pub fn Document.link_at(self, offset: Size) -> LinkPlace {
  LinkPlace { document: self, offset, lead: lead_of(@source, offset) }
}

// Returns the file's text up to the link or folder that comes next after `from`.
fn LinkPlace.up_to_next_entry(self, from: Size) -> Str {
  @document.source[..next_entry(@document.source, from, @lead)]
}

// Returns the tag that introduces an entry at `at`. Browsers write <DT>, and Pocket writes <li>.
pub fn lead_of(source: Str, at: Size) -> Mark? { mark_at(source, try find_lead(source[..at])) }

// Returns the position of the <DT> or <li> that `text` ends with, but for formatting and icons.
fn find_lead(text: Str) -> Size? {
  var at = try last_tag(text)
  while mark_at(text, at) == :decoration { at = try last_tag(text[..at]) }
  if mark_at(text, at) is some(:term | :item) { at } else { none }
}

// Returns where the next link or folder begins, in text that follows a link whose lead is `lead`.
fn next_entry(source: Str, from: Size, lead: Mark?) -> Size {
  var at = from
  while next_tag(source, at) is some(start) {
    if is_entry(source, start, lead) { return start }
    at = start + 1
  }

  source.size
}

// A link in a title or a note is part of that text, unless it's introduced as bookmarks are, or it
// has a date or tags.
fn is_entry(source: Str, at: Size, usual_lead: Mark?) -> Bool {
  mark = mark_at(source, at)
  if mark == :heading { return lead_of(source, at) == :term }
  if mark != :link { return false }

  lead = lead_of(source, at)
  is_introduced = lead == :term or lead == usual_lead

  // This is how nearly every bookmark starts, and it saves reading the tag twice.
  if is_introduced and source[at..].starts_with("<A HREF=") { return true }

  // Stopping at the next `<` keeps an unclosed quote from taking the next bookmark's attributes.
  var tokens = html.tokenizer(source[at..next_tag(source, at + 1) else source.size])
  some(:start(tag)) = tokens.next() else return is_introduced
  (is_introduced and tag.get("href") is not none) or has_details(tag)
}

// The attributes that hold a bookmark's date and tags.
pub const detail_names: List<Text> = ["add_date", "time_added", "tags"]

pub fn has_details(tag: html.Tag) -> Bool { detail_names.any(name => tag.get(name) is not none) }

// Returns where the title that begins at `from` ends. That's at the last </A> on the line that has
// the first, since a title can hold links of its own, unless its entry ends sooner.
pub fn LinkPlace.title_end(self, from: Size) -> Size {
  text = @up_to_next_entry(from)
  var end = find_mark(text, from, :link_end) else {
    return find_mark(text, from, :note) else @note_end(from)
  }

  while find_mark(text, end + 1, :link_end) is some(later) {
    between = after_tag(text[end..later]).trim_start()
    if text[end..later].find_in(ascii_set("\r\n")) is not none { break }
    if mark_at(between, 0) is some(:note | :list_end) { break }
    if between.lower_ascii().contains(if @lead == :item { "</li>" } else { "</dt>" }) { break }
    end = later
  }

  end
}

// Returns where a folder's name and description end, which is where its list begins.
pub fn heading_end(source: Str, from: Size) -> Size {
  text = source[from..next_entry(source, from, :term)]
  from + (find_last_mark(text, :list) else 0)
}

// Returns where reading goes on after a comment between entries, which has begun before `from`.
// Returns none if it's never closed.
//
// Unlike one in a note (see `sure_comment`), this is the file's own markup, so it runs to the next
// `-->` as it does in a browser. But one that runs past an </A> and into the next entry was left
// open in a title, and ends with that.
pub fn skip_comment(source: Str, from: Size) -> Size? {
  comment = source[..from + try source[from..].find_bytes("-->")]
  entry = next_entry(comment, from, :term)
  if entry == comment.size { return comment.size }
  find_mark(comment[..entry], from, :link_end) else comment.size
}
