// Reads the bookmark file that browsers and most bookmarking services export (Netscape's format).
import html
import scan
import ./cuts { OpenTags }
import ./entries { BadExport, Entry }
import ./html_layout { Document, LinkPlace }
import ./html_tags { Mark }
import ./html_text
import ./link_quotes
import ./links { Bookmark }

// A link whose note may be still to come. Its title is as it was written.
type OpenLink { place: LinkPlace, tag: html.Tag, written_tag: Str, title: Str, note: Text = "" }

pub fn read(source: Str) -> List<Bookmark> {
  if not is_html(source) { fail not_an_export() }

  document = Document { source, is_page: is_web_page(source) }
  var bookmarks = List<Bookmark>(), open: OpenLink? = none, at: Size = 0
  var open_tags = OpenTags(starts_as_page: first_tag(source) == "html")
  while html_tags.next_tag(source, at) is some(start) {
    at = start + 1
    if source[start..].starts_with("<!--") {
      at = html_layout.skip_comment(source, at) else fail cut_short("a comment")
      continue
    }

    mark = html_tags.mark_at(source, start) else continue
    open_tags.add(mark)
    if ends_link(mark) and open.take() is some(link) { bookmarks.push(link.finish()) }

    match mark {
      :link => open = read_link(document.link_at(start), edit at)
      :note => if edit open is some(link) { link.read_note(edit at) }
      :heading => if html_layout.lead_of(source, start) == :term {
        at = html_layout.heading_end(source, at)
      }
      else => {}
    }
  }

  if open is some(link) { bookmarks.push(link.finish()) }
  if open_tags.unclosed() is some(part) { fail cut_short(part) }
  if bookmarks.is_empty() and not open_tags.has_seen_list() { fail not_an_export() }

  bookmarks
}

// This goes by how the file begins, since the notes in a CSV or RSS export can hold HTML too.
fn is_html(source: Str) -> Bool {
  (first_tag(source) is some(name) and opening_tags.has(name)) or source.contains(doctype)
}

// Whether a file is an ordinary page, and not an export, which may have unescaped notes.
fn is_web_page(source: Str) -> Bool {
  if source.contains(doctype) { return false }
  list = source[(html_tags.find_mark(source, 0, :list) else return false)..]
  not html_tags.is_before_paragraph(list)
    and (list.starts_with("<dl") or first_tag(source) == "html")
}

const doctype = "<!DOCTYPE NETSCAPE-Bookmark-file-1>"

const opening_tags: List<Text> = [
  "html", "head", "meta", "title", "body", "h1", "dl", "dt", "ul", "ol", "li", "a",
]

// Returns the name of the first tag, or none if there's text before it.
fn first_tag(source: Str) -> Text? {
  for token in html.tokenizer(source) {
    match token {
      :start(tag) => return tag.name
      :text(text) if not text.is_blank() => return none
      else => {}
    }
  }

  none
}

fn not_an_export() -> BadExport { BadExport { message: "it isn't a bookmark export" } }

fn cut_short(part: Str) -> BadExport {
  BadExport { message: "it's cut short: {part} is never closed" }
}

fn ends_link(mark: Mark) -> Bool { mark is :link | :term | :heading | :list | :list_end }

// Reads the tag at `place` and the title after it, and moves `at` past them.
fn read_link(place: LinkPlace, edit at: Size) -> OpenLink {
  source = place.document.source
  (_, size) = read_tag(source[place.offset..]) else fail problem(place, never_closed)
  from = place.offset + size
  written_tag = source[place.offset..from]
  (tag, _) = read_tag(html_text.escape_bare_ampersands(written_tag))
    else panic("escaping an & doesn't change where a tag ends")
  at = place.title_end(from)
  OpenLink { place, tag, written_tag, title: source[from..at] }
}

const never_closed = "it's cut short or has a stray quote: an <A> tag is never closed"

// Returns the tag that `text` starts with, and its size.
fn read_tag(text: Str) -> (html.Tag, Size)? {
  var tokens = html.tokenizer(text)
  some(:start(tag)) = tokens.next() else return none
  (tag, tokens.position)
}

// Reads the note whose <DD> has begun before `at`, and moves `at` past it.
fn OpenLink.read_note(edit self, edit at: Size) {
  end = @place.note_end(at)
  @note.add(html_text.plain_text(html_tags.after_tag(@place.document.source[at..end])))
  at = end
}

fn OpenLink.finish(self) -> Bookmark {
  // Reading on would cut the address short, or drop tags without reporting them.
  if link_quotes.has_stray(@written_tag, @title) {
    fail problem(@place, "a link has a stray quote in its address or its tags")
  }

  // Pocket calls the date TIME_ADDED.
  date = (@tag.get("add_date") else @tag.get("time_added") else "").trim()
  saved = parse_date(date)
  if saved is none and date != "" { fail problem(@place, "\"{date}\" isn't a Unix time") }

  entry = Entry {
    address: @tag.get("href") else "",
    title: html_text.plain_text(@title),
    note: @note,
    saved,
    tags: (@tag.get("tags") else "").split(',').list(),
  }

  entry.bookmark() else fail problem(@place, "a link has no address")
}

fn problem(place: LinkPlace, message: Str) -> BadExport {
  line = scan.position(place.document.source, place.offset).line
  BadExport { message: "line {line}: {message}" }
}

const seconds_until_year_10000 = 253_402_300_800

// The format counts seconds, but some exporters write milliseconds or microseconds. The unit is
// taken to be the largest that gives a year of four digits.
fn parse_date(text: Str) -> Moment? {
  number = max(try text.to_int(), 0)
  for units_per_second in [1, 1000, 1_000_000] {
    seconds = number / units_per_second
    if seconds < seconds_until_year_10000 { return Moment.checked_from_seconds(seconds) }
  }

  none
}
