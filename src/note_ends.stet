// Finds where a note ends. It has no end tag, and if it's unescaped, it can hold lists of its own.
//
// A </DL> that's wrongly left in a note makes a whole export seem cut short. One that's wrongly
// taken out of it can hide a real cut.
part of html_layout

// Returns where the note that begins at `from` ends. That's where its list does, or else before the
// next entry, or else before the tags that close the file.
pub fn LinkPlace.note_end(self, from: Size) -> Size {
  text = @up_to_next_entry(from)[from..]
  list_end = @document.find_list_end(text)
  note = text[..list_end else text.size]

  // The tags that are trimmed from here on are the file's, so they never reach into an own list.
  kept = own_lists_end(note)
  tail = if list_end is not none {
    note[kept..]
  } else if from + text.size < @document.source.size {
    trim_entry_opening(note[kept..])
  } else {
    trim_file_closing(note[kept..])
  }

  from + kept + trim_fillers(tail, filler => not filler.can_end_note).size
}

// Takes off the tags that introduce the next entry. A <DL><p> among them opens a list of the
// file's. If it stayed in the note, that list's end would hide that the file is cut short.
fn trim_entry_opening(text: Str) -> Str { trim_lead(text).trim_end().trim_suffix("<DL><p>") }

fn trim_lead(text: Str) -> Str { text[..find_lead(text) else text.size] }

// The last note ends with the last list, or else with the page.
fn trim_file_closing(text: Str) -> Str {
  text[..find_last_mark(text, :list_end) else find_last_mark(text, :page_end) else text.size]
}

// Returns the position of the </DL> that closes a note's list, in the text up to the next entry.
fn Document.find_list_end(self, text: Str) -> Size? {
  if not text.contains("</") { return none }  // Most notes have no end tag at all.

  words_end = trim_fillers(trim_lead(text), _ => true).size

  // In an export, a </DL> in the middle of a sentence is just part of that sentence.
  ListEnds { text, pairing: :generous(words_end) }.first_where(end => {
    not end.is_own and (@is_page or end.at >= words_end or is_laid_out_as_end(text, end.at))
  })?.at
}

// Returns the end of the last list that is surely the note's own, or 0 if there's none.
fn own_lists_end(note: Str) -> Size {
  var last_end: Size = 0
  for end in (ListEnds { text: note, pairing: :strict }) {
    if end.is_own { last_end = end.at + "</dl>".size }
  }

  last_end
}

// How readily a </DL> is taken to close a list that the note opened. The note may have left that
// list open, so the </DL> could be the file's.
type Pairing =
  // For finding where the note stops, since words would be lost if it stopped too soon. Only a
  // `</DL><p>` after its last words is the file's, and a tag in a comment doesn't count.
  | generous(words_end: Size)
  // For trimming it, which only takes off tags. Any </DL> in capitals or with a <p> after it is the
  // file's. A list in a comment counts, since `trim_file_closing` would stop at its </dl> too.
  | strict

fn Pairing.can_be_own(self, text: Str, at: Size) -> Bool {
  match self {
    :generous(words_end) => at < words_end or not is_before_paragraph(text[at..])
    :strict => text[at..].starts_with("</dl>") and not text[at..].starts_with("</dl><p>")
  }
}

// A </DL> in a note's text. It's the note's own if it closes a list that the note opened.
data ListEnd { at: Size, is_own: Bool }

type ListEnds { text: Str, pairing: Pairing, at: Size = 0, open_lists: Int = 0 }

ListEnds is Iterator {
  fn next(edit self) -> ListEnd? {
    while next_tag(@text, @at) is some(start) {
      skipped = if @pairing is :generous(_) { sure_comment(@text[start..]) } else { none }
      @at = start + (skipped?.size else 1)
      mark = mark_at(@text, start)
      if mark == :list { @open_lists += 1 }
      if mark != :list_end { continue }

      is_own = @open_lists > 0 and @pairing.can_be_own(@text, start)
      if is_own { @open_lists -= 1 }
      return ListEnd { at: start, is_own }
    }

    none
  }
}

// Whether the </DL> at `at` is written as a file's own is, and not as part of a sentence.
fn is_laid_out_as_end(text: Str, at: Size) -> Bool {
  before = text[..at].trim_end_chars(indent)
  starts_line = before.ends_with("\n") or before.ends_with("\r")
  after = after_tag(text[at..])
  if not is_before_paragraph(text[at..]) {
    ends_note = before.last_bytes("</dd>".size).equals_no_case_ascii("</dd>")
    return (starts_line or ends_note) and after.trim_start().starts_with("<")
  }

  rest = after["<p>".size..].trim_start_chars(indent)
  rest.trim_start().starts_with("<") or (starts_line and rest.first_bytes(1) is "\r" | "\n")
}

const indent = ascii_set(" \t")

// What can come between a note's last words and the next entry. None of these counts as words, but
// some may be what the note's author typed, so they stay in it unless its list has ended first.
table Filler          | can_end_note: Bool {
  format_tag          | false  // as exporters write them between entries
  plain_comment       | false
  comment_with_markup | true
  other_break         | true  // a <br>, or an <hr> with a slash or attributes
}

// Takes fillers off the end of `text`, for as long as `is_trimmed` accepts them.
fn trim_fillers(text: Str, is_trimmed: fn(Filler) -> Bool) -> Str {
  var rest = text
  while last_filler(rest) is some((filler, at)) and is_trimmed(filler) { rest = rest[..at] }
  rest
}

// Returns the filler that `text` ends with, but for spaces, and its position.
fn last_filler(text: Str) -> (Filler, Size)? {
  at = try last_tag(text)
  tag = text[at..].trim_end()
  if tag.ends_with("-->") and text.cut_last_text("<!--") is (before, some(_)) {
    (if before.size == at { :plain_comment } else { :comment_with_markup }, before.size)
  } else if tag.lower_ascii() is "<dt>" | "</dt>" | "</dd>" | "</dl>" | "<p>" | "</p>" | "<hr>" {
    (:format_tag, at)
  } else if mark_at(tag, 0) == :line_break and tag.count(">") == 1 {
    (:other_break, at)
  } else {
    none
  }
}
