// Reads the bookmark file that browsers and most bookmarking services export (Netscape's format).
import html
import scan
import ./entries { BadExport, Entry }
import ./links { Bookmark }

// A link whose title or note is still being read.
type OpenLink {
  tag: html.Tag,
  offset: Size,
  title: Text = "",
  note: Text = "",
  part: Part = :title,
}

type Part = title | after_title | note

pub fn read(source: Str) -> List<Bookmark> {
  var bookmarks = List<Bookmark>(), open: OpenLink? = none
  var tokens = html.tokenizer(source), open_lists = 0, has_list = false
  loop {
    offset = tokens.position
    token = tokens.next() else break
    if ends_link(token) and open.take() is some(link) { bookmarks.push(link.finish(source)) }

    match token {
      :start(tag) if tag.name == "a" => open = OpenLink { tag, offset }
      :start(tag) if tag.name == "dl" => {
        open_lists += 1
        has_list = true
      }
      :end("dl") => open_lists -= 1
      else => if edit open is some(link) { link.add(token) }
    }
  }

  if open is some(link) { bookmarks.push(link.finish(source)) }

  // Converting the first half of a download would lose the other half without a word.
  if open_lists > 0 {
    fail BadExport { message: "it's cut short: a <DL> list is never closed" }
  }

  if not has_list and bookmarks.is_empty() {
    fail BadExport { message: "it isn't a bookmark export" }
  }

  bookmarks
}

fn ends_link(token: html.Token) -> Bool {
  match token {
    :start(tag) => tag.name is "a" | "dt" | "dl" | "h3"
    :end(name) => name == "dl"
    :text(_) | :comment(_) => false
  }
}

fn OpenLink.add(edit self, token: html.Token) {
  match token {
    :text(text) if @part is :title => @title.add(text)
    :text(text) if @part is :note => @note.add(text)
    :end("a") if @part is :title => @part = :after_title
    :start(tag) if tag.name == "dd" => @part = :note
    :start(tag) if tag.name == "br" and @part is :note => @note.add("\n")
    else => {}
  }
}

fn OpenLink.finish(self, source: Str) -> Bookmark {
  // Pocket calls the date TIME_ADDED.
  date = (@tag.get("add_date") else @tag.get("time_added") else "").trim()
  saved = parse_date(date)
  if saved is none and date != "" { fail @problem(source, "\"{date}\" isn't a Unix time") }

  entry = Entry {
    address: @tag.get("href") else "",
    title: @title,
    note: @note,
    saved,
    tags: (@tag.get("tags") else "").split(',').list(),
  }

  entry.bookmark() else fail @problem(source, "a link has no address")
}

fn OpenLink.problem(self, source: Str, message: Str) -> BadExport {
  BadExport { message: "line {scan.position(source, @offset).line}: {message}" }
}

const seconds_until_year_10000 = 253_402_300_800

// The format counts seconds, but some exporters write milliseconds or microseconds. The unit is
// taken to be the largest that gives a year of four digits.
fn parse_date(text: Str) -> Moment? {
  number = try text.to_int()
  for units_per_second in [1, 1000, 1_000_000] {
    seconds = number / units_per_second
    if seconds < seconds_until_year_10000 { return Moment.checked_from_seconds(seconds) }
  }

  none
}
