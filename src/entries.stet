// What the readers of all formats share: tidying an entry's fields, and saying what's wrong with
// one.
import unicode
import ./addresses
import ./links { Bookmark }

// Why an export can't be read.
pub data BadExport { message: Text }

// An entry's fields, as an export has them.
pub data Entry { address: Str, title: Str, note: Str, saved: Moment?, tags: List<Str> }

// Returns none if the entry has no address.
pub fn Entry.bookmark(self) -> Bookmark? {
  address = addresses.tidy(@address)
  if address.is_empty() { return none }

  Bookmark {
    key: addresses.key(address),
    address,
    title: one_line(@title),
    note: @note.split('\n').map(line => one_line(line)).join("\n").trim(),
    saved: if @saved is some(date) and is_known(date) { date } else { none },
    tags: @tags.map(tag => one_line(tag)).filter(tag => tag != ""),
  }
}

// Exporters write zero or less for a date that they don't know. That mustn't win as the earliest.
fn is_known(date: Moment) -> Bool { date.seconds() > 0 }

// Turns each run of spaces and control characters into one space, and drops those at the ends.
pub fn one_line(text: Str) -> Text {
  unicode.split_where(text, c => c.is_space() or c < ' ').filter(word => word != "").join(" ")
}
