import ./sample_exports { firefox_export }

test "links are read from every folder, with their own titles, notes, dates and tags" {
  expect read(firefox_export) == [
    Bookmark {
      key: "https://a.example/?a=1&copy=2&b",
      address: "HTTPS://A.example?a=1&copy=2&b",
      title: "Fish & chips",
      note: "First line\nSecond line",
      saved: Moment.from_seconds(1500),
      tags: ["deep sea", "R&D"],
    },
    Bookmark { key: "javascript:go()", address: "javascript:go()" },
  ]
}

fn seconds_read(attribute: Str) -> Int? { read("<a href=x {attribute}>")[0].saved?.seconds() }

test "a date may be in seconds, milliseconds or microseconds" {
  expect seconds_read("add_date=1500000000{each("", "999", "999999")}") == 1_500_000_000
  expect seconds_read("time_added=1500000000") == 1_500_000_000
  expect seconds_read("add_date=253402300799") == 253_402_300_799
}

test "an empty, zero or negative date is unknown" {
  expect seconds_read("add_date='{each("", "0", "-11644473600", "-11644473600000000")}'") is none
}

test "a link that can't be understood is refused, with its line" {
  expect read("<dl>\n<a href=x add_date=May>") fails BadExport {
    message: "line 2: \"May\" isn't a Unix time",
  }

  expect read("<a href=x add_date=999999999999999999>") fails BadExport { .. }
  expect read("\n\n<a href=' '>") fails BadExport { message: "line 3: a link has no address" }
}

test "an empty export is read, but another kind of file isn't" {
  expect read("<DL><p></DL>").is_empty()
  expect read(each("", "url,tags\nhttps://a.example,x")) fails BadExport {
    message: "it isn't a bookmark export",
  }
}

test "a damaged export doesn't cause a panic" (position: u16, inserted: Text) {
  at = Int(position) % firefox_export.size
  _ = read("{firefox_export[..at]}{inserted}{firefox_export[at..]}") catch BadExport(_) {}
}
