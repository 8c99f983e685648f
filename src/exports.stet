// Turns the bytes of an export into bookmarks, whichever format it's in.
import extra/mime
import ./entries { BadExport }
import ./html_reader
import ./joins
import ./links { Bookmark }
import ./pinboard_reader

pub fn read(contents: [u8]) -> List<Bookmark> {
  if is_json(contents) { read_json(contents) } else { read_html(contents) }
}

fn read_json(contents: [u8]) -> List<Bookmark> {
  // JSON that parses is one export, whatever its notes hold.
  pinboard_reader.read(contents) catch e {
    fail if joins.has_export_after_json(contents) { second_export() } else { e }
  }
}

fn read_html(contents: [u8]) -> List<Bookmark> {
  if joins.has_export_after_html(contents) { fail second_export() }

  text = mime.decode_web_page_strict(contents, "text/html") catch _ {
    fail BadExport { message: "it isn't text in UTF-8, or in a character set that it names" }
  }

  html_reader.read(text)
}

fn second_export() -> BadExport {
  BadExport { message: "it holds a second export, so please give the exports separately" }
}

fn is_json(contents: [u8]) -> Bool {
  start = (contents.strip_prefix("\u{feff}") else contents).trim_start()
  start.starts_with("[") or start.starts_with("\{")
}
