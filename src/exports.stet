// Turns the bytes of an export into bookmarks, whichever format it's in.
import extra/mime
import ./entries { BadExport }
import ./html_reader
import ./joins
import ./links { Bookmark }
import ./pinboard_reader

pub fn read(contents: [u8]) -> List<Bookmark> {
  // JSON that parses is one export, whatever its notes hold.
  if is_json(contents) {
    return pinboard_reader.read(contents) catch e {
      refuse_joined(contents)
      fail e
    }
  }

  refuse_joined(contents)
  text = mime.decode_web_page_strict(contents, "text/html") catch _ {
    fail BadExport { message: "it isn't text in UTF-8, or in a character set that it names" }
  }

  html_reader.read(text)
}

fn refuse_joined(contents: [u8]) {
  if joins.has_second_export(contents, is_json(contents)) {
    fail BadExport { message: "it holds a second export, so please give the exports separately" }
  }
}

fn is_json(contents: [u8]) -> Bool {
  start = (contents.strip_prefix("\u{feff}") else contents).trim_start()
  start.starts_with("[") or start.starts_with("\{")
}
