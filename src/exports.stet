// Turns the bytes of an export into bookmarks.
import extra/mime
import ./entries { BadExport }
import ./html_reader
import ./links { Bookmark }

pub fn read(contents: [u8]) -> List<Bookmark> {
  text = mime.decode_web_page_strict(contents, "text/html") catch _ {
    fail BadExport { message: "it isn't text in UTF-8, or in a character set that it names" }
  }

  html_reader.read(text)
}
