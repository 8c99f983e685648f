// Reads Pinboard's JSON export, which is a list of posts.
import json
import time
import ./entries { BadExport, Entry }
import ./links { Bookmark }

pub fn read(source: [u8]) -> List<Bookmark> {
  {
    document = json.parse(source)
    document.root().list(f: post => read_post(post))
  } catch e {
    fail BadExport { message: "it isn't a Pinboard export that can be read: {e}" }
  }
}

// The date and the tags are required, so that another service's JSON is refused, and isn't read
// without them.
fn read_post(post: json.Node) -> Bookmark {
  (address, tags) = (post.at("href").text(), post.at("tags").text())
  (title, note) = (optional_text(post.at("description")), optional_text(post.at("extended")))
  entry = Entry {
    address,
    title,
    note,
    saved: post.at("time").parse_text(text => time.parse(text)),
    tags: tags.split_in(ascii_set(" \t\r\n,")),
  }

  entry.bookmark() else fail post.at("href").error("is blank")
}

// Pinboard writes false for some missing titles.
fn optional_text(field: json.Node) -> Text {
  if field.as_bool() == false { "" } else { field.opt_text() else "" }
}
