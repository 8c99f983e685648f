// Writes the bookmark file that browsers import (Netscape's format). Some importers go by lines
// and not by tags, so this keeps to the layout that browsers write themselves.
import ./folders { Folder }
import ./links { Link }

const header = """
  <!DOCTYPE NETSCAPE-Bookmark-file-1>
  <META HTTP-EQUIV="Content-Type" CONTENT="text/html; charset=UTF-8">
  <TITLE>Bookmarks</TITLE>
  <H1>Bookmarks</H1>
  """

pub fn write(top: Folder) -> Text {
  var out = "{header}\n"
  add_contents(edit out, top, "")
  out
}

fn add_contents(edit out: Text, folder: Folder, indent: Str) {
  inner = "{indent}    "
  out.add("{indent}<DL><p>\n")
  for name, subfolder in folder.subfolders {
    out.add("{inner}<DT><H3>{escape(name)}</H3>\n")
    add_contents(edit out, subfolder, inner)
  }

  for link in folder.links { add_link(edit out, link, inner) }
  out.add("{indent}</DL><p>\n")
}

// A browser without tags ignores TAGS, and with them the file can be converted again.
fn add_link(edit out: Text, link: Link, indent: Str) {
  out.add("{indent}<DT><A HREF=\"{escape(link.address)}\"")
  if link.saved is some(date) { out.add(" ADD_DATE=\"{date.seconds()}\"") }
  if not link.tags.is_empty() { out.add(" TAGS=\"{escape(link.tags.keys().join(","))}\"") }
  out.add(">{escape(link.title)}</A>\n")
  if not link.notes.is_empty() {
    out.add("{indent}<DD>{escape(link.notes.keys().join("\n"))}\n")
  }
}

// The markup module won't do here, since it replaces a bookmarklet's address with about:invalid.
fn escape(text: Str) -> Text {
  text.replace("&", "&amp;").replace("<", "&lt;").replace(">", "&gt;").replace("\"", "&quot;")
}
