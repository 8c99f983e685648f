// Writes the bookmark file that browsers import (Netscape's format). Some importers go by lines
// and not by tags, so this keeps to the layout that browsers write themselves.
import ./folders { Folder }
import ./links { Link }

const header = """
  <!DOCTYPE NETSCAPE-Bookmark-file-1>
  <META HTTP-EQUIV="Content-Type" CONTENT="text/html; charset=UTF-8">
  <TITLE>Bookmarks</TITLE>
  <H1>Bookmarks</H1>
  """

pub fn write(top: Folder) -> Text {
  // Each folder is written once, inside its parent, with an entry for each of its links.
  claim result == header + "\n" + list_for(top, "")

  var out = "{header}\n"
  add_contents(edit out, top, "")
  out
}

spec fn list_for(folder: Folder, indent: [u8]) -> [u8] {
  inner = indent + "    "
  entries = first_subfolders(folder, folder.subfolders.size, inner)
    + folder.links.flat_map(link => entry_for(link, inner))
  indent + "<DL><p>\n" + entries + indent + "</DL><p>\n"
}

spec fn first_subfolders(folder: Folder, count: Int, indent: [u8]) -> [u8] {
  if not (0 < count <= folder.subfolders.size) { return [] }
  heading = indent + "<DT><H3>" + escaped(folder.subfolders.key_at(count - 1)) + "</H3>\n"
  first_subfolders(folder, count - 1, indent)
    + heading
    + list_for(folder.subfolders.value_at(count - 1), indent)
}

spec fn entry_for(link: Link, indent: [u8]) -> [u8] {
  date = if link.saved is some(saved) {
    attribute("ADD_DATE", signed_decimal(saved.seconds()))
  } else {
    []
  }

  tags = if link.tags.is_empty() {
    []
  } else {
    attribute("TAGS", escaped(link.tags.keys().join(",")))
  }

  note = if link.notes.is_empty() {
    []
  } else {
    indent + "<DD>" + escaped(link.notes.keys().join("\n")) + "\n"
  }

  indent
    + "<DT><A"
    + attribute("HREF", escaped(link.address))
    + date
    + tags
    + ">"
    + escaped(link.title)
    + "</A>\n"
    + note
}

spec fn attribute(name: [u8], value: [u8]) -> [u8] { " " + name + "=\"" + value + "\"" }

spec fn escaped(text: [u8]) -> [u8] {
  text.replace("&", "&amp;").replace("<", "&lt;").replace(">", "&gt;").replace("\"", "&quot;")
}

fn add_contents(edit out: Text, folder: Folder, indent: Str) {
  claim out == old out + list_for(folder, indent)

  inner = "{indent}    "
  out.add("{indent}<DL><p>\n")
  spec opened = out
  spec var done = 0
  for name, subfolder in folder.subfolders {
    invariant 0 <= done and done + _rest.size() == folder.subfolders.size
    invariant out == opened + first_subfolders(folder, done, inner)

    spec done += 1
    out.add("{inner}<DT><H3>{escape(name)}</H3>\n")
    add_contents(edit out, subfolder, inner)
  }

  spec before_links = out
  for at, link in folder.links {
    invariant out == before_links + folder.links[..at].flat_map(each => entry_for(each, inner))

    add_link(edit out, link, inner)
  }

  out.add("{indent}</DL><p>\n")
}

// A browser without tags ignores TAGS, and with them the file can be converted again.
fn add_link(edit out: Text, link: Link, indent: Str) {
  claim out == old out + entry_for(link, indent)

  out.add("{indent}<DT><A HREF=\"{escape(link.address)}\"")
  if link.saved is some(date) { out.add(" ADD_DATE=\"{date.seconds()}\"") }
  if not link.tags.is_empty() { out.add(" TAGS=\"{escape(link.tags.keys().join(","))}\"") }
  out.add(">{escape(link.title)}</A>\n")
  if not link.notes.is_empty() {
    out.add("{indent}<DD>{escape(link.notes.keys().join("\n"))}\n")
  }
}

// The markup module won't do here, since it replaces a bookmarklet's address with about:invalid.
fn escape(text: Str) -> Text {
  claim result == escaped(text)

  // No title, note, tag or address can open a tag of its own, or end the attribute that it's in.
  claim not (result.bytes.has('<') or result.bytes.has('>') or result.bytes.has('"'))

  text.replace("&", "&amp;").replace("<", "&lt;").replace(">", "&gt;").replace("\"", "&quot;")
}
