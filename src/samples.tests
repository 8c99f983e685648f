// Builds inputs for other tests.
import ./links { Bookmark, Link }

// Each of `groups` is a number of bookmarks and their tags, as in `(3, "code python")`. Every
// bookmark has an address of its own.
pub fn bookmarks_tagged(groups: [(Int, Str)]) -> List<Bookmark> {
  var bookmarks = List<Bookmark>()
  for (count, tags) in groups {
    for _ in 0..count {
      address = "https://example.com/{bookmarks.size}"
      bookmarks.push(Bookmark { key: address, address, tags: tags.words().map(tag => "{tag}") })
    }
  }

  bookmarks
}

pub fn links_tagged(groups: [(Int, Str)]) -> List<Link> { links.merge(bookmarks_tagged(groups)) }

// Returns each text of up to `count` pieces.
pub fn texts_of(pieces: [Str], count: Int) -> List<Text> {
  var texts: List<Text> = [""]
  for _ in 0..count {
    texts = texts.flat_map(start => pieces.map(piece => start + piece)) + [""]
  }

  texts
}

pub const small_export = """
  <DL><p>
  <DT><A HREF="https://a.example" ADD_DATE="300" TAGS="code">A</A>
  <DT><A HREF="https://b.example/" ADD_DATE="200" TAGS="code,rust,later">B</A>
  <DT><A HREF="https://c.example/" TAGS="Code">C</A>
  <DT><A HREF="https://A.example/" ADD_DATE="100" TAGS="rust">A again</A>
  <DT><A HREF="https://d.example/" ADD_DATE="400" TAGS="soup">D</A>
  </DL><p>
  """

pub fn entry(number: Int, tags: Str, date: Int? = none) -> Text {
  saved = date else (1_600_000_000 + number)
  "<DT><A HREF=\"https://x.example/{number}\" ADD_DATE=\"{saved}\" TAGS=\"{tags}\">T{number}</A>"
}

// The export has a link for each of `tags`, and they're numbered from 1.
pub fn export_tagged(tags: [Str]) -> Text {
  entries = List.filled_by(tags.size, i => entry(i + 1, tags[i])).join("\n")
  "<!DOCTYPE NETSCAPE-Bookmark-file-1>\n<DL><p>\n{entries}\n</DL><p>\n"
}
